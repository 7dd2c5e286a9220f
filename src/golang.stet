// Asks go/parser and go/types for the comparison functions in some Go files. golang.go answers.
import ./syntax { Program }

// A Go file, or a go.mod, which gives the import paths of the packages below it.
// One that `is_named` didn't come from a search of its folder, which may have other files.
pub data File { name: Text, contents: List<u8>, is_named: Bool = false }

pub data Comparison { file: Text, line: Int, name: Text, returns_bool: Bool, code: Code }

pub type Code = translated(Program) | unsupported(reason: Text)

pub data Findings {
  comparisons: List<Comparison>,

  // How many more functions have a comparison's parameters and result, but no other sign of one.
  lookalikes: Size,

  // A message for each file that couldn't be parsed.
  errors: List<Text>,
}

pub port Go {
  // With `take_lookalikes`, those count as comparisons too.
  find(files: [File], take_lookalikes: Bool) readonly -> Findings
}
