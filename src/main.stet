// sortprover [--all] [--set NAME=VALUE]... PATH...
//
// Reads Go files, and prints a verdict on each comparison function in them.
import cli
import io
import system
import ./golang { File, Go }
import ./report { Tally }
import ./settings { Given }
import ./verdicts

// Checks Go comparison functions for contradictions, and prints records that break them.
data Options {
  paths: Paths,             // Go files, or folders to search
  all: Bool,                // check every function that has a comparison's parameters and result
  set: List<(Text, Text)>,  // try only this value for the settings of this name
}

type Paths = List<cli.File> where it.size > 0

Options is cli.Cli { paths as "PATH", set as "--set NAME=VALUE" }

// This is for each function. The slowest in test/largest.py takes about 12 seconds.
const time_limit = 5m

const exit_all_passed: u8 = 0
const exit_some_broken: u8 = 1
const exit_trouble: u8 = 2
const exit_not_all_checked: u8 = 3

fn base_name(name: Str) -> Str {
  (before, after) = name.cut_last('/')
  after else before
}

// The go command passes over these names too.
fn is_hidden(name: Str) -> Bool { name.starts_with(".") or name.starts_with("_") }

fn should_enter(folder: Str) -> Bool {
  name = base_name(folder)
  not is_hidden(name) and name != "vendor" and name != "testdata"
}

fn is_source(file: Str) -> Bool {
  name = base_name(file)
  name == "go.mod" or (name.ends_with(".go") and not is_hidden(name))
}

fn read_sources(operand: cli.File) -> List<File> {
  path = operand.path()
  if io.stat(path)?.kind != :folder {
    return [File { name: operand.text(), contents: io.read(path), is_named: true }]
  }

  io.walk(path, should_enter)
    .filter(entry => entry.stat.kind is not :folder and is_source(entry.name))
    .map(entry => File { name: "{operand.text()}/{entry.name}", contents: io.read(entry.path) })
}

fn run(options: Options) -> u8 {
  files = options.paths.flat_map(operand => read_sources(operand))
  findings = Go.find(files, options.all)
  for error in findings.errors { _ = complain(error) }

  given = options.set.map(((name, value)) => Given { name, value })
  var tally = Tally {}
  for comparison in findings.comparisons {
    verdict = verdicts.judge_within(time_limit, comparison, given)
    tally.count(verdict)
    io.write_stdout(report.describe(comparison, verdict))
  }

  io.write_stdout(tally.summary(findings.lookalikes))
  if findings.errors.is_empty() { exit_code(tally) } else { exit_trouble }
}

fn exit_code(tally: Tally) -> u8 {
  claim (result == 0) == (tally.passed > 0 and tally.broken == 0 and tally.unchecked == 0)

  if tally.broken > 0 { return exit_some_broken }
  if tally.unchecked > 0 or tally.passed == 0 { exit_not_all_checked } else { exit_all_passed }
}

fn complain(message: Str) -> u8 {
  io.report(exit_trouble, "sortprover: {system.unquoted_line(message)}")
}

fn main() -> u8 {
  options = cli.read<Options>("sortprover") catch e { return cli.report(e) }
  run(options) catch e { complain("{e}") }
}
