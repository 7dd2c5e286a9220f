package gosource

import (
	"bytes"
	"go/ast"
	"go/build"
	"go/build/constraint"
	"go/parser"
	"go/token"
	"io"
	"path"
	"slices"
)

// isBuiltHere says whether the file's name and build constraints suit this machine.
func isBuiltHere(name string, contents []byte) bool {
	context := build.Default
	context.CgoEnabled = true
	return matches(context, name, contents)
}

// isAlwaysBuilt is true of a file with no build tag, and no system or processor in its name.
func isAlwaysBuilt(name string, contents []byte) bool {
	header, err := parser.ParseFile(token.NewFileSet(), name, contents, parser.PackageClauseOnly|parser.ParseComments)
	if err != nil {
		panic(err) // The whole file has been parsed already.
	}
	for _, group := range header.Comments {
		for _, line := range group.List {
			if line.Pos() < header.Package && (constraint.IsGoBuild(line.Text) || constraint.IsPlusBuild(line.Text)) {
				return false
			}
		}
	}
	return matches(build.Context{GOOS: "none", GOARCH: "none"}, name, contents)
}

func matches(context build.Context, name string, contents []byte) bool {
	context.OpenFile = func(string) (io.ReadCloser, error) {
		return io.NopCloser(bytes.NewReader(contents)), nil
	}
	isMatch, err := context.MatchFile(path.Split(name))
	return isMatch && err == nil
}

// withAlwaysBuilt checks a file that isn't built here again, together with its package's files that
// always are. Each such file makes a copy of the package, so that's dropped once `use` returns.
func (p *Program) withAlwaysBuilt(alone *Package, use func(together *Package)) {
	together := &Package{group: alone.group, importPath: alone.importPath, files: alone.files, isForAnyBuild: true}
	all := slices.Concat(alone.group.alwaysBuilt, alone.files)
	if !declareANameTwice(all) && !shareAMethod(alone.group.alwaysBuilt, alone.files) {
		together.files = all
	}
	p.check(together)
	use(together)
	delete(p.checked, together.Types)
}

func shareAMethod(some, others []*ast.File) bool {
	declared := methodsIn(some)
	for other := range methodsIn(others) {
		if declared[other] && other.name != "_" {
			return true
		}
	}
	return false
}
