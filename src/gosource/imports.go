package gosource

import (
	"errors"
	"go/ast"
	"go/types"
	"path"
	"regexp"
	"strings"
)

// A module is the folder of a go.mod that was given, and the import path that it declares.
type module struct{ folder, importPath string }

var (
	moduleLine    = regexp.MustCompile(`(?m)^\s*module\s+"?([^\s"]+)`)
	notImportable = regexp.MustCompile(`^main$|_test$`)
)

// moduleOf finds the nearest go.mod, and works out the folder's import path from it. If none was
// given, both results are empty.
func moduleOf(folder string, contents map[string][]byte) (module, string) {
	below := ""
	for {
		if match := moduleLine.FindSubmatch(contents[path.Join(folder, "go.mod")]); match != nil {
			return module{folder, string(match[1])}, path.Join(string(match[1]), below)
		}
		name := path.Base(folder)
		if name == "." || name == ".." || name == "/" {
			return module{}, ""
		}
		folder, below = path.Dir(folder), path.Join(name, below)
	}
}

// resolve returns the package that an import path means in a package, or nil if that isn't sure.
func (p *Program) resolve(importPath string, from *Package) *Package {
	if standard := p.standard[importPath]; standard != nil {
		return standard
	}
	pkg := p.builtHere(importPath, from.group.module)
	if pkg != nil && from.isForAnyBuild {
		return pkg.forAnyBuild
	}
	return pkg
}

// Several modules may declare one path, as two checkouts of a project do.
func (p *Program) builtHere(importPath string, from module) *Package {
	var own, others []*Package
	for _, pkg := range p.byImportPath[importPath] {
		if pkg.group.module == from {
			own = append(own, pkg)
		} else if pkg.group.module.importPath != from.importPath {
			others = append(others, pkg)
		}
	}
	switch {
	case len(own) == 1:
		return own[0]
	case len(own) == 0 && len(others) == 1:
		return others[0]
	}
	return nil
}

// An importer is the types.Importer of one package.
type importer struct {
	program *Program
	from    *Package
}

func (i importer) Import(importPath string) (*types.Package, error) {
	pkg := i.program.resolve(importPath, i.from)
	if pkg == nil {
		return nil, errors.New("it isn't among the files that were given")
	}
	if i.program.needsUnfinished(pkg, map[*Package]bool{}) {
		return nil, errors.New("import cycle")
	}
	i.program.check(pkg)
	return pkg.Types, nil
}

// needsUnfinished says whether a package, apart from its tests, rests on one that's being checked.
// Go lets test files import each other's packages in a ring. Looking ahead like this breaks the
// ring at a test file's import, so that no other file loses one.
func (p *Program) needsUnfinished(pkg *Package, seen map[*Package]bool) bool {
	if pkg == nil || seen[pkg] {
		return false
	}
	seen[pkg] = true
	if pkg.Types != nil {
		return !pkg.Types.Complete()
	}
	for _, file := range pkg.files {
		if strings.HasSuffix(p.Positions.File(file.Pos()).Name(), "_test.go") {
			continue
		}
		for _, spec := range file.Imports {
			if p.needsUnfinished(p.resolve(importPathOf(spec), pkg), seen) {
				return true
			}
		}
	}
	return false
}

func importPathOf(spec *ast.ImportSpec) string { return strings.Trim(spec.Path.Value, "\"`") }
