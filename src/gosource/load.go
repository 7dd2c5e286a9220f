// Package gosource parses and type-checks Go files, and finds their comparison functions.
package gosource

import (
	"bytes"
	"go/ast"
	"go/build"
	"go/parser"
	"go/token"
	"go/types"
	"io"
	"maps"
	"path"
	"slices"
)

// Sizes makes an int 64 bits wide.
var Sizes = types.SizesFor("gc", "amd64")

// A Program is all the files that were given.
type Program struct {
	Positions    *token.FileSet
	SyntaxErrors []error

	searched     map[string]bool
	packages     []*Package
	standard     map[string]*Package
	byImportPath map[string][]*Package
	functions    []*Function
	declarations map[types.Object]*Function

	// The methods in all of a package's files, even those that aren't type-checked with it.
	methods map[*types.Package]map[method]bool

	// The constants and array types that IsGuess looks for.
	guesses map[any]bool
}

// A Package is a set of files that are type-checked together. Type errors are expected, since the
// packages that weren't given can't be imported.
type Package struct {
	Types      *types.Package
	Info       *types.Info
	TypeErrors []types.Error

	folder     string
	module     module
	importPath string
	files      []*ast.File
}

// Load takes the contents of Go files and go.mod files, by their names, and the set of folders
// whose files are all among them.
func Load(contents map[string][]byte, searched map[string]bool) *Program {
	p := &Program{
		Positions:    token.NewFileSet(),
		searched:     searched,
		byImportPath: map[string][]*Package{},
		guesses:      map[any]bool{},
	}
	p.addStandardPackages()

	type key struct{ folder, packageName, lonelyFile string }
	groups := map[key][]*ast.File{}
	var keys []key
	for _, name := range slices.Sorted(maps.Keys(contents)) {
		if path.Base(name) == "go.mod" {
			continue
		}
		file, err := parser.ParseFile(p.Positions, name, contents[name], parser.SkipObjectResolution)
		if err != nil {
			p.SyntaxErrors = append(p.SyntaxErrors, err)
			continue
		}
		k := key{folder: path.Dir(name), packageName: file.Name.Name}
		if !isBuiltHere(name, contents[name]) {
			k.lonelyFile = name
		}
		if groups[k] == nil {
			keys = append(keys, k)
		}
		groups[k] = append(groups[k], file)
	}

	for _, k := range keys {
		module, importPath := moduleOf(k.folder, contents)

		// In a folder of separate programs, a name has to mean what its own file declares.
		if k.lonelyFile != "" || declareANameTwice(groups[k]) {
			for _, file := range groups[k] {
				p.packages = append(p.packages, &Package{folder: k.folder, module: module, importPath: k.folder, files: []*ast.File{file}})
			}
			continue
		}
		pkg := &Package{folder: k.folder, module: module, importPath: k.folder, files: groups[k]}
		p.packages = append(p.packages, pkg)
		if importPath != "" && !notImportable.MatchString(k.packageName) {
			pkg.importPath = importPath
			p.byImportPath[importPath] = append(p.byImportPath[importPath], pkg)
		}
	}
	for _, pkg := range p.packages {
		p.check(pkg)
	}
	p.collectFunctions()
	p.collectMethods()
	return p
}

// isBuiltHere says whether the file's name and build constraints suit this machine.
func isBuiltHere(name string, contents []byte) bool {
	context := build.Default
	context.CgoEnabled = true
	context.OpenFile = func(string) (io.ReadCloser, error) {
		return io.NopCloser(bytes.NewReader(contents)), nil
	}
	matches, err := context.MatchFile(path.Split(name))
	return matches && err == nil
}

func declareANameTwice(files []*ast.File) bool {
	declaredIn := map[string]*ast.File{}
	for _, file := range files {
		for _, name := range topLevelNames(file) {
			if other := declaredIn[name.Name]; other != nil && other != file && name.Name != "_" {
				return true
			}
			declaredIn[name.Name] = file
		}
	}
	return false
}

func topLevelNames(file *ast.File) (names []*ast.Ident) {
	for _, decl := range file.Decls {
		switch decl := decl.(type) {
		case *ast.FuncDecl:
			if decl.Recv == nil && decl.Name.Name != "init" {
				names = append(names, decl.Name)
			}
		case *ast.GenDecl:
			for _, spec := range decl.Specs {
				switch spec := spec.(type) {
				case *ast.TypeSpec:
					names = append(names, spec.Name)
				case *ast.ValueSpec:
					names = append(names, spec.Names...)
				}
			}
		}
	}
	return names
}

func (p *Program) check(pkg *Package) {
	if pkg.Types != nil {
		return
	}
	pkg.Types = types.NewPackage(pkg.importPath, pkg.files[0].Name.Name)
	pkg.Info = &types.Info{
		Types:      map[ast.Expr]types.TypeAndValue{},
		Defs:       map[*ast.Ident]types.Object{},
		Uses:       map[*ast.Ident]types.Object{},
		Selections: map[*ast.SelectorExpr]*types.Selection{},
	}
	config := &types.Config{
		Importer:    importer{p, pkg.module},
		FakeImportC: true,
		Sizes:       Sizes,
		Error:       func(err error) { pkg.TypeErrors = append(pkg.TypeErrors, err.(types.Error)) },
	}
	// This returns the first of the errors that config.Error has collected.
	_ = types.NewChecker(config, p.Positions, pkg.Types, pkg.Info).Files(pkg.files)
	p.findGuesses(pkg)
}
