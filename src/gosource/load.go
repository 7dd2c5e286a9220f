// Package gosource parses and type-checks Go files, and finds their comparison functions.
package gosource

import (
	"go/ast"
	"go/parser"
	"go/token"
	"go/types"
	"maps"
	"path"
	"slices"
)

// Sizes makes an int 64 bits wide.
var Sizes = types.SizesFor("gc", "amd64")

// A Program is all the files that were given.
type Program struct {
	Positions    *token.FileSet
	SyntaxErrors []error

	searched     map[string]bool
	packages     []*Package
	standard     map[string]*Package
	byImportPath map[string][]*Package
	checked      map[*types.Package]*Package

	// The constants and array types that IsGuess looks for.
	guesses map[any]bool

	// Those in the files that are built here. Any other Package has its own.
	pointers pointerAssignments
}

// A group is the files of one Go package, whatever they're built for.
type group struct {
	folder, name, importPath             string
	module                               module
	builtHere, notBuiltHere, alwaysBuilt []*ast.File

	// The methods in all of those, even the files that aren't type-checked together.
	methods map[method]bool

	// The contents of the files with a syntax error that may be the package's.
	damaged [][]byte
}

// A Package is a set of files that are type-checked together. Type errors are expected, since the
// packages that weren't given can't be imported.
type Package struct {
	Types      *types.Package
	Info       *types.Info
	TypeErrors []types.Error

	group        *group
	importPath   string
	files        []*ast.File
	isBuiltHere  bool
	functions    []*Function
	declarations map[types.Object]*Function
	pointers     pointerAssignments

	// The calls of sort.Slice and the like, and those of them that each literal is handed to.
	positionSorts []*ast.CallExpr
	sortsOf       map[ast.Node][]*ast.CallExpr

	// A package that's for any build imports only the always-built files of others. Those make up
	// their forAnyBuild, which is nil if they have none.
	isForAnyBuild bool
	forAnyBuild   *Package
}

// Load takes the contents of Go files and go.mod files, by their names, and the set of folders
// whose files are all among them.
func Load(contents map[string][]byte, searched map[string]bool) *Program {
	p := &Program{
		Positions:    token.NewFileSet(),
		searched:     searched,
		byImportPath: map[string][]*Package{},
		checked:      map[*types.Package]*Package{},
		guesses:      map[any]bool{},
		pointers:     pointerAssignments{},
	}
	p.addStandardPackages()
	for _, g := range p.parse(contents) {
		p.addPackages(g)
	}
	for _, pkg := range p.packages {
		p.check(pkg)
	}
	return p
}

func (p *Program) parse(contents map[string][]byte) (groups []*group) {
	type key struct{ folder, packageName string }
	byKey, damaged := map[key]*group{}, map[key][][]byte{}
	for _, name := range slices.Sorted(maps.Keys(contents)) {
		if path.Base(name) == "go.mod" {
			continue
		}
		file, err := parser.ParseFile(p.Positions, name, contents[name], parser.SkipObjectResolution)
		if err != nil {
			p.SyntaxErrors = append(p.SyntaxErrors, err)
			k := key{path.Dir(name), packageNameIn(contents[name])}
			damaged[k] = append(damaged[k], contents[name])
			continue
		}
		k := key{path.Dir(name), file.Name.Name}
		g := byKey[k]
		if g == nil {
			g = &group{folder: k.folder, name: k.packageName}
			g.module, g.importPath = moduleOf(g.folder, contents)
			byKey[k], groups = g, append(groups, g)
		}
		if !isBuiltHere(name, contents[name]) {
			g.notBuiltHere = append(g.notBuiltHere, file)
			continue
		}
		g.builtHere = append(g.builtHere, file)
		if isAlwaysBuilt(name, contents[name]) {
			g.alwaysBuilt = append(g.alwaysBuilt, file)
		}
	}
	for _, g := range groups {
		g.damaged = slices.Concat(damaged[key{g.folder, g.name}], damaged[key{g.folder, ""}])
	}
	return groups
}

// packageNameIn returns "" if even the package clause can't be parsed.
func packageNameIn(contents []byte) string {
	header, err := parser.ParseFile(token.NewFileSet(), "", contents, parser.PackageClauseOnly)
	if err != nil {
		return ""
	}
	return header.Name.Name
}

func (p *Program) addPackages(g *group) {
	g.methods = methodsIn(slices.Concat(g.builtHere, g.notBuiltHere))
	add := func(isBuiltHere bool, files ...*ast.File) *Package {
		pkg := &Package{group: g, importPath: g.folder, files: files, isBuiltHere: isBuiltHere}
		p.packages = append(p.packages, pkg)
		return pkg
	}

	// In a folder of separate programs, a name has to mean what its own file declares.
	if declareANameTwice(g.builtHere) {
		for _, file := range g.builtHere {
			add(true, file)
		}
	} else if len(g.builtHere) > 0 {
		pkg := add(true, g.builtHere...)
		if g.importPath != "" && !notImportable.MatchString(g.name) {
			pkg.importPath = g.importPath
			p.byImportPath[g.importPath] = append(p.byImportPath[g.importPath], pkg)
			if len(g.alwaysBuilt) > 0 {
				pkg.forAnyBuild = &Package{group: g, importPath: g.importPath, files: g.alwaysBuilt, isForAnyBuild: true}
			}
		}
	}
	for _, file := range g.notBuiltHere {
		add(false, file)
	}
}

func declareANameTwice(files []*ast.File) bool {
	declaredIn := map[string]*ast.File{}
	for _, file := range files {
		for _, name := range topLevelNames(file) {
			if other := declaredIn[name.Name]; other != nil && other != file && name.Name != "_" {
				return true
			}
			declaredIn[name.Name] = file
		}
	}
	return false
}

func topLevelNames(file *ast.File) (names []*ast.Ident) {
	for _, decl := range file.Decls {
		switch decl := decl.(type) {
		case *ast.FuncDecl:
			if decl.Recv == nil && decl.Name.Name != "init" {
				names = append(names, decl.Name)
			}
		case *ast.GenDecl:
			for _, spec := range decl.Specs {
				switch spec := spec.(type) {
				case *ast.TypeSpec:
					names = append(names, spec.Name)
				case *ast.ValueSpec:
					names = append(names, spec.Names...)
				}
			}
		}
	}
	return names
}

func (p *Program) check(pkg *Package) {
	if pkg.Types != nil {
		return
	}
	pkg.Types = types.NewPackage(pkg.importPath, pkg.files[0].Name.Name)
	pkg.Info = &types.Info{
		Types:      map[ast.Expr]types.TypeAndValue{},
		Defs:       map[*ast.Ident]types.Object{},
		Uses:       map[*ast.Ident]types.Object{},
		Selections: map[*ast.SelectorExpr]*types.Selection{},
	}
	config := &types.Config{
		Importer:    importer{p, pkg},
		FakeImportC: true,
		Sizes:       Sizes,
		Error:       func(err error) { pkg.TypeErrors = append(pkg.TypeErrors, err.(types.Error)) },
	}
	// This returns the first of the errors that config.Error has collected.
	_ = types.NewChecker(config, p.Positions, pkg.Types, pkg.Info).Files(pkg.files)
	p.checked[pkg.Types] = pkg
	p.findGuesses(pkg)
	pkg.collectFunctions()
	pkg.collectPositionSorts()
	p.collectPointers(pkg)
}
