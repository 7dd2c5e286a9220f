package gosource

import (
	"go/ast"
	"go/types"
	"slices"
)

// A sortKind says what a sort calls its comparison with.
type sortKind int

const (
	notASort sortKind = iota
	sortOfRecords
	sortOfPositions
)

// sortNamedBy says which kind of sort a name such as sort.Slice is. A bare name is taken to be from
// the package dotImport, if that isn't "".
func sortNamedBy(info *types.Info, expr ast.Expr, dotImport string) sortKind {
	importPath, name := importedName(info, expr)
	if bare, ok := expr.(*ast.Ident); ok {
		importPath, name = dotImport, bare.Name
	}
	switch importPath {
	case "sort":
		switch name {
		case "Slice", "SliceStable", "SliceIsSorted":
			return sortOfPositions
		}
	case "slices", "golang.org/x/exp/slices":
		switch name {
		case "SortFunc", "SortStableFunc", "IsSortedFunc", "SortedFunc", "SortedStableFunc", "MinFunc", "MaxFunc":
			return sortOfRecords
		}
	}
	return notASort
}

// callsSortByName is what it takes for a sort to mark its function as a comparison. If one is missed
// here, --all still checks that function.
func callsSortByName(info *types.Info, call *ast.CallExpr) bool {
	return len(call.Args) == 2 && sortNamedBy(info, call.Fun, "") != notASort
}

// collectPositionSorts finds the calls of a sort of positions, and the literals that each is handed.
// If one is missed here, a wrong function can pass. So unlike callsSortByName, this also follows a
// dot import and local variables. That's slow, so it's done only in the files that import sort.
func (pkg *Package) collectPositionSorts() {
	pkg.sortsOf = map[ast.Node][]*ast.CallExpr{}
	for _, file := range pkg.files {
		if !slices.ContainsFunc(file.Imports, isImportOfSort) {
			continue
		}
		dotImport := ""
		if slices.ContainsFunc(file.Imports, isDotImportOfSort) {
			dotImport = "sort"
		}
		isPositionSort := func(expr ast.Expr) bool { return sortNamedBy(pkg.Info, expr, dotImport) == sortOfPositions }
		for _, decl := range file.Decls {
			locals := localsOf(pkg.Info, decl)
			for node := range ast.Preorder(decl) {
				call, ok := node.(*ast.CallExpr)
				if !ok || len(call.Args) != 2 || !slices.ContainsFunc(locals.origins(call.Fun), isPositionSort) {
					continue
				}
				pkg.positionSorts = append(pkg.positionSorts, call)
				for _, function := range locals.origins(call.Args[1]) {
					pkg.sortsOf[function] = append(pkg.sortsOf[function], call)
				}
			}
		}
	}
}

func isImportOfSort(spec *ast.ImportSpec) bool { return importPathOf(spec) == "sort" }

func isDotImportOfSort(spec *ast.ImportSpec) bool {
	return isImportOfSort(spec) && spec.Name.String() == "."
}

// Sorts returns the calls of sort.Slice and the like that a literal is handed to, directly or through
// local variables. There are none for any other function.
func (f *Function) Sorts() []*ast.CallExpr { return f.Package.sortsOf[f.Node] }

// SliceOf returns the variable or field whose positions are the same as this slice's, or nil.
func (p *Program) SliceOf(info *types.Info, slice ast.Expr) *Outside {
	cut, ok := withoutConversions(info, slice).(*ast.SliceExpr)
	if !ok {
		return p.outsideOf(info, slice)
	}
	if cut.Low == nil || p.elementAt(info, cut.Low) == (ElementStep{"0"}) {
		return p.SliceOf(info, cut.X)
	}
	return nil
}

// isSortersLess is true of a method Less of two integers, if its type has a Swap.
func (p *Program) isSortersLess(f *Function) bool {
	receiver, params := f.Signature.Recv(), f.Signature.Params()
	if receiver == nil || f.Object.Name() != "Less" || params.Len() != 2 || !IsBasic(params.At(0).Type(), types.IsInteger) {
		return false
	}
	return p.hasSwap(receiver.Type(), map[types.Type]bool{})
}

// hasSwap counts one that's in any build, or that the type gets by embedding.
func (p *Program) hasSwap(t types.Type, seen map[types.Type]bool) bool {
	t = types.Unalias(Pointee(t))
	if named, ok := t.(*types.Named); ok {
		t = named.Origin() // A generic type's instances may go on without end.
	}
	if seen[t] {
		return false
	}
	seen[t] = true
	if p.MayHaveMethod(t, "Swap") || p.hasUnparsedMethod(t, "Swap") || types.NewMethodSet(t).Lookup(nil, "Swap") != nil {
		return true
	}
	fields, ok := t.Underlying().(*types.Struct)
	for i := 0; ok && i < fields.NumFields(); i++ {
		if field := fields.Field(i); field.Embedded() && p.hasSwap(field.Type(), seen) {
			return true
		}
	}
	return false
}
