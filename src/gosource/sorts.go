package gosource

import (
	"go/ast"
	"go/types"
	"slices"
)

// The sorts that take a slice, and a function of two positions in it.
var sliceSorts = []string{"Slice", "SliceStable", "SliceIsSorted"}

var sortFunctions = map[string][]string{
	"sort":                    sliceSorts,
	"slices":                  slicesSortFunctions,
	"golang.org/x/exp/slices": slicesSortFunctions,
}

var slicesSortFunctions = []string{
	"SortFunc", "SortStableFunc", "IsSortedFunc", "SortedFunc", "SortedStableFunc", "MinFunc", "MaxFunc",
}

func isSort(info *types.Info, call *ast.CallExpr) bool {
	importPath, name := importedName(info, call.Fun)
	return slices.Contains(sortFunctions[importPath], name)
}

// collectSorts finds the calls of those, and the literals that each is handed.
func (pkg *Package) collectSorts() {
	pkg.sortsOf = map[ast.Node][]*ast.CallExpr{}
	for _, file := range pkg.files {
		if !slices.ContainsFunc(file.Imports, isImportOfSort) {
			continue
		}
		isSliceSort := func(expr ast.Expr) bool { return namesSliceSort(pkg.Info, file, expr) }
		for _, decl := range file.Decls {
			locals := localsOf(pkg.Info, decl)
			for node := range ast.Preorder(decl) {
				call, ok := node.(*ast.CallExpr)
				if !ok || len(call.Args) != 2 || !slices.ContainsFunc(locals.origins(call.Fun), isSliceSort) {
					continue
				}
				pkg.sliceSorts = append(pkg.sliceSorts, call)
				for _, function := range locals.origins(call.Args[1]) {
					pkg.sortsOf[function] = append(pkg.sortsOf[function], call)
				}
			}
		}
	}
}

func isImportOfSort(spec *ast.ImportSpec) bool { return importPathOf(spec) == "sort" }

func namesSliceSort(info *types.Info, file *ast.File, expr ast.Expr) bool {
	if name, ok := expr.(*ast.Ident); ok {
		isDotImport := func(spec *ast.ImportSpec) bool { return isImportOfSort(spec) && spec.Name.String() == "." }
		return slices.Contains(sliceSorts, name.Name) && slices.ContainsFunc(file.Imports, isDotImport)
	}
	importPath, name := importedName(info, expr)
	return importPath == "sort" && slices.Contains(sliceSorts, name)
}

// Sorts returns the calls of sort.Slice and the like that a literal is handed to, directly or through
// local variables. There are none for any other function.
func (f *Function) Sorts() []*ast.CallExpr { return f.Package.sortsOf[f.Node] }

// SliceOf returns the variable or field whose positions are the same as this slice's, or nil.
func (p *Program) SliceOf(info *types.Info, slice ast.Expr) *Access {
	cut, ok := withoutConversions(info, slice).(*ast.SliceExpr)
	if !ok {
		return p.accessOf(info, slice)
	}
	if cut.Low == nil || p.constantIndex(info, cut.Low) == "0" {
		return p.SliceOf(info, cut.X)
	}
	return nil
}

// isSortersLess is true of a method Less of two integers, if its type has a Swap.
func (p *Program) isSortersLess(f *Function) bool {
	receiver, params := f.Signature.Recv(), f.Signature.Params()
	if receiver == nil || f.Object.Name() != "Less" || params.Len() != 2 || !IsBasic(params.At(0).Type(), types.IsInteger) {
		return false
	}
	return p.hasSwap(receiver.Type(), map[types.Type]bool{})
}

// hasSwap counts one that's in any build, or that the type gets by embedding.
func (p *Program) hasSwap(t types.Type, seen map[types.Type]bool) bool {
	t = types.Unalias(Pointee(t))
	if named, ok := t.(*types.Named); ok {
		t = named.Origin() // A generic type's instances may go on without end.
	}
	if seen[t] {
		return false
	}
	seen[t] = true
	if p.MayHaveMethod(t, "Swap") || p.hasUnparsedMethod(t, "Swap") || types.NewMethodSet(t).Lookup(nil, "Swap") != nil {
		return true
	}
	fields, ok := t.Underlying().(*types.Struct)
	for i := 0; ok && i < fields.NumFields(); i++ {
		if field := fields.Field(i); field.Embedded() && p.hasSwap(field.Type(), seen) {
			return true
		}
	}
	return false
}
