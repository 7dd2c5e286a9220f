package gosource

import (
	"go/ast"
	"go/types"
	"iter"
)

// ObjectOf returns what a name, such as f, f[int] or row.ID, was declared as, or else nil.
func ObjectOf(info *types.Info, expr ast.Expr) types.Object {
	var object types.Object
	switch expr := withoutTypeArguments(info, expr).(type) {
	case *ast.Ident:
		object = info.ObjectOf(expr)
	case *ast.SelectorExpr:
		object = info.ObjectOf(expr.Sel)
	}
	switch object := object.(type) {
	case *types.Func:
		return object.Origin()
	case *types.Var:
		return object.Origin()
	}
	return object
}

// importedName takes apart a name such as sort.Slice. For anything else, the path is "".
func importedName(info *types.Info, expr ast.Expr) (importPath, name string) {
	selector, ok := withoutTypeArguments(info, expr).(*ast.SelectorExpr)
	if !ok {
		return "", ""
	}
	qualifier, ok := selector.X.(*ast.Ident)
	if !ok {
		return "", ""
	}
	switch object := info.Uses[qualifier].(type) {
	case *types.PkgName:
		importPath = object.Imported().Path()
	case nil: // go/types skipped this call.
		importPath = qualifier.Name
	}
	return importPath, selector.Sel.Name
}

// withoutTypeArguments turns f[int] into f, and removes parentheses.
func withoutTypeArguments(info *types.Info, expr ast.Expr) ast.Expr {
	switch index := ast.Unparen(expr).(type) {
	case *ast.IndexListExpr:
		return ast.Unparen(index.X)
	case *ast.IndexExpr:
		if info.Types[index.Index].IsType() {
			return ast.Unparen(index.X)
		}
	}
	return ast.Unparen(expr)
}

// withoutConversions removes parentheses, and the conversions that change only a value's type.
func withoutConversions(info *types.Info, expr ast.Expr) ast.Expr {
	call, ok := ast.Unparen(expr).(*ast.CallExpr)
	if !ok || !info.Types[call.Fun].IsType() || len(call.Args) != 1 {
		return ast.Unparen(expr)
	}
	from, to := info.TypeOf(call.Args[0]), info.TypeOf(call.Fun)
	if IsKnown(from) && (types.IsInterface(to) || types.IdenticalIgnoreTags(Pointee(from).Underlying(), Pointee(to).Underlying())) {
		return withoutConversions(info, call.Args[0])
	}
	return call
}

// assignmentsIn yields each target in an assignment or a declaration, with its value.
func assignmentsIn(node ast.Node) iter.Seq2[ast.Expr, ast.Expr] {
	return func(yield func(target, value ast.Expr) bool) {
		switch node := node.(type) {
		case *ast.AssignStmt:
			for i := 0; i < min(len(node.Lhs), len(node.Rhs)) && yield(node.Lhs[i], node.Rhs[i]); i++ {
			}
		case *ast.ValueSpec:
			for i := 0; i < min(len(node.Names), len(node.Values)) && yield(node.Names[i], node.Values[i]); i++ {
			}
		}
	}
}
