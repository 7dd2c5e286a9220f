package gosource

import (
	"go/ast"
	"go/token"
	"go/types"
	"maps"
)

// flows records where function values go. A value is a *ast.FuncLit or a declaration.
type flows struct {
	// The variables, fields and parameters that a value is put in, and the functions that return it.
	holders map[any]map[any]bool

	// The values that a sort marks as comparisons, and those that one calls with positions.
	marked, givenPositions map[any]bool
}

func flowsIn(packages []*Package) flows {
	f := flows{holders: map[any]map[any]bool{}, marked: map[any]bool{}, givenPositions: map[any]bool{}}
	for _, pkg := range packages {
		f.addPackage(pkg)
	}
	return f
}

func (f flows) clone() flows {
	holders := maps.Clone(f.holders)
	for value, those := range f.holders {
		holders[value] = maps.Clone(those)
	}
	return flows{holders, maps.Clone(f.marked), maps.Clone(f.givenPositions)}
}

// Unlike a types.Object, a declaration is the same each time that its file is type-checked.
type declaration struct {
	name string
	at   token.Pos
}

// declarationOf returns nil for nil.
func declarationOf(object types.Object) any {
	if object == nil {
		return nil
	}
	return declaration{object.Name(), object.Pos()}
}

func (f *Function) value() any {
	if f.Object == nil {
		return f.Node
	}
	return declarationOf(f.Object)
}

// holderOf returns a declaration, even for a name that go/types didn't resolve, such as an unknown type's field.
func holderOf(info *types.Info, expr ast.Expr) any {
	if object := ObjectOf(info, expr); object != nil {
		return declarationOf(object)
	}
	if selector, ok := expr.(*ast.SelectorExpr); ok {
		expr = selector.Sel
	}
	if name, ok := expr.(*ast.Ident); ok {
		return declaration{name.Name, name.Pos()}
	}
	return nil
}

// valueOf returns the function value in an expression, or else nil. A call's result stands for
// whatever the function returns first.
func valueOf(info *types.Info, expr ast.Expr) any {
	t := info.TypeOf(expr)
	if results, ok := t.(*types.Tuple); ok && results.Len() > 0 {
		t = results.At(0).Type()
	}
	if IsKnown(t) {
		if _, isFunction := t.Underlying().(*types.Signature); !isFunction {
			return nil
		}
	}
	switch expr := ast.Unparen(expr).(type) {
	case *ast.FuncLit:
		return expr
	case *ast.CallExpr:
		if info.Types[expr.Fun].IsType() && len(expr.Args) == 1 {
			return valueOf(info, expr.Args[0])
		}
		return valueOf(info, expr.Fun)
	}
	return declarationOf(ObjectOf(info, expr))
}

func (f flows) add(info *types.Info, expr ast.Expr, holder any) {
	if value := valueOf(info, expr); value != nil && holder != nil {
		if f.holders[value] == nil {
			f.holders[value] = map[any]bool{}
		}
		f.holders[value][holder] = true
	}
}

func (f flows) addPackage(pkg *Package) {
	for _, file := range pkg.files {
		f.addAssignmentsAndCalls(pkg.Info, file)
	}
	for _, function := range pkg.functions {
		f.addResults(function)
	}
	for _, call := range pkg.positionSorts {
		f.givenPositions[valueOf(pkg.Info, call.Args[1])] = true
	}
}

func (f flows) addAssignmentsAndCalls(info *types.Info, file *ast.File) {
	ast.Inspect(file, func(node ast.Node) bool {
		for target, value := range assignmentsIn(node) {
			f.add(info, value, holderOf(info, target))
		}
		switch node := node.(type) {
		case *ast.KeyValueExpr:
			f.add(info, node.Value, holderOf(info, node.Key))
		case *ast.CompositeLit:
			f.addFieldsByPosition(info, node)
		case *ast.CallExpr:
			if callsSortByName(info, node) {
				f.marked[valueOf(info, node.Args[1])] = true
			} else {
				f.addArguments(info, node)
			}
		}
		return true
	})
}

func (f flows) addFieldsByPosition(info *types.Info, literal *ast.CompositeLit) {
	t := info.TypeOf(literal)
	if !IsKnown(t) {
		return
	}
	fields, ok := Pointee(t).Underlying().(*types.Struct)
	for i := 0; ok && i < min(len(literal.Elts), fields.NumFields()); i++ {
		f.add(info, literal.Elts[i], declarationOf(fields.Field(i)))
	}
}

func (f flows) addArguments(info *types.Info, call *ast.CallExpr) {
	callee := ObjectOf(info, call.Fun)
	if _, isConversion := callee.(*types.TypeName); isConversion || callee == nil || !IsKnown(callee.Type()) {
		return
	}
	signature, ok := callee.Type().Underlying().(*types.Signature)
	if !ok || signature.Params().Len() == 0 {
		return
	}
	// Any arguments that are left over are for a variadic parameter.
	for i, argument := range call.Args {
		f.add(info, argument, declarationOf(signature.Params().At(min(i, signature.Params().Len()-1))))
	}
}

func (f flows) addResults(function *Function) {
	ast.Inspect(function.Body, func(node ast.Node) bool {
		if statement, ok := node.(*ast.ReturnStmt); ok && len(statement.Results) > 0 {
			f.add(function.Package.Info, statement.Results[0], function.value())
		}
		_, isLiteral := node.(*ast.FuncLit)
		return !isLiteral
	})
}

// leadTo follows a function from holder to holder, until it comes to one that's wanted.
func (f flows) leadTo(value any, isWanted func(value any) bool, seen map[any]bool) bool {
	if seen[value] {
		return false
	}
	seen[value] = true
	if isWanted(value) {
		return true
	}
	for holder := range f.holders[value] {
		if f.leadTo(holder, isWanted, seen) {
			return true
		}
	}
	return false
}

// showComparison looks for a sort or a telling name.
func (f flows) showComparison(function *Function) bool {
	isTelling := func(value any) bool {
		declared, ok := value.(declaration)
		return f.marked[value] || ok && namesComparison(declared.name, function)
	}
	return f.leadTo(function.value(), isTelling, map[any]bool{})
}

// showPositions looks at the function's type too, since a generic holder may hold several kinds.
func (f flows) showPositions(function *Function) bool {
	params := function.Signature.Params()
	isGeneric := IsTypeParameter(params.At(0).Type())
	if !function.ReturnsBool() || params.Len() != 2 || !isGeneric && !IsBasic(params.At(0).Type(), types.IsInteger) {
		return false
	}
	return f.leadTo(function.value(), func(value any) bool { return f.givenPositions[value] }, map[any]bool{})
}
