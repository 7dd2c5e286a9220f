package gosource

import (
	"go/ast"
	"go/token"
	"go/types"
)

// An Access is a variable, and the steps from it to one of its parts. Embedded structs and the
// pointers that Go follows by itself are spelled out, as they are in a translated function.
type Access struct {
	Variable *types.Var
	Steps    []string
}

// The step from a pointer to what it points to. Any other is a field's name, or an index in
// brackets, which is left out unless it's a constant.
const pointeeStep = "*"

// then returns nil for nil.
func (a *Access) then(step string) *Access {
	if a != nil {
		a.Steps = append(a.Steps, step)
	}
	return a
}

// accessOf returns nil if the expression isn't part of a variable, as a call isn't.
func (p *Program) accessOf(info *types.Info, expr ast.Expr) *Access {
	switch expr := withoutConversions(info, expr).(type) {
	case *ast.Ident:
		if variable, ok := info.ObjectOf(expr).(*types.Var); ok {
			return &Access{Variable: variable}
		}
	case *ast.StarExpr:
		return p.targetOf(info, expr.X)
	case *ast.IndexExpr:
		return p.wholeOf(info, expr.X).then("[" + p.constantIndex(info, expr.Index) + "]")
	case *ast.SelectorExpr:
		selection := info.Selections[expr]
		if selection == nil {
			return p.accessOf(info, expr.Sel)
		}
		if selection.Kind() == types.FieldVal {
			return withFields(p.wholeOf(info, expr.X), selection)
		}
	}
	return nil
}

// targetOf returns what a pointer points to.
func (p *Program) targetOf(info *types.Info, pointer ast.Expr) *Access {
	if address, ok := withoutConversions(info, pointer).(*ast.UnaryExpr); ok && address.Op == token.AND {
		return p.accessOf(info, address.X)
	}
	return p.accessOf(info, pointer).then(pointeeStep)
}

// wholeOf follows a pointer, as Go does to reach a part of what it points to.
func (p *Program) wholeOf(info *types.Info, expr ast.Expr) *Access {
	if IsPointer(info.TypeOf(expr)) {
		return p.targetOf(info, expr)
	}
	return p.accessOf(info, expr)
}

func withFields(access *Access, selection *types.Selection) *Access {
	t := Pointee(selection.Recv())
	for _, index := range selection.Index() {
		if IsPointer(t) {
			access, t = access.then(pointeeStep), Pointee(t)
		}
		fields, ok := t.Underlying().(*types.Struct)
		if !ok {
			return nil // go/types found an error in this type later on.
		}
		access, t = access.then(fields.Field(index).Name()), fields.Field(index).Type()
	}
	return access
}

// constantIndex writes out a constant, with an integer in decimal. It returns "" for anything else.
func (p *Program) constantIndex(info *types.Info, index ast.Expr) string {
	value := info.Types[index].Value
	if value == nil || p.IsGuess(info, index) {
		return ""
	}
	return value.ExactString()
}
