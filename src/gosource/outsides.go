package gosource

import (
	"go/ast"
	"go/token"
	"go/types"
	"slices"
)

// An Outside is a variable, and the steps from it to one of its parts, as in outsides.stet.
type Outside struct {
	Variable *types.Var
	Steps    []Step
}

// A Step is one of the four types below.
type Step interface{ isStep() }

type (
	FieldStep      struct{ Name string }
	PointeeStep    struct{}
	ElementStep    struct{ Index string }
	AnyElementStep struct{}
)

func (FieldStep) isStep()      {}
func (PointeeStep) isStep()    {}
func (ElementStep) isStep()    {}
func (AnyElementStep) isStep() {}

// then returns nil for nil.
func (o *Outside) then(step Step) *Outside {
	if o != nil {
		o.Steps = append(o.Steps, step)
	}
	return o
}

func (o *Outside) followsPointer() bool { return slices.Contains(o.Steps, Step(PointeeStep{})) }

// outsideOf returns nil if the expression isn't part of a variable, as a call isn't.
func (p *Program) outsideOf(info *types.Info, expr ast.Expr) *Outside {
	switch expr := withoutConversions(info, expr).(type) {
	case *ast.Ident:
		if variable, ok := info.ObjectOf(expr).(*types.Var); ok {
			return &Outside{Variable: variable}
		}
	case *ast.StarExpr:
		return p.targetOf(info, expr.X)
	case *ast.IndexExpr:
		return p.wholeOf(info, expr.X).then(p.elementAt(info, expr.Index))
	case *ast.SelectorExpr:
		selection := info.Selections[expr]
		if selection == nil {
			return p.outsideOf(info, expr.Sel)
		}
		if selection.Kind() == types.FieldVal {
			return withFields(p.wholeOf(info, expr.X), selection)
		}
	}
	return nil
}

// targetOf returns what a pointer points to.
func (p *Program) targetOf(info *types.Info, pointer ast.Expr) *Outside {
	if address, ok := withoutConversions(info, pointer).(*ast.UnaryExpr); ok && address.Op == token.AND {
		return p.outsideOf(info, address.X)
	}
	return p.outsideOf(info, pointer).then(PointeeStep{})
}

// wholeOf follows a pointer, as Go does to reach a part of what it points to.
func (p *Program) wholeOf(info *types.Info, expr ast.Expr) *Outside {
	if IsPointer(info.TypeOf(expr)) {
		return p.targetOf(info, expr)
	}
	return p.outsideOf(info, expr)
}

func withFields(outside *Outside, selection *types.Selection) *Outside {
	t := Pointee(selection.Recv())
	for _, index := range selection.Index() {
		if IsPointer(t) {
			outside, t = outside.then(PointeeStep{}), Pointee(t)
		}
		fields, ok := t.Underlying().(*types.Struct)
		if !ok {
			return nil // go/types found an error in this type later on.
		}
		outside, t = outside.then(FieldStep{fields.Field(index).Name()}), fields.Field(index).Type()
	}
	return outside
}

// elementAt writes out an index that's a constant, with an integer in decimal.
func (p *Program) elementAt(info *types.Info, index ast.Expr) Step {
	value := info.Types[index].Value
	if value == nil || p.IsGuess(info, index) {
		return AnyElementStep{}
	}
	return ElementStep{value.ExactString()}
}
