package gosource

import (
	"go/ast"
	"go/token"
	"go/types"
	"slices"
)

// locals follows values through the local variables of one top-level declaration.
type locals struct {
	info    *types.Info
	parents map[ast.Node]ast.Node
	values  map[types.Object][]ast.Expr
	hasGoto bool
}

func localsOf(info *types.Info, decl ast.Decl) *locals {
	l := &locals{info: info, parents: map[ast.Node]ast.Node{}, values: map[types.Object][]ast.Expr{}}
	var parent ast.Node
	ast.Inspect(decl, func(node ast.Node) bool {
		if node == nil {
			parent = l.parents[parent]
			return true
		}
		l.parents[node], parent = parent, node
		for target, value := range assignmentsIn(node) {
			if variable := l.variable(target); variable != nil {
				l.values[variable] = append(l.values[variable], value)
			}
		}
		if jump, ok := node.(*ast.BranchStmt); ok && jump.Tok == token.GOTO {
			l.hasGoto = true
		}
		return true
	})
	return l
}

// variable returns nil unless the expression names a local variable or a parameter.
func (l *locals) variable(expr ast.Expr) types.Object {
	name, _ := ast.Unparen(expr).(*ast.Ident)
	if variable, ok := l.info.ObjectOf(name).(*types.Var); ok && variable.Parent() != variable.Pkg().Scope() {
		return variable
	}
	return nil
}

// origins returns what a local variable may have been given, through any number of others. Any
// other expression is its own origin.
func (l *locals) origins(expr ast.Expr) (all []ast.Expr) {
	seen := map[ast.Expr]bool{}
	for pending := []ast.Expr{expr}; len(pending) > 0; pending = pending[1:] {
		use := withoutConversions(l.info, pending[0])
		variable := l.variable(use)
		if variable == nil {
			all = append(all, use)
			continue
		}
		from, to := l.reach(variable, use)
		for _, value := range l.values[variable] {
			// A closure's assignment can run at any time.
			mayReach := l.hasGoto || from <= value.Pos() && value.Pos() < to || l.literalAround(value) != l.literalAround(use)
			if mayReach && !seen[value] {
				seen[value], pending = true, append(pending, value)
			}
		}
	}
	return all
}

// reach returns the stretch of code that can be the last to assign to a variable before a use of it.
// That starts at the latest assignment that's sure to run, and takes in any loop that doesn't repeat it.
func (l *locals) reach(variable types.Object, use ast.Node) (from, to token.Pos) {
	to = use.Pos()
	for outer := l.parents[use]; outer != nil; outer = l.parents[outer] {
		var statements []ast.Stmt
		switch outer := outer.(type) {
		case *ast.BlockStmt:
			statements = outer.List
		case *ast.CaseClause:
			statements = outer.Body
		case *ast.ForStmt, *ast.RangeStmt, *ast.FuncLit:
			to = outer.End()
		}
		for _, statement := range slices.Backward(statements) {
			for target := range assignmentsIn(statement) {
				if statement.End() <= use.Pos() && l.variable(target) == variable {
					return statement.Pos(), to
				}
			}
		}
		if outer.Pos() <= variable.Pos() {
			break
		}
	}
	return variable.Pos(), to
}

// literalAround returns the innermost function literal that a node is in, or nil.
func (l *locals) literalAround(node ast.Node) *ast.FuncLit {
	for outer := l.parents[node]; outer != nil; outer = l.parents[outer] {
		if literal, ok := outer.(*ast.FuncLit); ok {
			return literal
		}
	}
	return nil
}
