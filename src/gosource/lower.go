package gosource

import (
	"go/ast"
	"slices"
)

// Load leaves strings.ToLower undeclared. Declaring it gives a type to a variable such as
// `desc := strings.ToLower(dir) == "desc"`, which would change the report on a comparison that
// only reads desc. So just those that call it are type-checked again, in a second Program.
const toLower = "func ToLower(s string) string"

// WithToLower returns the function as it is when strings.ToLower is declared, and the Program that
// it's then part of. Both are unchanged if it doesn't call that. They last until the next call.
func (p *Program) WithToLower(f *Function) (*Program, *Function) {
	if !p.callsToLower(f, map[*Function]bool{}) {
		return p, f
	}
	if p.second == nil {
		p.second = newProgram(p.Positions, p.searched, p.groups, toLower)
	}
	if pkg := f.Package; p.copied != pkg {
		if p.copy != nil {
			delete(p.second.checked, p.copy.Types)
		}
		p.copied = pkg
		p.copy = &Package{group: pkg.group, importPath: pkg.importPath, files: pkg.files, isForAnyBuild: pkg.isForAnyBuild}
		p.second.check(p.copy)
	}

	// Where go/types skipped it the first time, it may turn out not to be a comparison.
	at := slices.IndexFunc(p.copy.functions, func(each *Function) bool { return each.Node == f.Node && each.Operands() != nil })
	if at < 0 {
		return p, f
	}
	return p.second, p.copy.functions[at]
}

// callsToLower looks in a function and its helpers, for a call to an undeclared ToLower.
func (p *Program) callsToLower(f *Function, seen map[*Function]bool) bool {
	if f == nil || seen[f] {
		return false
	}
	seen[f] = true
	for node := range ast.Preorder(f.Body) {
		if call, ok := node.(*ast.CallExpr); ok {
			callee := ObjectOf(f.Package.Info, call.Fun)
			if callee == nil && isNamed(call.Fun, "ToLower") || p.callsToLower(p.Declaration(callee), seen) {
				return true
			}
		}
	}
	return false
}

func isNamed(expr ast.Expr, name string) bool {
	switch expr := ast.Unparen(expr).(type) {
	case *ast.SelectorExpr:
		return expr.Sel.Name == name
	case *ast.Ident:
		return expr.Name == name
	}
	return false
}
