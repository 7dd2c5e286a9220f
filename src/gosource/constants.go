package gosource

import (
	"go/ast"
	"go/types"
)

// IsGuess says whether a constant expression rests on something that isn't known. go/types goes on
// with such a value: any comparison of it is false, and its length is 0.
func (p *Program) IsGuess(info *types.Info, expr ast.Expr) bool {
	for node := range ast.Preorder(expr) {
		if name, ok := node.(*ast.Ident); ok && p.guesses[info.Uses[name]] {
			return true
		}
		if part, ok := node.(ast.Expr); ok && p.guesses[arrayOf(info, part)] {
			return true
		}
	}
	return false
}

// arrayOf returns nil unless the expression is an array, its type or a pointer to it.
func arrayOf(info *types.Info, expr ast.Expr) types.Type {
	if t := info.TypeOf(expr); IsKnown(t) {
		if array, ok := Pointee(t).Underlying().(*types.Array); ok {
			return array
		}
	}
	return nil
}

// findGuesses goes round until it finds no more, since a constant may use one that comes later.
func (p *Program) findGuesses(pkg *Package) {
	sources := pkg.sourcesOfConstants()
	for count := -1; count < len(p.guesses); {
		count = len(p.guesses)
		for _, source := range sources {
			if pkg.Info.Types[source.expr].Value == nil || p.IsGuess(pkg.Info, source.expr) {
				p.guesses[source.of] = true
			}
		}
	}
}

// A source is an expression that a constant's value, or an array type's length, comes from.
type source struct {
	of   any
	expr ast.Expr
}

func (pkg *Package) sourcesOfConstants() (all []source) {
	add := func(of any, expr ast.Expr) {
		if of != nil {
			all = append(all, source{of, expr})
		}
	}
	var values []ast.Expr
	visit := func(node ast.Node) bool {
		switch node := node.(type) {
		case *ast.ValueSpec:
			// A constant with no expression repeats the one before it.
			if len(node.Values) > 0 {
				values = node.Values
			}
			for i, name := range node.Names {
				if constant, ok := pkg.Info.Defs[name].(*types.Const); ok && i < len(values) {
					add(constant, values[i])
				}
			}
		case *ast.ArrayType:
			if _, isCounted := node.Len.(*ast.Ellipsis); node.Len != nil && !isCounted {
				add(arrayOf(pkg.Info, node), node.Len)
			}
		case *ast.CompositeLit:
			for _, key := range countedKeys(node) {
				add(arrayOf(pkg.Info, node), key)
			}
		}
		return true
	}
	for _, file := range pkg.files {
		ast.Inspect(file, visit)
	}
	return all
}

// countedKeys returns the keys that decide the length of an array such as [...]string{Last: "z"}.
func countedKeys(literal *ast.CompositeLit) (keys []ast.Expr) {
	array, ok := literal.Type.(*ast.ArrayType)
	if !ok {
		return nil
	}
	_, isCounted := array.Len.(*ast.Ellipsis)
	for _, element := range literal.Elts {
		if entry, ok := element.(*ast.KeyValueExpr); ok && isCounted {
			keys = append(keys, entry.Key)
		}
	}
	return keys
}
