package gosource

import (
	"go/ast"
	"go/token"
	"regexp"
	"slices"
	"strings"
)

var wordInName = regexp.MustCompile(`[A-Z]?[a-z]+|[A-Z]+\b`)

// namesComparison says whether a name marks this function as a comparison. It's the function's own,
// or that of something that holds it.
func namesComparison(name string, function *Function) bool {
	words := strings.Fields(strings.ToLower(strings.Join(wordInName.FindAllString(name, -1), " ")))
	has := func(choices ...string) bool {
		return slices.ContainsFunc(words, func(word string) bool { return slices.Contains(choices, word) })
	}
	compares := has("compare", "cmp", "comparator", "comparison") || len(words) > 1 && words[0] == "by"
	if !function.ReturnsBool() && (compares || !function.hasUnknownResult()) {
		return compares
	}
	// lessOrEqual isn't meant to be strict, and a "compare" that returns a bool often tests equality.
	if has("equal", "equals", "eq", "same", "not") {
		return false
	}
	return has("less", "greater", "before", "after", "precedes") || compares && usesOrder(function.Body)
}

func usesOrder(body *ast.BlockStmt) bool {
	for node := range ast.Preorder(body) {
		if binary, ok := node.(*ast.BinaryExpr); ok {
			switch binary.Op {
			case token.LSS, token.LEQ, token.GTR, token.GEQ:
				return true
			}
		}
	}
	return false
}
