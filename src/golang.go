// The Go side of golang.stet. stet adds its types and a main function to this package.
package main

import (
	"path"
	"strings"

	"sortprover/src/gosource"
)

func Find(files []File, takeLookalikes bool) Findings {
	contents := map[string][]byte{}
	for _, file := range files {
		contents[path.Clean(file.Name)] = file.Contents
	}
	program := gosource.Load(contents)

	var findings Findings
	for _, err := range program.SyntaxErrors {
		findings.Errors = append(findings.Errors, validText(err.Error()))
	}
	for _, function := range program.Candidates() {
		if !function.IsComparison && !takeLookalikes {
			findings.Lookalikes++
			continue
		}
		position := program.Positions.PositionFor(function.Node.Pos(), false)
		findings.Comparisons = append(findings.Comparisons, Comparison{
			File:        position.Filename,
			Line:        position.Line,
			Name:        function.Name,
			ReturnsBool: function.ReturnsBool(),
		})
	}
	return findings
}

func validText(text string) string { return strings.ToValidUTF8(text, "\uFFFD") }
