// Package example has a comparison for each verdict.
package example

import (
	"cmp"
	"strings"
)

type Row struct {
	Name string
	Age  *int
}

func compareNames(a, b Row) int {
	return cmp.Compare(a.Name, b.Name)
}

// Rows that lack an age fall back on their names.
func lessByAge(a, b Row) bool {
	if a.Age != nil && b.Age != nil {
		return *a.Age < *b.Age
	}
	return a.Name < b.Name
}

func lessIgnoringCase(a, b Row) bool {
	return strings.ToUpper(a.Name) < strings.ToUpper(b.Name)
}
