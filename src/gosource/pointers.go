package gosource

import (
	"go/ast"
	"go/token"
	"go/types"
	"slices"
)

// A PointerAssignment gives a pointer an address or another pointer, so that it points to Target.
type PointerAssignment struct{ Pointer, Target *Access }

// pointerAssignments lists each one under where the variables on its two sides are declared.
type pointerAssignments map[token.Pos][]*PointerAssignment

// collectPointers keeps those of a package that isn't built here from affecting any other.
func (p *Program) collectPointers(pkg *Package) {
	all := p.pointers
	if !pkg.isBuiltHere {
		pkg.pointers = pointerAssignments{}
		all = pkg.pointers
	}
	for _, file := range pkg.files {
		for node := range ast.Preorder(file) {
			for pointer, value := range assignmentsIn(node) {
				if IsPointer(pkg.Info.TypeOf(pointer)) {
					all.add(&PointerAssignment{p.accessOf(pkg.Info, pointer), p.targetOf(pkg.Info, value)})
				}
			}
		}
	}
}

func (all pointerAssignments) add(assignment *PointerAssignment) {
	if assignment.Pointer != nil && assignment.Target != nil {
		for _, side := range slices.Compact([]token.Pos{assignment.Pointer.Variable.Pos(), assignment.Target.Variable.Pos()}) {
			all[side] = append(all[side], assignment)
		}
	}
}

// PointerAssignments returns those that can change what a function reaches from these variables.
func (p *Program) PointerAssignments(f *Function, variables []types.Object) (all []*PointerAssignment) {
	var roots []token.Pos
	for _, variable := range variables {
		roots = append(roots, variable.Pos())
	}

	// One that's made through some other pointer may change them too.
	p.walkPointers(f, slices.Clone(roots), func(from token.Pos, assignment *PointerAssignment) bool {
		if pointer := assignment.Pointer; pointer.Variable.Pos() == from && slices.Contains(pointer.Steps, pointeeStep) {
			roots = append(roots, from)
		}
		return true
	})
	p.walkPointers(f, roots, func(from token.Pos, assignment *PointerAssignment) bool {
		isAssigned := assignment.Pointer.Variable.Pos() == from
		if isAssigned {
			all = append(all, assignment)
		}
		return isAssigned
	})
	return all
}

// walkPointers goes from variable to variable, across each assignment that `follow` accepts.
func (p *Program) walkPointers(f *Function, pending []token.Pos, follow func(from token.Pos, assignment *PointerAssignment) bool) {
	for seen := map[token.Pos]bool{}; len(pending) > 0; pending = pending[1:] {
		from := pending[0]
		if seen[from] {
			continue
		}
		seen[from] = true
		for _, assignment := range slices.Concat(p.pointers[from], f.Package.pointers[from]) {
			if follow(from, assignment) {
				pending = append(pending, assignment.Pointer.Variable.Pos(), assignment.Target.Variable.Pos())
			}
		}
	}
}
