package gosource

import (
	"go/ast"
	"go/token"
	"go/types"
	"slices"
)

// A PointerAssignment gives a pointer an address or another pointer, so that it points to Target.
type PointerAssignment struct{ Pointer, Target *Outside }

// pointerAssignments lists each one under where the variables on its two sides are declared.
type pointerAssignments map[token.Pos][]*PointerAssignment

// collectPointers keeps those of a package that isn't built here from affecting any other.
func (p *Program) collectPointers(pkg *Package) {
	all := p.pointers
	if !pkg.isBuiltHere {
		pkg.pointers = pointerAssignments{}
		all = pkg.pointers
	}
	for _, file := range pkg.files {
		for node := range ast.Preorder(file) {
			for pointer, value := range assignmentsIn(node) {
				if IsPointer(pkg.Info.TypeOf(pointer)) {
					all.add(&PointerAssignment{p.outsideOf(pkg.Info, pointer), p.targetOf(pkg.Info, value)})
				}
			}
		}
	}
}

func (all pointerAssignments) add(assignment *PointerAssignment) {
	if assignment.Pointer != nil && assignment.Target != nil {
		for _, side := range slices.Compact([]token.Pos{assignment.Pointer.Variable.Pos(), assignment.Target.Variable.Pos()}) {
			all[side] = append(all[side], assignment)
		}
	}
}

// PointerAssignments returns those that can change what a function reaches from these variables.
// They're the assignments to one of the variables, to anything that those are given, and so on.
func (p *Program) PointerAssignments(f *Function, variables []types.Object) (all []*PointerAssignment) {
	pending := queueOf(variables)
	pending.add(p.assignedThrough(f, variables)...)
	for variable := range pending.each {
		for _, assignment := range p.assignmentsWith(f, variable) {
			if assignment.Pointer.Variable.Pos() == variable {
				all = append(all, assignment)
				pending.add(assignment.Target.Variable.Pos())
			}
		}
	}
	return all
}

// assignedThrough returns the other pointers by which these variables may be changed, as pp changes o
// in `pp := &o; *pp = p`. Any that's linked to them by assignments, in either direction, may be one.
func (p *Program) assignedThrough(f *Function, variables []types.Object) (all []token.Pos) {
	linked := queueOf(variables)
	for variable := range linked.each {
		for _, assignment := range p.assignmentsWith(f, variable) {
			pointer, target := assignment.Pointer, assignment.Target
			linked.add(pointer.Variable.Pos(), target.Variable.Pos())
			if pointer.Variable.Pos() == variable && pointer.followsPointer() {
				all = append(all, variable)
			}
		}
	}
	return all
}

// assignmentsWith returns those in a function's build that have this variable on either side.
func (p *Program) assignmentsWith(f *Function, variable token.Pos) []*PointerAssignment {
	return slices.Concat(p.pointers[variable], f.Package.pointers[variable])
}

// A variableQueue holds each variable once, by where it's declared.
type variableQueue struct {
	inOrder []token.Pos
	has     map[token.Pos]bool
}

func queueOf(variables []types.Object) *variableQueue {
	q := &variableQueue{has: map[token.Pos]bool{}}
	for _, variable := range variables {
		q.add(variable.Pos())
	}
	return q
}

func (q *variableQueue) add(variables ...token.Pos) {
	for _, variable := range variables {
		if !q.has[variable] {
			q.has[variable], q.inOrder = true, append(q.inOrder, variable)
		}
	}
}

// each also yields those that are added along the way.
func (q *variableQueue) each(yield func(token.Pos) bool) {
	for i := 0; i < len(q.inOrder) && yield(q.inOrder[i]); i++ {
	}
}
