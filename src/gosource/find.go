package gosource

import "slices"

// A Candidate is a function with a comparison's parameters and result. So is an equality test, or
// max, and the ordering laws don't apply to those.
type Candidate struct {
	*Function

	// IsComparison says that it's passed to a sort, or is named as a comparison would be.
	IsComparison bool

	// TakesPositions says that a sort calls it with two positions in a slice, whether or not it indexes one.
	TakesPositions bool
}

// VisitCandidates goes through each file's candidates in order. Each has to be translated before
// `visit` returns.
func (p *Program) VisitCandidates(visit func(Candidate)) {
	asLoaded := flowsIn(p.packages)
	inAnyBuild := p.visitNotBuiltHere(asLoaded, visit)

	// Another build doesn't add to this one's comparisons, but its sorts do give them positions.
	for _, pkg := range p.packages {
		if pkg.isBuiltHere {
			p.visitFunctions(pkg.functions, asLoaded, inAnyBuild, visit)
		}
	}
}

// visitNotBuiltHere returns the flows together with those that such files have once they're checked
// with the rest of their packages. Each file's candidates go by what's been learned so far.
func (p *Program) visitNotBuiltHere(asLoaded flows, visit func(Candidate)) flows {
	learned := asLoaded.clone()
	for _, alone := range p.packages {
		if alone.isBuiltHere || !alone.maySortOrCompare() {
			continue
		}
		p.withAlwaysBuilt(alone, func(together *Package) {
			learned.addPackage(together)
			p.visitFunctions(together.functionsOfFile(alone.files[0]), learned, learned, visit)
		})
	}
	return learned
}

// maySortOrCompare is false of a file that's not worth type-checking its package again for.
func (pkg *Package) maySortOrCompare() bool {
	return len(pkg.positionSorts) > 0 || slices.ContainsFunc(pkg.functions, (*Function).mayCompare)
}

func (p *Program) visitFunctions(functions []*Function, forMarks, forPositions flows, visit func(Candidate)) {
	for _, f := range functions {
		if f.Operands() == nil {
			continue
		}
		if isComparison := forMarks.showComparison(f); isComparison || !f.hasUnknownResult() {
			takesPositions := forPositions.showPositions(f) || p.isSortersLess(f)
			visit(Candidate{Function: f, IsComparison: isComparison, TakesPositions: takesPositions})
		}
	}
}
