package gosource

import "slices"

// A Candidate is a function with a comparison's parameters and result. So is an equality test, or
// max, and the ordering laws don't apply to those.
type Candidate struct {
	*Function

	// IsComparison says that it's passed to a sort, or is named as a comparison would be.
	IsComparison bool

	// TakesPositions says that a sort calls it with two positions in a slice, whether or not it indexes one.
	TakesPositions bool
}

// VisitCandidates goes through each file's candidates in order. Each has to be translated before
// `visit` returns.
func (p *Program) VisitCandidates(visit func(Candidate)) {
	flows := flows{holders: map[any]map[any]bool{}, marked: map[any]bool{}, givenPositions: map[any]bool{}}
	for _, pkg := range p.packages {
		flows.addPackage(pkg)
	}
	var builtHere []Candidate
	finish := func(f Candidate) {
		if f.IsComparison || !f.hasUnknownResult() {
			f.TakesPositions = flows.showPositions(f.Function) || p.isSortersLess(f.Function)
			visit(f)
		}
	}

	// These come first, so that what's learned below can't change which of them count.
	for _, pkg := range p.packages {
		for _, f := range pkg.functions {
			if pkg.isBuiltHere && f.Operands() != nil {
				builtHere = append(builtHere, Candidate{Function: f, IsComparison: flows.showComparison(f)})
			}
		}
	}
	for _, alone := range p.packages {
		if alone.isBuiltHere || len(alone.positionSorts) == 0 && !slices.ContainsFunc(alone.functions, (*Function).mayCompare) {
			continue
		}
		p.withAlwaysBuilt(alone, func(together *Package) {
			flows.addPackage(together)
			for _, f := range together.functions {
				if file := alone.files[0]; file.Pos() <= f.Node.Pos() && f.Node.End() <= file.End() && f.Operands() != nil {
					finish(Candidate{Function: f, IsComparison: flows.showComparison(f)})
				}
			}
		})
	}

	// Parameters are positions even if it's only in another build that they're given any.
	for _, f := range builtHere {
		finish(f)
	}
}
