// A literal that takes positions has to index the slice that each of its sorts is given.
import ./layout { Unsupported }
import ./model { Model }
import ./syntax { Program }

pub fn refuse_other_slices(program: Program, model: Model) {
  claim succeeds == indexes_what_is_sorted(program, model)

  indexed = model.slice else return
  other = program.sorts.first_where(sort => sort.slice != indexed) else return
  fail Unsupported {
    reason: "it indexes {indexed.label()}, but the sort is given {other.given} ({other.called_at})",
  }
}

pub spec fn indexes_what_is_sorted(program: Program, model: Model) -> Bool {
  if model.slice is some(indexed) {
    every sort in program.sorts { sort.slice == indexed }
  }
}
