// What a tree answers for Go's own values, before they're given ranks. Only claims use this.
// A row has a record's value in each column, or none for a NaN.
import ./layout { Column }
import ./samples { Sample, Scale, below }
import ./search { Who }
import ./trees { Answer, Operand, Relation, Test, Tree }

pub spec fn can_hold(scale: Scale, value: Sample?) -> Bool {
  if value is some(sample) { scale.has(sample) } else { scale is :float32 | :float64 }
}

pub spec fn is_row(row: [Sample?], columns: [Column]) -> Bool {
  every id in 0..columns.size { can_hold(columns[id].scale, cell(row, id)) }
}

pub spec fn cell(row: [Sample?], column: Int) -> Sample? {
  if 0 <= column < row.size { row[column] } else { none }
}

pub spec fn relates(first: Sample?, relation: Relation, second: Sample?) -> Bool {
  match (first, second) {
    (some(x), some(y)) => if relation is :equal { x == y } else { below(x, y) }
    (none, some(_)) => relation is :less_nan_first
    (_, none) => false
  }
}

// Two records that are being compared.
pub spec data Pair { columns: List<Column>, left: List<Sample?>, right: List<Sample?> }

pub spec fn Pair.answer(self, tree: Tree) -> Answer {
  match tree {
    :leaf(given) => given
    :branch(test, yes, no) => if @passes(test) { @answer(yes) } else { @answer(no) }
  }
}

pub spec fn Pair.passes(self, test: Test) -> Bool {
  relates(@operand(test.first, test.field), test.relation, @operand(test.second, test.field))
}

pub spec fn Pair.operand(self, operand: Operand, column: Int) -> Sample? {
  match operand {
    :left => cell(@left, column)
    :right => cell(@right, column)
    :constant(index) => (try @columns.get(column)).constants.get(index)
  }
}

pub spec data Rows { a: List<Sample?>, b: List<Sample?>, c: List<Sample?> }

pub spec fn Rows.has(self, row: [Sample?]) -> Bool {
  identical(row, @a) or identical(row, @b) or identical(row, @c)
}

pub spec fn Rows.row(self, who: Who) -> [Sample?] {
  match who {
    :a => @a
    :b => @b
    :c => @c
  }
}

// What the search knows of a field and its lower case.
pub spec fn Rows.are_cased(self, stored: Int, lowered: Int) -> Bool {
  every x: Who, y: Who {
    (text, lower) = (cell(@row(x), stored), cell(@row(x), lowered))
    text is not none
      and lower is not none
      and (text == Sample.text([])) == (lower == Sample.text([]))
      and (text != cell(@row(y), stored) or lower == cell(@row(y), lowered))
  }
}

pub spec fn Rows.are_all_cased(self, columns: [Column]) -> Bool {
  every stored in 0..columns.size {
    every lowered in 0..columns.size {
      if columns[lowered].is_lowering_of(columns[stored]) { @are_cased(stored, lowered) }
    }
  }
}

pub spec fn Rows.pair(self, columns: [Column], left: Who, right: Who) -> Pair {
  Pair { columns, left: @row(left), right: @row(right) }
}
