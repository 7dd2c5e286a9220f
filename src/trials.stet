// Ties a layout's columns to real records. Only claims use this.
import ./layout { Column, Layout }
import ./meaning { Casing, Contents, Scene, is_casing, lower }
import ./rows { Pair, is_row }
import ./samples { Sample }
import ./syntax { Program }

pub spec fn is_layout_for(layout: Layout, program: Program) -> Bool {
  identical(layout.types, program.types) and layout.record_type == program.record_type
}

// The records that a verdict is about: each field has any value of its type, and only what the
// function tests against nil is nil.
pub spec fn is_covered(record: Contents, casing: Casing, layout: Layout) -> Bool {
  is_row(row_of(record, casing, layout.columns), layout.columns) and every place in layout.places {
    place.presence is not none or not record.nils.has(place.location)
  }
}

pub spec fn row_of(record: Contents, casing: Casing, columns: [Column]) -> [Sample?] {
  columns.map(column => read_column(record, casing, column))
}

pub spec fn read_column(record: Contents, casing: Casing, column: Column) -> Sample? {
  if column.role is :lowered { return lower(casing, record.values.get(column.location)) }
  if column.role is not :nil_test { return record.values.get(column.location) }
  Sample.integer(if record.nils.has(column.location) { 0 } else { 1 })
}

// A call on real records, with the layout that the reduction ends up with. Each step of the
// reduction is proved for every layout that it could end up with, so an id never changes meaning.
pub spec data Trial { scene: Scene, layout: Layout }

pub spec fn Trial.is_fair(self) -> Bool {
  is_layout_for(@layout, @scene.program)
    and is_casing(@scene.casing)
    and is_covered(@scene.left, @scene.casing, @layout)
    and is_covered(@scene.right, @scene.casing, @layout)
}

pub spec fn Trial.pair(self) -> Pair {
  columns = @layout.columns
  Pair {
    columns,
    left: row_of(@scene.left, @scene.casing, columns),
    right: row_of(@scene.right, @scene.casing, columns),
  }
}
