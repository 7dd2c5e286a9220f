// A comparison as the search sees it, with ranks in place of Go's values.
import ./fields
import ./layout { Column, ColumnId, Layout, max_fields, too_many_fields }
import ./reduce
import ./samples { Sample }
import ./search { Domain }
import ./syntax { Program }
import ./trees { Operand, Rank, Test, Tree, Value }

pub type Model {
  pub readonly layout: Layout,
  pub readonly slice: Text?,
  pub readonly tree: Tree,
  pub readonly domains: List<Domain>,
  pub readonly fields: List<ColumnId>,
  ladders: List<Ladder>,
}
  // A function with too many fields has no model, and so no verdict but unchecked. The limit is the
  // one in NOTES.md.
  claim @fields.size <= 6 and fields.are_all_fields(@fields, @layout.columns, @tree)

// The values that are tried for a column, and the constants that they're compared with.
data Ladder { samples: List<Sample>, constants: List<Sample>, has_nan: Bool }

pub fn Model.new(program: Program) -> Model {
  reduce.Reduced { layout, tree, slice } = reduce.reduce(program)
  ladders = layout.columns.map(column => Ladder(column))
  domains = ladders.map(ladder => ladder.domain())
  ranked = with_ranks(tree, ladders)
  counted = fields.counted(layout.columns, ranked)
  if counted.size > max_fields { fail too_many_fields() }
  Model { layout, slice, tree: ranked, domains, fields: counted, ladders }
}

// A pointer's name comes where it's first tested, even if its value is compared later.
pub fn Model.field_names(self) -> List<Text> {
  labels = @layout.columns.map(column => column.location.label())
  @fields.map(id => labels[id]).sorted_by(label => labels.find(label) else panic("it's from there"))
}

// Returns the Go value that has this rank, or none for a NaN.
pub fn Model.sample(self, column: ColumnId, value: Value) -> Sample? {
  :rank(rank) = value else return none
  ladder = @ladders[column]
  ladder.samples.first_where(sample => ladder.rank(sample) == rank)
    else panic("a record's values are from its domains")
}

fn Ladder.new(column: Column) -> Ladder {
  Ladder {
    samples: samples.choose(column.scale, column.constants),
    constants: column.constants,
    has_nan: column.scale is :float32 | :float64,
  }
}

// A constant that the column can't hold isn't among the samples, but needs a rank of its own.
fn Ladder.rank(self, sample: Sample) -> Rank {
  u8(sample.rank_in(@samples) + sample.rank_in(@constants))
}

fn Ladder.domain(self) -> Domain {
  var values = @samples.map(sample => Value.rank(@rank(sample)))
  if @has_nan { values.push(:nan) }
  values
}

fn Ladder.with_rank(self, operand: Operand) -> Operand {
  if operand is :constant(index) { :constant(@rank(@constants[index])) } else { operand }
}

fn with_ranks(tree: Tree, ladders: [Ladder]) -> Tree {
  :branch(test, yes, no) = tree else return tree
  ladder = ladders[test.field]
  ranked = Test {
    ..test,
    first: ladder.with_rank(test.first),
    second: ladder.with_rank(test.second),
  }

  :branch(ranked, with_ranks(yes, ladders), with_ranks(no, ladders))
}
