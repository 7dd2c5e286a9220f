// A comparison under one combination of its settings, as the search sees it, with ranks in place of
// Go's values.
import ./combinations { Combination }
import ./fields
import ./ladders { Ladder, are_domains_of, are_ladders_of, is_ranked, stand_in, with_ranks }
import ./laws { Style, answer_for, can_be_sorted, is_order }
import ./layout { ColumnId, Layout, Unsupported, max_fields, too_many_fields }
import ./locations { Route }
import ./outsides { Outside }
import ./reduce
import ./rows { Rows, is_row }
import ./samples { Sample }
import ./search { Domain, Records, Who }
import ./spellings
import ./syntax { Program }
import ./trees { Tree, Value }
import ./trials { is_layout_for }

pub type Model {
  pub readonly combination: Combination,
  pub readonly layout: Layout,
  pub readonly slice: Outside?,
  pub readonly tree: Tree,
  pub readonly domains: List<Domain>,
  pub readonly fields: List<ColumnId>,
  pub readonly ladders: List<Ladder>,
  pub readonly unranked: Tree,
}
  claim are_ladders_of(@ladders, @layout.columns) and are_domains_of(@domains, @ladders)
  claim is_ranked(@tree, @unranked, @ladders)
  // A function with too many fields has no model, and so no verdict but unchecked. The limit is the
  // one in README.md.
  claim @fields.size <= 6 and fields.are_all_fields(@fields, @layout.columns, @tree)

pub fn Model.new(program: Program, combination: Combination, may_be_nil: [Route]) -> Model {
  claim if succeeds {
    result.is_of(program) and identical(result.combination, combination)
  }

  reduce.Reduced { layout, tree, slice } = reduce.reduce(program, combination, may_be_nil)
  ladders = layout.columns.map(column => Ladder(column))
  assemble(combination, layout, slice, tree, ladders)
}

fn assemble(
  combination: Combination,
  take layout: Layout,
  take slice: Outside?,
  take unranked: Tree,
  take ladders: List<Ladder>,
) -> Model {
  proved require are_ladders_of(ladders, layout.columns)

  domains = ladders.map(ladder => ladder.domain(ladders))
  tree = with_ranks(unranked, ladders)
  counted = fields.counted(layout.columns, tree)
  if counted.size > max_fields { fail too_many_fields() }
  Model { combination, layout, slice, tree, domains, fields: counted, ladders, unranked }
}

// The same model, with the samples that it takes to spell out a counterexample.
pub fn Model.with_spellings(self) -> Model {
  claim if succeeds { identical(result.slice, @slice) }
  claim every program: Program {
    if succeeds and @is_of(program) { result.is_of(program) }
  }

  assemble(@combination, @layout, @slice, @unranked, spellings.add_to(@ladders))
}

// The fields that are lower-cased.
pub fn Model.lowered_names(self) -> List<Text> {
  @layout.columns.filter(column => column.role is :lowered).map(column => column.location.label())
}

// A pointer's name comes where it's first tested, even if its value is compared later.
pub fn Model.field_names(self) -> List<Text> {
  labels = @layout.columns.map(column => column.location.label())
  @fields.map(id => labels[id]).sorted_by(label => labels.find(label) else panic("it's from there"))
}

// Returns the Go value that has this rank, or none for a NaN.
pub fn Model.sample(self, column: ColumnId, value: Value) -> Sample? {
  claim @ladders.get(column) is some(ladder) and ladder.ranks(result, value)

  @ladders[column].sample(value)
}

pub fn Model.has_nil(self, record: [Value]) -> Bool {
  @layout.places.any(place => place.presence is some(id) and @sample(id, record[id]) == :integer(0))
}

pub spec fn Model.is_of(self, program: Program) -> Bool {
  is_layout_for(@layout, program)
    and reduce.is_tree_of(@unranked, program, @combination, @layout, @slice)
}

// A tree that orders the samples sorts any three rows of Go's values.
pub proof fn sorts_all_rows(model: Model, style: Style, three: Rows) {
  spec columns = model.layout.columns

  require is_order(style, model.tree, model.domains)
  require is_row(three.a, columns), is_row(three.b, columns), is_row(three.c, columns)
  require three.are_all_cased(columns)

  claim can_be_sorted(style, (x, y) => three.pair(columns, x, y).answer(model.unranked))

  records = Records {
    a: stand_in(model.ladders, model.domains, three, three.a),
    b: stand_in(model.ladders, model.domains, three, three.b),
    c: stand_in(model.ladders, model.domains, three, three.c),
  }

  prove every x: Who, y: Who {
    answer_for(model.tree, records, x, y) == three.pair(columns, x, y).answer(model.unranked)
  } by {
    ladders.stand_ins_answer_alike(
      model.tree,
      model.unranked,
      model.ladders,
      model.domains,
      three,
      three.pair(columns, x, y),
    )
  }

  ladders.stand_in_is_record(model.ladders, model.domains, columns, three, three.a)
  ladders.stand_in_is_record(model.ladders, model.domains, columns, three, three.b)
  ladders.stand_in_is_record(model.ladders, model.domains, columns, three, three.c)
  ladders.stand_ins_are_linked(model.ladders, model.domains, columns, three, records)
  laws.order_can_be_sorted(style, model.tree, model.domains, records)
}
