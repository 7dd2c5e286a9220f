// Finds three records for which a tree gives some chosen answers, or shows that there are none.
//
// The search follows each call down the tree, and keeps, for each field, the ways of ordering the
// three records that agree with the branches taken so far. A test reads just one field, so the
// branches can all be taken as long as every field has an ordering left. That covers every
// combination of orderings without listing them. A link between two fields is looked at last.
import ./trees { Answer, Record, Test, Tree, Value, answer, value_of }

pub type Who = a | b | c
pub data Records { a: Record, b: Record, c: Record }

pub type Wanted = negative | zero | positive | nonzero | panic

// A call of the function on two of the records, and what it should answer.
pub data Call { left: Who, right: Who, wanted: Wanted }

pub fn Call.new(left: Who, right: Who, wanted: Wanted) -> Call { Call { left, right, wanted } }

// The values that a field may have. Those that come first are preferred in what's found.
pub data Domain { values: Values, link: Link? = none }
pub type Values = List<Value> where it.size > 0

// Ties a field to the `source` that it's worked out from, and which no other link has. Records that
// are equal there are equal in this field too. `pairs` has each value of the source with each that
// it may give.
pub data Link { source: Size, pairs: Set<(Value, Value)> }

// The three records' values of one field.
data Ordering { a: Value, b: Value, c: Value }
type Orderings = Frozen<List<Ordering>>

// For each field, the orderings that are still possible.
type Open = Frozen<List<Orderings>>

pub spec fn record_of(records: Records, who: Who) -> [Value] {
  match who {
    :a => records.a
    :b => records.b
    :c => records.c
  }
}

pub spec fn is_record(record: [Value], domains: [Domain]) -> Bool {
  record.size == domains.size
    and every field in 0..domains.size { domains[field].values.has(record[field]) }
}

pub spec fn are_records(records: Records, domains: [Domain]) -> Bool {
  is_record(records.a, domains)
    and is_record(records.b, domains)
    and is_record(records.c, domains)
    and are_linked(records, domains)
}

pub spec fn are_linked(records: Records, domains: [Domain]) -> Bool {
  every field in 0..domains.size {
    if domains[field].link is some(link) {
      every x: Who, y: Who {
        link.holds_of(field, record_of(records, x), record_of(records, y))
      }
    }
  }
}

pub spec fn Link.holds_of(self, field: Int, one: [Value], other: [Value]) -> Bool {
  (source, derived) = (value_of(one, @source), value_of(one, field))
  @pairs.has((source, derived))
    and (source != value_of(other, @source) or derived == value_of(other, field))
}

pub spec fn gives(tree: Tree, call: Call, records: Records) -> Bool {
  call.wanted.accepts(answer(tree, record_of(records, call.left), record_of(records, call.right)))
}

pub spec fn gives_all(tree: Tree, calls: [Call], records: Records) -> Bool {
  every call in calls { gives(tree, call, records) }
}

pub fn Wanted.accepts(self, given: Answer) -> Bool {
  :returns(number) = given else return self is :panic
  match self {
    :negative => number < 0
    :zero => number == 0
    :positive => number > 0
    :nonzero => number != 0
    :panic => false
  }
}

pub fn find(tree: Tree, domains: [Domain], calls: [Call]) -> Records? {
  claim if result is some(found) {
    are_records(found, domains) and gives_all(tree, calls, found)
  }

  claim if result is none {
    every records: Records {
      not (are_records(records, domains) and gives_all(tree, calls, records))
    }
  }

  open = domains.map(domain => Frozen.of(all_orderings(domain.values)))
  meet_calls(tree, domains, calls, Frozen.of(open))
}

fn all_orderings(domain: [Value]) -> List<Ordering> {
  claim every each: Ordering {
    result.has(each) == (domain.has(each.a) and domain.has(each.b) and domain.has(each.c))
  }

  domain.flat_map(a => orderings_with_a(a, domain))
}

fn orderings_with_a(a: Value, domain: [Value]) -> List<Ordering> {
  claim every each: Ordering {
    result.has(each) == (each.a == a and domain.has(each.b) and domain.has(each.c))
  }

  domain.flat_map(b => domain.map(c => Ordering { a, b, c }))
}

spec fn ordering_at(records: Records, field: Int) -> Ordering {
  Ordering {
    a: value_of(records.a, field),
    b: value_of(records.b, field),
    c: value_of(records.c, field),
  }
}

// Whether each of the records' fields is ordered in one of the ways that are still open.
spec fn is_open(records: Records, open: Open) -> Bool {
  records.a.size == open.value.size
    and records.b.size == open.value.size
    and records.c.size == open.value.size
    and every field in 0..open.value.size {
      open.value[field].value.has(ordering_at(records, field))
    }
}

fn meet_calls(tree: Tree, domains: [Domain], calls: [Call], open: Open) -> Records? {
  claim if result is some(found) {
    is_open(found, open) and are_linked(found, domains) and gives_all(tree, calls, found)
  }

  claim if result is none {
    every records: Records {
      not (is_open(records, open)
        and are_linked(records, domains)
        and gives_all(tree, calls, records))
    }
  }

  [call, ..] = calls else return first_records(domains, open)
  follow(tree, domains, tree, call, calls[1..], open)
}

// Follows `call` from `node` down, and then meets the `later` calls.
fn follow(
  tree: Tree,
  domains: [Domain],
  node: Tree,
  call: Call,
  later: [Call],
  open: Open,
) -> Records? {
  claim if result is some(found) {
    is_open(found, open)
      and are_linked(found, domains)
      and gives(node, call, found)
      and gives_all(tree, later, found)
  }

  claim if result is none {
    every records: Records {
      not (is_open(records, open)
        and are_linked(records, domains)
        and gives(node, call, records)
        and gives_all(tree, later, records))
    }
  }

  match node {
    :leaf(given) => if call.wanted.accepts(given) {
      meet_calls(tree, domains, later, open)
    } else {
      none
    }
    :branch(test, yes, no) => {
      if narrow(open, test, call, true) is some(narrowed) {
        if follow(tree, domains, yes, call, later, narrowed) is some(found) { return found }
      }

      follow(tree, domains, no, call, later, try narrow(open, test, call, false))
    }
  }
}

spec fn passes(records: Records, test: Test, call: Call) -> Bool {
  test.holds(
    value_of(record_of(records, call.left), test.field),
    value_of(record_of(records, call.right), test.field),
  )
}

// Keeps the orderings in which the test has this outcome. Returns none if there aren't any.
fn narrow(open: Open, test: Test, call: Call, outcome: Bool) -> Open? {
  claim every records: Records {
    (result is some(narrowed) and is_open(records, narrowed))
      == (is_open(records, open) and passes(records, test, call) == outcome)
  }

  orderings = open.value[test.field].value

  // Most tests are settled by the earlier calls, and then nothing has to be copied.
  if orderings.all(ordering => ordering.passes(test, call) == outcome) { return open }
  kept = orderings.filter(ordering => ordering.passes(test, call) == outcome)
  if kept.is_empty() { return none }
  var narrowed = copy open.value
  narrowed[test.field] = Frozen.of(kept)
  Frozen.of(narrowed)
}

fn Ordering.passes(self, test: Test, call: Call) -> Bool {
  test.holds(@of(call.left), @of(call.right))
}

fn Ordering.of(self, who: Who) -> Value {
  match who {
    :a => @a
    :b => @b
    :c => @c
  }
}

// Returns none if the orderings that are left can't keep some link.
fn first_records(domains: [Domain], open: Open) -> Records? {
  claim if result is some(found) { is_open(found, open) and are_linked(found, domains) }
  claim if result is none {
    every records: Records {
      not (is_open(records, open) and are_linked(records, domains))
    }
  }

  var chosen = open.value.map(orderings => orderings.value[0])
  for field, domain in domains {
    invariant chosen.size == open.value.size
    invariant every at in 0..chosen.size { open.value[at].value.has(chosen[at]) }

    link = domain.link else continue
    (source, derived) = try link.first_kept(open.value[link.source].value, open.value[field].value)
    chosen[link.source] = source
    chosen[field] = derived
  }

  found = Records {
    a: chosen.map(ordering => ordering.a),
    b: chosen.map(ordering => ordering.b),
    c: chosen.map(ordering => ordering.c),
  }

  for field, domain in domains {
    invariant are_linked(found, domains[..field])

    if domain.link is some(link) and not link.is_kept(chosen[link.source], chosen[field]) {
      panic("no field is in two links")
    }
  }

  found
}

fn Link.first_kept(self, sources: [Ordering], derived: [Ordering]) -> (Ordering, Ordering)? {
  claim if result is some((source, ordering)) { sources.has(source) and derived.has(ordering) }
  claim if result is none {
    every source in sources {
      every ordering in derived { not @is_kept(source, ordering) }
    }
  }

  for ordering in derived {
    if sources.first_where(each => @is_kept(each, ordering)) is some(source) {
      return (source, ordering)
    }
  }

  none
}

fn Link.is_kept(self, source: Ordering, derived: Ordering) -> Bool {
  (source.a != source.b or derived.a == derived.b)
    and (source.b != source.c or derived.b == derived.c)
    and (source.a != source.c or derived.a == derived.c)
    and @pairs.has((source.a, derived.a))
    and @pairs.has((source.b, derived.b))
    and @pairs.has((source.c, derived.c))
}

// Any three of some records are records too.
pub proof fn picks_are_records(records: Records, domains: [Domain], x: Who, y: Who, z: Who) {
  require are_records(records, domains)

  spec picked = Records { a: records.pick(x), b: records.pick(y), c: records.pick(z) }
  claim are_records(picked, domains)
}

spec fn Records.pick(self, who: Who) -> Record {
  match who {
    :a => @a
    :b => @b
    :c => @c
  }
}
