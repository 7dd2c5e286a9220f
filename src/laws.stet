// The laws that an order has to obey, and the search for records that break them.
import ./search { Call, Domain, Records, Who, are_records, gives_all, record_of }
import ./trees { Answer, Record, Tree, Value, answer }

// `less` returns a bool. `compare` returns a negative number, zero or a positive number.
pub type Style = less | compare

pub type Flaw = panics | not_equal_to_itself | circular | inconsistent_ties

// Making `calls` on `records` shows the flaw.
pub data Counterexample { flaw: Flaw, records: Records, calls: List<Call> }

// Returns one counterexample for each flaw that the tree has.
pub fn find_counterexamples(style: Style, tree: Tree, domains: [Domain]) -> List<Counterexample> {
  // The records have values that the fields can hold, the calls give the answers that are shown,
  // and that does break the law that's named.
  claim every found in result { is_genuine(style, tree, domains, found) }

  // A function passes only if it's a true order, and every true order passes.
  claim if result.is_empty() { is_order(style, tree, domains) }
  claim if is_order(style, tree, domains) { result.is_empty() }

  examples = Flaw.all.filter_map(flaw => find_flaw(style, tree, domains, flaw))
  prove if examples.is_empty() { is_order(style, tree, domains) } by {
    flawless_is_order(style, tree, domains)
  }

  prove if not examples.is_empty() { not is_order(style, tree, domains) } by {
    flawed_is_no_order(style, tree, domains, examples[0].flaw, examples[0].records)
  }

  examples
}

fn find_flaw(style: Style, tree: Tree, domains: [Domain], flaw: Flaw) -> Counterexample? {
  claim if result is some(found) { is_genuine(style, tree, domains, found) }
  claim if result is none {
    every records: Records {
      if are_records(records, domains) { not shows(style, tree, flaw, records) }
    }
  }

  for calls in ways_to_show(style, flaw) {
    if search.find(tree, domains, calls) is some(records) {
      return Counterexample { flaw, records, calls }
    }
  }

  none
}

// Each list of calls is enough to show the flaw. The shorter ones come first.
fn ways_to_show(style: Style, flaw: Flaw) -> List<List<Call>> {
  before: search.Wanted = if style is :less { :nonzero } else { :negative }
  var ways: List<List<Call>> = []
  match flaw {
    :panics => ways.push([Call(:a, :b, :panic)])
    :not_equal_to_itself => {
      ways.push([Call(:a, :a, before)])
      if style is :compare { ways.push([Call(:a, :a, :positive)]) }
    }
    :circular => {
      ways.push([Call(:a, :b, before), Call(:b, :a, before)])
      if style is :compare {
        ways.push([Call(:a, :b, :positive), Call(:b, :a, :positive)])
      }

      ways.push([Call(:a, :b, before), Call(:b, :c, before), Call(:c, :a, before)])
    }
    :inconsistent_ties => {
      if style is :compare { ways.push([Call(:a, :b, :zero), Call(:b, :a, :nonzero)]) }
      ways.push([
        Call(:a, :b, before),
        Call(:b, :c, before),
        Call(:a, :c, :zero),
        Call(:c, :a, :zero),
      ])
      ways.push([
        Call(:a, :b, :zero),
        Call(:b, :a, :zero),
        Call(:b, :c, :zero),
        Call(:c, :b, :zero),
        Call(:a, :c, before),
      ])
    }
  }

  ways
}

spec fn precedes(style: Style, tree: Tree, x: [Value], y: [Value]) -> Bool {
  answer(tree, x, y) is :returns(number) and if style is :less { number != 0 } else { number < 0 }
}

// Only a function that returns a number can say that one record follows another.
spec fn follows(style: Style, tree: Tree, x: [Value], y: [Value]) -> Bool {
  style is :compare and answer(tree, x, y) is :returns(number) and number > 0
}

spec fn unordered(style: Style, tree: Tree, x: [Value], y: [Value]) -> Bool {
  not precedes(style, tree, x, y) and not precedes(style, tree, y, x)
}

// A strict weak order, as Go's sort and slices packages ask for.
spec fn obeys_laws(style: Style, tree: Tree, x: [Value], y: [Value], z: [Value]) -> Bool {
  answers = answer(tree, x, y) is not :panics
  irreflexive = not precedes(style, tree, x, x)
  mirrored = style is :less or precedes(style, tree, x, y) == follows(style, tree, y, x)
  transitive = if precedes(style, tree, x, y) and precedes(style, tree, y, z) {
    precedes(style, tree, x, z)
  } else {
    true
  }

  ties_are_transitive = if unordered(style, tree, x, y) and unordered(style, tree, y, z) {
    unordered(style, tree, x, z)
  } else {
    true
  }

  answers and irreflexive and mirrored and transitive and ties_are_transitive
}

pub spec fn is_order(style: Style, tree: Tree, domains: [Domain]) -> Bool {
  every records: Records {
    if are_records(records, domains) { obeys_laws(style, tree, records.a, records.b, records.c) }
  }
}

pub spec fn is_order_apart_from_nans(style: Style, tree: Tree, domains: [Domain]) -> Bool {
  every records: Records {
    has_nan = records.a.has(:nan) or records.b.has(:nan) or records.c.has(:nan)
    if are_records(records, domains) and not has_nan {
      obeys_laws(style, tree, records.a, records.b, records.c)
    }
  }
}

// Whether three records can be lined up so that every call on two of them agrees with the line.
// This is what a sort needs, said without the laws.
pub spec fn can_be_sorted(style: Style, ask: fn(Who, Who) -> Answer) -> Bool {
  every x: Who, y: Who { agrees_with_line(style, x, y, ask) }
}

spec fn agrees_with_line(style: Style, x: Who, y: Who, ask: fn(Who, Who) -> Answer) -> Bool {
  ask(x, y) is :returns(number)
    and says_before(style, ask(x, y)) == (place(style, x, ask) < place(style, y, ask))
    and (style is :less or (number == 0) == (place(style, x, ask) == place(style, y, ask)))
}

spec fn place(style: Style, who: Who, ask: fn(Who, Who) -> Answer) -> Int {
  Int(says_before(style, ask(:a, who)))
    + Int(says_before(style, ask(:b, who)))
    + Int(says_before(style, ask(:c, who)))
}

spec fn says_before(style: Style, given: Answer) -> Bool {
  given is :returns(number) and if style is :less { number != 0 } else { number < 0 }
}

pub spec fn answer_for(tree: Tree, records: Records, x: Who, y: Who) -> Answer {
  answer(tree, record_of(records, x), record_of(records, y))
}

spec fn tied(tree: Tree, x: [Value], y: [Value]) -> Bool {
  answer(tree, x, y) == :returns(0) and answer(tree, y, x) == :returns(0)
}

// What each flaw's name means.
spec fn shows(style: Style, tree: Tree, flaw: Flaw, records: Records) -> Bool {
  a = records.a
  b = records.b
  c = records.c
  a_before_b = precedes(style, tree, a, b)
  in_a_row = a_before_b and precedes(style, tree, b, c)
  match flaw {
    :panics => answer(tree, a, b) is :panics
    :not_equal_to_itself => precedes(style, tree, a, a) or follows(style, tree, a, a)
    :circular => (a_before_b and precedes(style, tree, b, a))
      or (follows(style, tree, a, b) and follows(style, tree, b, a))
      or (in_a_row and precedes(style, tree, c, a))
    :inconsistent_ties => (in_a_row and tied(tree, a, c))
      or (tied(tree, a, b) and tied(tree, b, c) and precedes(style, tree, a, c))
      or (style is :compare
        and answer(tree, a, b) == :returns(0)
        and (precedes(style, tree, b, a) or follows(style, tree, b, a)))
  }
}

pub spec fn is_genuine(style: Style, tree: Tree, domains: [Domain], found: Counterexample) -> Bool {
  are_records(found.records, domains)
    and gives_all(tree, found.calls, found.records)
    and shows(style, tree, found.flaw, found.records)
}

spec fn is_flawless(style: Style, tree: Tree, x: Record, y: Record, z: Record) -> Bool {
  records = Records { a: x, b: y, c: z }
  not shows(style, tree, :panics, records)
    and not shows(style, tree, :not_equal_to_itself, records)
    and not shows(style, tree, :circular, records)
    and not shows(style, tree, :inconsistent_ties, records)
}

// The four flaws are the only ways to break the laws, once the records are taken in every order.
proof fn flawless_is_order(style: Style, tree: Tree, domains: [Domain]) {
  require every flaw: Flaw {
    every records: Records {
      if are_records(records, domains) { not shows(style, tree, flaw, records) }
    }
  }

  claim is_order(style, tree, domains)

  prove every records: Records {
    if are_records(records, domains) { obeys_laws(style, tree, records.a, records.b, records.c) }
  } by {
    // The five other orders.
    search.picks_are_records(records, domains, :a, :c, :b)
    search.picks_are_records(records, domains, :b, :a, :c)
    search.picks_are_records(records, domains, :b, :c, :a)
    search.picks_are_records(records, domains, :c, :a, :b)
    search.picks_are_records(records, domains, :c, :b, :a)
    prove is_flawless(style, tree, records.a, records.c, records.b)
    prove is_flawless(style, tree, records.b, records.a, records.c)
    prove is_flawless(style, tree, records.b, records.c, records.a)
    prove is_flawless(style, tree, records.c, records.a, records.b)

    // The prover finds the last one by itself, but a reader would miss it.
    prove is_flawless(style, tree, records.c, records.b, records.a)
  }
}

spec fn obeys_at(style: Style, tree: Tree, records: Records) -> Bool {
  obeys_laws(style, tree, records.a, records.b, records.c)
}

proof fn flawed_is_no_order(
  style: Style,
  tree: Tree,
  domains: [Domain],
  flaw: Flaw,
  records: Records,
) {
  require are_records(records, domains), shows(style, tree, flaw, records)
  claim not is_order(style, tree, domains)

  if is_order(style, tree, domains) {
    Records { a, b, c } = records
    prove obeys_at(style, tree, Records { a, b: a, c: a })
    prove obeys_at(style, tree, Records { a, b, c: a })
    prove obeys_at(style, tree, Records { a: b, b: a, c })
    prove obeys_at(style, tree, Records { a, b: c, c: a })
  }
}

pub proof fn order_can_be_sorted(style: Style, tree: Tree, domains: [Domain], records: Records) {
  require is_order(style, tree, domains), are_records(records, domains)
  claim can_be_sorted(style, (x, y) => answer_for(tree, records, x, y))

  prove every x: Who, y: Who {
    agrees_with_line(style, x, y, (left, right) => answer_for(tree, records, left, right))
  } by {
    (a, b) = (record_of(records, x), record_of(records, y))
    third_agrees(style, tree, domains, Records { a, b, c: records.a })
    third_agrees(style, tree, domains, Records { a, b, c: records.b })
    third_agrees(style, tree, domains, Records { a, b, c: records.c })
  }
}

// Whatever precedes one record also precedes any that isn't before it.
proof fn third_agrees(style: Style, tree: Tree, domains: [Domain], records: Records) {
  require is_order(style, tree, domains), are_records(records, domains)

  spec (a, b, c) = (records.a, records.b, records.c)
  claim answer(tree, a, b) is not :panics and not precedes(style, tree, c, c)
  claim style is :less or precedes(style, tree, b, a) == follows(style, tree, a, b)
  claim if precedes(style, tree, c, a) {
    precedes(style, tree, c, b) or precedes(style, tree, b, a)
  }

  claim if precedes(style, tree, c, b) {
    precedes(style, tree, c, a) or precedes(style, tree, a, b)
  }

  claim not (precedes(style, tree, a, b) and precedes(style, tree, b, a))

  prove obeys_at(style, tree, Records { a, b, c: a })
  prove obeys_at(style, tree, Records { a, b: c, c: b })
  prove obeys_at(style, tree, Records { a: b, b: a, c })
  prove obeys_at(style, tree, Records { a: b, b: c, c: a })
  prove obeys_at(style, tree, Records { a: c, b: a, c: b })
  prove obeys_at(style, tree, Records { a: c, b, c: a })
}
