// Finds real texts for a counterexample that has a lower-cased field.
//
// The search for a flaw knows little of strings.ToLower, so a pass doesn't depend on Go's tables.
// But no records may have the values that it finds. So a counterexample comes from a second search,
// among texts whose lower case is certain.
import unicode
import ./ladders { Ladder, are_domains_of }
import ./samples { Sample }
import ./search { Domain, Link, Records, Who, are_records, record_of }
import ./trees { Value, value_of }

// Each of these has three spellings, and those can be in any order. They follow "a", "b" and "c",
// so that they're used only if they're needed.
const words = ["xa", "xb", "xc"]

// A rank has to fit in a byte, and a column may have 64 samples and 64 constants already.
const max_added = 100

// Gives each stored sample its lower case, and each lower-cased one a few spellings.
pub fn add_to(ladders: [Ladder]) -> List<Ladder> {
  claim result.size == ladders.size
  claim every id in 0..ladders.size { identical(result[id].column, ladders[id].column) }

  var all = copy ladders
  for id, ladder in ladders {
    source = ladders.find_where(each => ladder.column.is_lowering_of(each.column)) else continue
    spare = words.map(word => Sample.text(copy word.bytes))
    all[id] = ladder.with_samples(distinct(ladders[source].samples.filter_map(lower_case) + spare))
    capitalized = (spare + all[id].samples).flat_map(with_capitals)
    all[source] =
      ladders[source].with_samples(distinct(all[id].samples + capitalized).first_items(max_added))
  }

  all
}

fn distinct(samples: [Sample]) -> List<Sample> {
  var kept = List<Sample>()
  for sample in samples { kept.push_unique(sample) }
  kept
}

fn with_capitals(sample: Sample) -> List<Sample> {
  :text(bytes) = sample else panic("only a text is lower-cased")
  first = bytes.first_items(1)
  [:text(concat([first.upper_ascii(), bytes[first.size..]])), :text(bytes.upper_ascii())]
}

// What strings.ToLower gives. It's none if a byte outside ASCII might change, as that can depend on
// Go's version.
fn lower_case(sample: Sample) -> Sample? {
  claim if result is some(lowered) { is_lower_case_of(lowered, sample) }

  :text(bytes) = sample else return none
  lowered = bytes.lower_ascii()
  text = try lowered.utf8()
  if unicode.lower_simple(text) == text { :text(lowered) } else { none }
}

// Narrows each link to the texts that strings.ToLower really pairs.
pub fn real_only(domains: [Domain], ladders: [Ladder]) -> List<Domain> {
  proved require are_domains_of(domains, ladders)

  claim every records: Records {
    if are_records(records, result) {
      are_records(records, domains) and are_spelled(records, ladders)
    }
  }

  List.filled_by(domains.size, id => narrow(domains[id], ladders[id], ladders))
}

fn narrow(domain: Domain, ladder: Ladder, all: [Ladder]) -> Domain {
  claim every value in result.values { domain.values.has(value) }
  claim if domain.link is some(link) {
    result.link is some(real) and real.source == link.source and every x: Value, y: Value {
      if real.pairs.has((x, y)) {
        link.pairs.has((x, y)) and is_spelling(all[link.source], x, ladder, y)
      }
    }
  }

  link = domain.link else return domain
  source = all[link.source]
  real = source.samples
    .filter_map(stored => real_pair(source, stored, ladder))
    .filter(pair => link.pairs.has(pair))
  Domain {
    values: domain.values.filter(value => real.any(pair => pair.1 == value)),
    link: Link { ..link, pairs: Set.of(real) },
  }
}

fn real_pair(source: Ladder, stored: Sample, ladder: Ladder) -> (Value, Value)? {
  claim if result is some((x, y)) and source.samples.has(stored) {
    is_spelling(source, x, ladder, y)
  }

  lowered = try lower_case(stored)
  if not ladder.samples.has(lowered) { return none }
  (source.value(stored), ladder.value(lowered))
}

// Whether each lower-cased value is what's stored in its record, with a to z in place of A to Z.
pub spec fn are_spelled(records: Records, ladders: [Ladder]) -> Bool {
  every who: Who { is_spelled(record_of(records, who), ladders) }
}

spec fn is_spelled(record: [Value], ladders: [Ladder]) -> Bool {
  every id in 0..ladders.size {
    ladder = ladders[id]
    (every each in ladders { not ladder.column.is_lowering_of(each.column) })
      or any source in 0..ladders.size {
        ladder.column.is_lowering_of(ladders[source].column)
          and is_spelling(ladders[source], value_of(record, source), ladder, value_of(record, id))
      }
  }
}

spec fn is_spelling(source: Ladder, x: Value, ladder: Ladder, y: Value) -> Bool {
  any stored: Sample, lowered: Sample {
    source.ranks(stored, x) and ladder.ranks(lowered, y) and is_lower_case_of(lowered, stored)
  }
}

spec fn is_lower_case_of(lowered: Sample, stored: Sample) -> Bool {
  (:text(small), :text(bytes)) = (lowered, stored) else return false
  small.size == bytes.size and every at in 0..bytes.size {
    small[at] == if bytes[at] is 'A'..='Z' { bytes[at] + 32 } else { bytes[at] }
  }
}
