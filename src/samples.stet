// Chooses the few values of a field that stand for all the others.
//
// A function can only tell values apart by comparing them with each other and with its constants.
// So it's enough to try each constant, and three values from each gap that the constants leave, or
// the whole gap if it has fewer.
part proofs/samples

// The values of a Go type. A bool is an integer from 0 to 1, and a time is a count of seconds.
// `lower_texts` have no A to Z, so they include all that strings.ToLower gives, in any Go.
pub type Scale = integers(low: i128, high: i128) | float32 | float64 | texts | lower_texts

pub type Sample = integer(i128) | float(Number) | text(List<u8>)
pub type Number = F64 where not it.is_nan()

const record_count = 3

// Returns the values to try, with the most readable ones first. The constants have to be of the
// scale's sort, but may be outside it, as 300 is in `int(a.Byte) < 300`.
pub fn choose(scale: Scale, constants: [Sample]) -> List<Sample> {
  claim covers(result, scale, constants)

  thin_out(candidates_for(scale, constants), scale, constants)
}

// Whether the samples are all values of the scale, and stand for each of its others.
pub spec fn covers(samples: [Sample], scale: Scale, constants: [Sample]) -> Bool {
  (every sample in samples { scale.has(sample) }) and every value: Sample {
    if scale.has(value) { stand_for(samples, value, constants) }
  }
}

// Whether the samples have the value itself, or three different ones from its gap.
pub spec fn stand_for(samples: [Sample], value: Sample, constants: [Sample]) -> Bool {
  samples.has(value) or fill_gap(samples, value, constants)
}

pub spec fn fill_gap(samples: [Sample], value: Sample, constants: [Sample]) -> Bool {
  any low in samples {
    any middle in samples {
      any high in samples {
        below(low, middle)
          and below(middle, high)
          and share_gap(low, value, constants)
          and share_gap(high, value, constants)
      }
    }
  }
}

pub spec fn share_gap(one: Sample, other: Sample, constants: [Sample]) -> Bool {
  every constant in constants {
    (below(constant, one) and below(constant, other))
      or (below(one, constant) and below(other, constant))
  }
}

// Go's <. It also orders the sorts themselves, which the code never compares.
pub spec fn below(one: Sample, other: Sample) -> Bool {
  opaque
  match (one, other) {
    (:integer(x), :integer(y)) => x < y
    (:float(x), :float(y)) => x < y
    (:text(x), :text(y)) => x < y
    else => one is :integer(_) or other is :text(_)
  }
}

pub spec fn count_below(sample: Sample, others: [Sample]) -> Int {
  others.count(other => below(other, sample))
}

fn candidates_for(scale: Scale, constants: [Sample]) -> List<Sample> {
  claim every value: Sample {
    if scale.has(value) { is_offered(result, scale, value, constants) }
  }

  // The readable values may miss a narrow gap, but those at its start can't.
  var candidates = scale.readable_values() + constants
  for constant in constants { candidates.extend(constant.readable_neighbors()) }
  candidates.extend(scale.run_above(none))
  for at, constant in constants {
    invariant every done in 0..at { has_run_above(candidates, scale, constants[done]) }

    candidates.extend(scale.run_above(constant))
  }

  prove every value: Sample {
    if scale.has(value) { is_offered(candidates, scale, value, constants) }
  } by {
    runs_offer(candidates, scale, value, constants)
  }

  candidates
}

// Keeps the constants that the scale has, and the first three values from each gap.
fn thin_out(candidates: [Sample], scale: Scale, constants: [Sample]) -> List<Sample> {
  claim every sample in result { scale.has(sample) }
  claim every value: Sample {
    if scale.has(value) and is_offered(candidates, scale, value, constants) {
      stand_for(result, value, constants)
    }
  }

  var chosen = List<Sample>(), gap_sizes = List.filled(constants.size + 1, 0)
  for at, candidate in candidates {
    invariant every gap in 0..gap_sizes.size {
      gap_sizes[gap] == chosen.count(sample => is_in_gap(sample, gap, constants))
    }

    invariant every done in 0..at {
      if scale.has(candidates[done]) { is_kept_or_spare(chosen, candidates[done], constants) }
    }

    if not scale.has(candidate) or chosen.has(candidate) { continue }
    if not constants.has(candidate) {
      edit gap_size = gap_sizes[candidate.rank_in(constants)]
      if gap_size == record_count { continue }
      gap_size += 1
    }

    chosen.push(candidate)
  }

  prove every candidate in candidates {
    if scale.has(candidate) { stand_for(chosen, candidate, constants) }
  } by {
    spare_is_stood_for(chosen, candidate, constants)
  }

  prove every value: Sample {
    if scale.has(value) and is_offered(candidates, scale, value, constants) {
      stand_for(chosen, value, constants)
    }
  } by {
    offered_is_stood_for(chosen, candidates, scale, value, constants)
  }

  chosen
}

// Counts the others that are below this one.
pub fn Sample.rank_in(self, others: [Sample]) -> Size {
  claim result == count_below(self, others)

  others.count(other => other.is_below(self))
}

pub fn Sample.is_below(self, other: Sample) -> Bool {
  claim result == below(self, other)

  match (self, other) {
    (:integer(x), :integer(y)) => x < y
    (:float(x), :float(y)) => x < y
    (:text(x), :text(y)) => x < y
    else => panic("only samples of one sort are compared")
  }
}

pub fn Scale.has(self, sample: Sample) -> Bool {
  match (self, sample) {
    (:integers(low, high), :integer(n)) => low <= n <= high
    (:float32, :float(x)) => F64(F32(x)) == x
    (:float64, :float(_)) | (:texts, :text(_)) => true
    (:lower_texts, :text(bytes)) => not bytes.any(byte => byte is 'A'..='Z')
    else => false
  }
}

// Whether converting from `other` to this scale leaves every value as it is.
pub fn Scale.includes(self, other: Scale) -> Bool {
  claim every value: Sample {
    if result and other.has(value) { @has(value) }
  }

  match (self, other) {
    (:integers(low, high), :integers(inner_low, inner_high)) =>
      low <= inner_low and inner_high <= high
    (:float64, :float32) | (:texts, :lower_texts) => true
    else => self == other
  }
}

fn Scale.readable_values(self) -> List<Sample> {
  match self {
    :integers(_, _) => [:integer(1), :integer(2), :integer(3), :integer(0)]
    :float32 | :float64 => [:float(1.0), :float(2.0), :float(3.0), :float(0.0)]
    :texts => ["a", "b", "c", "A", "B", "C"].map(word => Sample.text(copy word.bytes))
    :lower_texts => ["a", "b", "c", "1", "2", "3"].map(word => Sample.text(copy word.bytes))
  }
}

fn Sample.readable_neighbors(self) -> List<Sample> {
  match self {
    :integer(n) => [1, 2, 3, -1, -2, -3].map(step => Sample.integer(n + step))
    :float(x) =>
      [1.0, 2.0, 3.0, -1.0, -2.0, -3.0, 0.5, 0.25, 0.125].map(step => Sample.float(x + step))
    :text(bytes) => ["1", "2", "3"].map(suffix => Sample.text(concat([bytes, suffix])))
  }
}

fn Scale.least(self) -> Sample? {
  claim is_next(self, none, result)

  match self {
    :integers(low, high) => if low <= high { :integer(low) } else { none }
    :float32 | :float64 => :float(-F64.infinity())
    :texts | :lower_texts => :text([])
  }
}

// The least of the scale's values that is above `sample`.
fn Scale.next_above(self, sample: Sample) -> Sample? {
  claim is_next(self, sample, result)

  match (self, sample) {
    (:integers(low, high), :integer(n)) => if max(n + 1, low) <= high {
      :integer(max(n + 1, low))
    } else {
      none
    }
    (:float32 | :float64, :float(x)) if x == F64.infinity() => none
    (:float32, :float(x)) => :float(next_float32(x))
    (:float64, :float(x)) => :float(x.nextafter(F64.infinity()))
    (:texts, :text(bytes)) => {
      next = Sample.text(bytes + [0])
      prove every value: Sample { not (below(sample, value) and below(value, next)) } by {
        if value is :text(other) { no_text_is_between(bytes, other) }
      }

      next
    }
    (:lower_texts, :text(bytes)) => :text(next_lower_text(bytes))
    else => panic("a constant is of its field's sort")
  }
}

// '[' is the byte after 'Z'.
fn next_lower_text(bytes: [u8]) -> List<u8> {
  claim bytes < result and has_no_capital(result)
  claim every other: List<u8> {
    not (has_no_capital(other) and bytes < other and other < result)
  }

  prove every other: List<u8> { not (bytes < other and other < bytes + [0]) } by {
    no_text_is_between(bytes, other)
  }

  capital = bytes.find_where(byte => byte is 'A'..='Z') else return bytes + [0]
  prove every other: List<u8> {
    not (has_no_capital(other) and bytes < other and other < bytes[..capital] + ['['])
  }

  bytes[..capital] + ['[']
}

fn next_float32(x: Number) -> Number {
  require x < F64.infinity()
  claim x < result and F64(F32(result)) == result
  claim every y: Number {
    if x < y and F64(F32(y)) == y { result <= y }
  }

  nearest = F32(x)
  next = if F64(nearest) > x { nearest } else { nearest.nextafter(F32.infinity()) }
  proof widening_is_exact(next, next)
  prove if F64(next) <= x { F32(F64(next)) <= nearest }

  F64(next)
}

// The least values above `bound`, one for each record, as far as the scale goes.
fn Scale.run_above(self, bound: Sample?) -> List<Sample> {
  claim has_run_above(result, self, bound)

  low = (if bound is some(sample) { @next_above(sample) } else { @least() }) else return []
  middle = @next_above(low) else return [low]
  high = @next_above(middle) else return [low, middle]
  [low, middle, high]
}
