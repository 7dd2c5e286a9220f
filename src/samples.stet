// Chooses the few values of a field that stand for all the others.
//
// A function can only tell values apart by comparing them with each other and with its constants.
// So it's enough to try each constant, and three values from each gap that the constants leave, or
// the whole gap if it has fewer.

// The values of a Go type. A bool is an integer from 0 to 1, and a time is a count of seconds.
pub type Scale = integers(low: i128, high: i128) | float32 | float64 | texts

// A float is never NaN.
pub type Sample = integer(i128) | float(F64) | text(List<u8>)

const record_count = 3

// Returns the values to try, with the most readable ones first. The constants have to be of the
// scale's sort, but may be outside it, as 300 is in `int(a.Byte) < 300`.
pub fn choose(scale: Scale, constants: [Sample]) -> List<Sample> {
  // The readable values may miss a narrow gap, but those at its start can't.
  var candidates = scale.readable_values() + constants
  for constant in constants { candidates.extend(constant.readable_neighbors()) }
  candidates.extend(scale.run_from(scale.least()))
  for constant in constants {
    candidates.extend(scale.run_from(scale.next_above(constant)))
  }

  var chosen = List<Sample>(), gap_sizes = List.filled(constants.size + 1, 0)
  for candidate in candidates {
    if not scale.has(candidate) or chosen.has(candidate) { continue }
    if not constants.has(candidate) {
      edit gap_size = gap_sizes[candidate.rank_in(constants)]
      if gap_size == record_count { continue }
      gap_size += 1
    }

    chosen.push(candidate)
  }

  chosen
}

// Counts the others that are below this one.
pub fn Sample.rank_in(self, others: [Sample]) -> Size {
  others.count(other => other.is_below(self))
}

pub fn Sample.is_below(self, other: Sample) -> Bool {
  match (self, other) {
    (:integer(x), :integer(y)) => x < y
    (:float(x), :float(y)) => x < y
    (:text(x), :text(y)) => x < y
    else => panic("only samples of one sort are compared")
  }
}

pub fn Scale.has(self, sample: Sample) -> Bool {
  match (self, sample) {
    (:integers(low, high), :integer(n)) => low <= n <= high
    (:float32, :float(x)) => F64(F32(x)) == x
    (:float64, :float(_)) | (:texts, :text(_)) => true
    else => false
  }
}

// Whether converting from `other` to this scale leaves every value as it is.
pub fn Scale.includes(self, other: Scale) -> Bool {
  match (self, other) {
    (:integers(low, high), :integers(inner_low, inner_high)) =>
      low <= inner_low and inner_high <= high
    (:float64, :float32) => true
    else => self == other
  }
}

fn Scale.readable_values(self) -> List<Sample> {
  match self {
    :integers(_, _) => [:integer(1), :integer(2), :integer(3), :integer(0)]
    :float32 | :float64 => [:float(1.0), :float(2.0), :float(3.0), :float(0.0)]
    :texts => ["a", "b", "c", "A", "B", "C"].map(word => Sample.text(copy word.bytes))
  }
}

fn Sample.readable_neighbors(self) -> List<Sample> {
  match self {
    :integer(n) => [1, 2, 3, -1, -2, -3].map(step => Sample.integer(n + step))
    :float(x) =>
      [1.0, 2.0, 3.0, -1.0, -2.0, -3.0, 0.5, 0.25, 0.125].map(step => Sample.float(x + step))
    :text(bytes) => ["1", "2", "3"].map(suffix => Sample.text(concat([bytes, suffix])))
  }
}

fn Scale.least(self) -> Sample {
  match self {
    :integers(low, _) => :integer(low)
    :float32 | :float64 => :float(-F64.infinity())
    :texts => :text([])
  }
}

// The least of the scale's values that is above `sample`.
fn Scale.next_above(self, sample: Sample) -> Sample? {
  match (self, sample) {
    (:integers(low, high), :integer(n)) => if n < high { :integer(max(n + 1, low)) } else { none }
    (_, :float(x)) if x == F64.infinity() => none
    (:float32, :float(x)) => {
      nearest = F32(x)
      :float(F64(if F64(nearest) > x { nearest } else { nearest.nextafter(F32.infinity()) }))
    }
    (:float64, :float(x)) => :float(x.nextafter(F64.infinity()))
    (:texts, :text(bytes)) => :text(bytes + [0])
    else => panic("a constant is of its field's sort")
  }
}

// One value for each record, in a row from `first`, as far as the scale goes.
fn Scale.run_from(self, take first: Sample?) -> List<Sample> {
  var run = List<Sample>(), next = first
  while run.size < record_count {
    sample = next else break
    next = @next_above(sample)
    run.push(sample)
  }

  run
}
