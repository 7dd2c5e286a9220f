fn integers(numbers: [Int]) -> List<Sample> { numbers.map(n => Sample.integer(n)) }
fn texts(words: [Str]) -> List<Sample> { words.map(word => Sample.text(copy word.bytes)) }

fn count_between(samples: [Sample], low: Sample, high: Sample) -> Int {
  samples.count(sample => low.is_below(sample) and sample.is_below(high))
}

// Each way that three of the values can be ordered, among themselves and against the constants.
fn orderings(values: [Int], constants: [Int]) -> Set<List<Int>> {
  var found = Set<List<Int>>()
  for a in values {
    for b in values {
      for c in values {
        var signs: List<Int> = [(a - b).sign(), (b - c).sign(), (a - c).sign()]
        for k in constants {
          signs.extend([(a - k).sign(), (b - k).sign(), (c - k).sign()])
        }

        found.add(signs)
      }
    }
  }

  found
}

type Small = Int where -8 <= it <= 8
type Constants = List<Small> where it.size <= 3

test "the samples can be ordered in every way that the whole range can" (
  one_end: Small,
  other_end: Small,
  constants: Constants,
) {
  (low, high) = (min(one_end, other_end), max(one_end, other_end))
  chosen = choose(:integers(low, high), integers(constants)).map(sample => {
    :integer(n) = sample else panic("an integer was asked for")
    Int(n)
  })

  expect chosen.all(n => low <= n <= high)
  whole_range = List.filled_by(high - low + 1, offset => low + offset)
  expect orderings(chosen, constants) == orderings(whole_range, constants)
}

test "with no constants, three plain values are enough" {
  expect choose(:integers(-128, 127), []) == integers([1, 2, 3])
  expect choose(:integers(0, 1), []) == integers([1, 0])
  expect choose(:texts, []) == texts(["a", "b", "c"])
  expect choose(:float32, []) == [:float(1.0), :float(2.0), :float(3.0)]
}

test "nothing is above the largest uint64" {
  largest = i128(u64.max_value())
  expect choose(:integers(0, largest), [:integer(largest)])
    == integers([1, 2, 3]) + [:integer(largest)]
}

test "no text is below the empty one, and few are between texts that differ by zero bytes" {
  expect choose(:texts, texts([""])) == texts(["a", "b", "c", ""])

  for zeros in 1..=5 {
    (low, high) = (Sample.text(['x']), Sample.text(concat(["x", List.filled(zeros, u8(0))])))
    expect count_between(choose(:texts, [low, high]), low, high) == min(zeros - 1, 3)
  }

  expect choose(:texts, texts(["!"])).count(sample => sample.is_below(:text(['!']))) == 3
}

test "floats that are close together have only the values that fit between them" {
  start = each(F32(0.0), 1.0, -1.0, 1e30, -F32.infinity())
  var narrow = start, wide = F64(start)
  for steps in 1..=5 {
    narrow = narrow.nextafter(F32.infinity())
    wide = wide.nextafter(F64.infinity())
    for (scale, end) in [(Scale.float32, F64(narrow)), (Scale.float64, wide)] {
      (low, high) = (Sample.float(F64(start)), Sample.float(end))
      expect count_between(choose(scale, [low, high]), low, high) == min(steps - 1, 3)
    }
  }
}

test "only infinity is above the largest float" {
  largest = Sample.float(F64.max_value())
  expect choose(:float64, [largest]).filter(sample => largest.is_below(sample))
    == [:float(F64.infinity())]
  expect choose(:float32, [largest]).filter(sample => largest.is_below(sample))
    == [:float(F64.infinity())]
}

test "a float32 never equals a constant that needs 64 bits" {
  tenth = Sample.float(0.1)
  chosen = choose(:float32, [tenth])
  expect chosen.size == 6 and not chosen.has(tenth) and tenth.rank_in(chosen) == 3
}

test "lower-cased samples have no capitals, and still fill each gap" {
  expect choose(:lower_texts, []) == texts(["a", "b", "c"])
  expect choose(:lower_texts, texts(["Open"])) == texts(["a", "b", "c", "1", "2", "3"])

  for (from, to, count) in [("xA", "xZ", 0), ("xA", "x[", 0), ("xA", "x[!", 3), ("x@", "xA", 3)] {
    ends = texts([from, to])
    expect count_between(choose(:lower_texts, ends), ends[0], ends[1]) == count
  }
}
