// Why the chosen samples stand for every value.
part of samples

pub proof fn below_is_strict(x: Sample, y: Sample) {
  about below(x, y)
  claim not (below(x, y) and below(y, x))
  claim (x == y) == (not below(x, y) and not below(y, x))
}

pub proof fn below_is_transitive(x: Sample, y: Sample, z: Sample) {
  about below(x, y), below(y, z)
  claim if below(x, y) and below(y, z) { below(x, z) }
  claim if below(x, z) { below(x, y) or below(y, z) }
}

proof fn widening_is_exact(x: F32, y: F32) {
  require not x.is_nan(), not y.is_nan()
  claim (x < y) == (F64(x) < F64(y))
  claim F32(F64(x)) == x and F64(F32(F64(x))) == F64(x)

  // The prover follows a conversion only within a range.
  cases -F32.max_value() <= x <= F32.max_value(), -F32.max_value() <= y <= F32.max_value()
}

// Equal samples needn't be identical, as 0 and -0 aren't.
proof fn equals_are_alike(x: Sample, y: Sample, scale: Scale) {
  require x == y
  claim scale.has(x) == scale.has(y)
  claim every other: Sample {
    below(x, other) == below(y, other) and below(other, x) == below(other, y)
  }
}

proof fn no_text_is_between(text: [u8], other: [u8]) {
  claim not (text < other and other < text + [0])
}

spec fn has_no_capital(text: [u8]) -> Bool {
  every byte in text { byte is not 'A'..='Z' }
}

// With no bound, that's every value of the scale.
spec fn is_above(scale: Scale, bound: Sample?, value: Sample) -> Bool {
  scale.has(value) and if bound is some(sample) { below(sample, value) } else { true }
}

spec fn is_next(scale: Scale, bound: Sample?, next: Sample?) -> Bool {
  (if next is some(sample) { is_above(scale, bound, sample) } else { true })
    and every value: Sample {
      if is_above(scale, bound, value) { next is some(sample) and not below(value, sample) }
    }
}

// Whether each value above the bound is a candidate, or else has three between it and the bound.
spec fn has_run_above(candidates: [Sample], scale: Scale, bound: Sample?) -> Bool {
  every value: Sample {
    if is_above(scale, bound, value) {
      candidates.has(value) or has_three_between(candidates, scale, bound, value)
    }
  }
}

spec fn has_three_between(
  candidates: [Sample],
  scale: Scale,
  bound: Sample?,
  value: Sample,
) -> Bool {
  any low in candidates {
    any middle in candidates {
      any high in candidates { are_between(scale, bound, low, middle, high, value) }
    }
  }
}

spec fn are_between(
  scale: Scale,
  bound: Sample?,
  low: Sample,
  middle: Sample,
  high: Sample,
  value: Sample,
) -> Bool {
  is_above(scale, bound, low)
    and scale.has(middle)
    and scale.has(high)
    and below(low, middle)
    and below(middle, high)
    and below(high, value)
}

spec fn is_offered(candidates: [Sample], scale: Scale, value: Sample, constants: [Sample]) -> Bool {
  candidates.has(value)
    or (not constants.has(value)
      and has_three_between(candidates, scale, gap_start(value, constants), value))
}

// The greatest constant below the value.
spec fn gap_start(value: Sample, constants: [Sample]) -> Sample? {
  claim if result is some(start) {
    below(start, value) and any constant in constants { identical(constant, start) }
  }

  claim every constant in constants {
    if below(constant, value) { result is some(start) and not below(start, constant) }
  }

  first = constants.first() else return none
  rest = gap_start(value, constants[1..])
  if not below(first, value) or (rest is some(start) and below(first, start)) {
    rest
  } else {
    first
  }
}

proof fn runs_offer(candidates: [Sample], scale: Scale, value: Sample, constants: [Sample]) {
  require scale.has(value), has_run_above(candidates, scale, none)
  require every constant in constants {
    candidates.has(constant) and has_run_above(candidates, scale, constant)
  }

  claim is_offered(candidates, scale, value, constants)
}

spec fn are_distinct(samples: [Sample]) -> Bool {
  every j in 0..samples.size {
    every i in 0..j { samples[i] != samples[j] }
  }
}

spec fn is_in_gap(sample: Sample, gap: Int, constants: [Sample]) -> Bool {
  not constants.has(sample) and count_below(sample, constants) == gap
}

spec fn is_kept_or_spare(chosen: [Sample], value: Sample, constants: [Sample]) -> Bool {
  gap = count_below(value, constants)
  chosen.has(value)
    or (not constants.has(value) and chosen.count(sample => is_in_gap(sample, gap, constants)) >= 3)
}

proof fn counts_tell_gaps(x: Sample, y: Sample, constants: [Sample]) {
  require not constants.has(y), is_in_gap(x, count_below(y, constants), constants)
  claim share_gap(x, y, constants)
}

proof fn spare_is_stood_for(chosen: [Sample], value: Sample, constants: [Sample]) {
  require are_distinct(chosen), is_kept_or_spare(chosen, value, constants)
  claim stand_for(chosen, value, constants)

  if not chosen.has(value) {
    gap = count_below(value, constants)
    three = chosen.filter(sample => is_in_gap(sample, gap, constants))
    prove three.size >= 3 and are_distinct(three)
    counts_tell_gaps(three[0], value, constants)
    counts_tell_gaps(three[1], value, constants)
    counts_tell_gaps(three[2], value, constants)
    below_is_strict(three[0], three[1])
    below_is_strict(three[0], three[2])
    below_is_strict(three[1], three[2])
  }
}

proof fn offered_is_stood_for(
  chosen: [Sample],
  candidates: [Sample],
  scale: Scale,
  value: Sample,
  constants: [Sample],
) {
  require every candidate in candidates {
    if scale.has(candidate) { stand_for(chosen, candidate, constants) }
  }

  require scale.has(value), is_offered(candidates, scale, value, constants)
  claim stand_for(chosen, value, constants)

  prove every candidate in candidates {
    if candidate == value { stand_for(chosen, value, constants) }
  } by {
    equals_are_alike(candidate, value, scale)
  }

  start = gap_start(value, constants)
  prove every candidate in candidates {
    if is_above(scale, start, candidate) and below(candidate, value) and not constants.has(value) {
      share_gap(candidate, value, constants)
        and (chosen.has(candidate) or fill_gap(chosen, value, constants))
    }
  }

  prove every low in candidates {
    every middle in candidates {
      every high in candidates {
        if are_between(scale, start, low, middle, high, value) and not constants.has(value) {
          fill_gap(chosen, value, constants)
        }
      }
    }
  } by {
    three_fill_gap(chosen, low, middle, high, value, constants)
  }
}

proof fn three_fill_gap(
  samples: [Sample],
  low: Sample,
  middle: Sample,
  high: Sample,
  value: Sample,
  constants: [Sample],
) {
  require samples.has(low), samples.has(middle), samples.has(high)
  require below(low, middle), below(middle, high)
  require share_gap(low, value, constants), share_gap(high, value, constants)
  claim fill_gap(samples, value, constants)
}
