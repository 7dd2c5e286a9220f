// The words for saying that each step of the reduction does what meaning.stet does.
part of reduce

// A trial, with the calls that have been explored by the end of the reduction.
spec data World { trial: Trial, explored: List<Explored> }

spec fn Runner.leads_to(self, world: World) -> Bool {
  @machine.leads_to(world.trial)
    and world.has_functions(@functions)
    and world.starts_with(@explored)
}

spec fn Runner.follows(self, earlier: Runner) -> Bool {
  @machine.follows(earlier.machine)
    and identical(@functions, earlier.functions)
    and every world: World {
      if world.starts_with(@explored) { world.starts_with(earlier.explored) }
    }
}

spec fn World.has_functions(self, functions: [Frozen<Function>]) -> Bool {
  opaque
  declared = @trial.scene.program.functions
  functions.size == declared.size
    and every at in 0..declared.size { identical(functions[at].value, declared[at]) }
}

spec fn World.starts_with(self, calls: [Explored]) -> Bool {
  opaque
  calls.size <= @explored.size and every at in 0..calls.size { identical(calls[at], @explored[at]) }
}

spec fn World.are_right(self, calls: [Explored]) -> Bool {
  opaque
  every call in calls { @is_right(call) }
}

spec fn World.is_right(self, call: Explored) -> Bool {
  function = @trial.scene.program.functions.get(call.function) else return false
  (call.may_panic or call.outcomes.given(@trial) is not none) and every depth: Int {
    agree(@call(function, call.arguments, depth), @outcome(call.outcomes))
  }
}

// This is none if the call panics.
spec fn Outcomes.given(self, trial: Trial) -> Value? {
  match self {
    :gives(value) => value
    :panics => none
    :depends(test, yes, no) => if trial.pair().passes(test) {
      yes.given(trial)
    } else {
      no.given(trial)
    }
  }
}

spec fn World.outcome(self, outcomes: Outcomes) -> Ending {
  if outcomes.given(@trial) is some(value) {
    :gives(value.meaning(@trial))
  } else {
    :halts(:panics)
  }
}

spec fn World.forced(self, lazy: Lazy) -> GoValue {
  match lazy {
    :ready(value) => value.meaning(@trial)
    :pending(index) => {
      call = @explored.get(index) else return :unset
      value = call.outcomes.given(@trial) else return :unset
      value.meaning(@trial)
    }
  }
}

spec fn World.all_forced(self, items: [Lazy]) -> [GoValue] { items.map(item => @forced(item)) }
spec fn World.values(self, items: [Value]) -> [GoValue] { items.map(item => item.meaning(@trial)) }

spec fn World.flow(self, given: Value?, variables: [Lazy]) -> Flow {
  if given is some(value) {
    :returns(value.meaning(@trial))
  } else {
    :continues(@all_forced(variables))
  }
}

// How a step of meaning.stet ends.
spec type Ending =
  | gives(GoValue)
  | gives_all(List<GoValue>)
  | decides(Bool)
  | flows(Flow)
  | halts(Halt)

spec fn agree(actual: Ending, expected: Ending) -> Bool {
  actual is :halts(:too_deep) or identical(actual, expected)
}

spec fn World.call(self, function: Function, arguments: [Lazy], depth: Int) -> Ending {
  :gives(@trial.scene.call(function, @all_forced(arguments), depth) catch halt {
    return :halts(halt)
  })
}

spec fn World.execute(self, statements: [Statement], variables: [Lazy], depth: Int) -> Ending {
  :flows(@trial.scene.execute(statements, @all_forced(variables), depth) catch halt {
    return :halts(halt)
  })
}

spec fn World.evaluate(self, expr: Expr, variables: [Lazy], depth: Int) -> Ending {
  :gives(@trial.scene.evaluate(expr, @all_forced(variables), depth) catch halt {
    return :halts(halt)
  })
}

spec fn World.evaluate_all(self, exprs: [Expr], variables: [Lazy], depth: Int) -> Ending {
  :gives_all(@trial.scene.evaluate_all(exprs, @all_forced(variables), depth) catch halt {
    return :halts(halt)
  })
}

spec fn World.is_true(self, expr: Expr, variables: [Lazy], depth: Int) -> Ending {
  scene = @trial.scene
  :decides(scene.is_number(scene.evaluate(expr, @all_forced(variables), depth), 1) catch halt {
    return :halts(halt)
  })
}

spec fn World.first_nonzero(self, items: [Lazy]) -> Ending {
  :gives(@trial.scene.first_nonzero(@all_forced(items)) catch halt { return :halts(halt) })
}

spec fn World.assigns(
  self,
  before: [Lazy],
  targets: [Size],
  values: [Value],
  after: [Lazy],
) -> Bool {
  meaning.assign(@all_forced(before), targets, @values(values)) returns changed
    and identical(changed, @all_forced(after))
}

proof fn halts_are_final(exprs: [Expr], count: Int, variables: [Lazy]) {
  require 0 <= count <= exprs.size
  claim every world: World, depth: Int {
    early = world.evaluate_all(exprs[..count], variables, depth)
    if early is :halts(_) {
      identical(world.evaluate_all(exprs, variables, depth), early)
    }
  }

  if count < exprs.size { halts_are_final(exprs[..exprs.size - 1], count, variables) }
}

proof fn equal_values_are_identical(one: Value, other: Value) {
  claim if one == other { identical(one, other) }

  if (one, other) is (:address(x), :address(y)) { equal_values_are_identical(x, y) }
  if one == other and one is :tuple(xs) and other is :tuple(ys) {
    prove every at in 0..xs.size { identical(xs[at], ys[at]) } by {
      equal_values_are_identical(xs[at], ys[at])
    }
  }
}

proof fn equal_arguments_are_identical(one: [Lazy], other: [Lazy]) {
  require one == other
  claim identical(one, other)

  prove every at in 0..one.size { identical(one[at], other[at]) } by {
    if (one[at], other[at]) is (:ready(x), :ready(y)) { equal_values_are_identical(x, y) }
  }
}

proof fn equal_outcomes_are_identical(one: Outcomes, other: Outcomes) {
  claim if one == other { identical(one, other) }

  if (one, other) is (:gives(x), :gives(y)) { equal_values_are_identical(x, y) }
  if one is :depends(_, yes, no) and other is :depends(_, other_yes, other_no) {
    equal_outcomes_are_identical(yes, other_yes)
    equal_outcomes_are_identical(no, other_no)
  }
}

proof fn entry_gives_sign(world: World, entry: Function, answer: trees.Answer, depth: Size) {
  spec scene = world.trial.scene
  spec ending = world.call(entry, [], depth + 2)
  spec sign = Expr.operate(:compare, :call(0, scene.program.arguments), :constant(:integer(0)))

  require entry.variable_count == 0, identical(entry.body, [:give(sign)])
  require match answer {
    :returns(number) => agree(ending, :gives(:scalar(samples.Sample.integer(number))))
    :panics => agree(ending, :halts(:panics))
  }

  claim scene.gives(answer, depth)

  prove identical(ending, world.evaluate(sign, [], depth + 1))
}
