// Reduces a comparison to a decision tree, by running it on two records whose values aren't known.
//
// A run stops at the first test that it can't decide. That test becomes a branch of the tree, and
// the function is run again from the start, once with each outcome taken as a fact.
import ./combinations { Combination }
import ./layout { Layout, Unsupported, record_place }
import ./locations { Route }
import ./meaning { Casing, Contents, Flow, GoValue, Halt, Scene }
import ./operations { Machine, NilDereference, Run, Undecided, Value, boolean, integer }
import ./outsides { Outside }
import ./samples
import ./settings { SettingValues }
import ./syntax { Expr, Function, Program, Statement }
import ./trees { Test, Tree }
import ./trials { Trial, is_layout_for }

part proofs/reduce

// This bounds the tree's size and the time spent on it, at a few seconds.
const max_steps = 50_000_000

// A test's field is a column of the layout, and its constants are indexes into that column's.
// `slice` is set if the function takes two positions in it, and not two records.
pub data Reduced { layout: Layout, tree: Tree, slice: Outside? }

// A value, or an index into the explored calls.
type Lazy = ready(Value) | pending(Size)

// What a call gives, for each outcome of the tests that it makes.
type Outcomes = gives(Value) | panics | depends(Test, Outcomes, Outcomes)

data Explored { function: Size, arguments: List<Lazy>, outcomes: Outcomes, may_panic: Bool }

type Runner {
  functions: List<Frozen<Function>>,
  machine: Machine,
  steps: Int = 0,

  // Each function is explored once for each list of arguments.
  explored: List<Explored> = [],
}
  claim every world: World {
    if @leads_to(world) { world.are_right(@explored) }
  }
  claim every method { @follows(old self) }

// The pointers in `may_be_nil` may be so even if nothing tests them under this combination.
pub fn reduce(program: Program, combination: Combination, may_be_nil: [Route]) -> Reduced {
  claim if succeeds { is_layout_for(result.layout, program) }
  claim if succeeds {
    is_tree_of(result.tree, program, combination, result.layout, result.slice)
  }

  // Comparing with 0 leaves a bool as it is, and gives a number's sign.
  sign = Expr.operate(:compare, :call(0, program.arguments), :constant(:integer(0)))
  entry = Function { variable_count: 0, is_getter: false, body: [:give(sign)] }
  functions = program.functions.map(function => Frozen.of(function))

  var layout = Layout(program.types, program.record_type)
  loop {
    var runner = Runner { functions, machine: Machine(combination, layout) }
    outcomes = runner.explore(Run {}, entry, []) catch TooDeep(_) {
      fail Unsupported { reason: "its helpers are nested too deeply" }
    }

    spec finished = runner
    layout = runner.machine.layout
    overlooked = layout.places.find_where(
      place => place.is_assumed_set() and may_be_nil.has(place.location.route)
    )
    if overlooked is some(pointer) {
      layout.allow_nil(pointer)
    } else if not runner.machine.is_stale {
      layout.share_empty_text()
      (tree, slice) = (outcomes.to_tree(), runner.machine.slice)
      prove every settings: SettingValues, casing: Casing, left: Contents, right: Contents, depth: Size {
        trial = Trial { scene: Scene { program, settings, casing, slice, left, right }, layout }
        if trial.is_fair() and combination.allows(settings) {
          trial.scene.gives(trial.pair().answer(tree), depth)
        }
      } by {
        trial = Trial { scene: Scene { program, settings, casing, slice, left, right }, layout }
        world = World { trial, explored: finished.explored }
        entry_gives_sign(world, entry, trial.pair().answer(tree), depth)
      }

      return Reduced { layout, tree, slice }
    }
  }
}

// Whether the function does nothing unsupported, and gives the tree's answer, for any two records
// and any settings that the combination allows.
pub spec fn is_tree_of(
  tree: Tree,
  program: Program,
  combination: Combination,
  layout: Layout,
  slice: Outside?,
) -> Bool {
  every settings: SettingValues, casing: Casing, left: Contents, right: Contents, depth: Size {
    trial = Trial { scene: Scene { program, settings, casing, slice, left, right }, layout }
    if trial.is_fair() and combination.allows(settings) {
      trial.scene.gives(trial.pair().answer(tree), depth)
    }
  }
}

fn Outcomes.to_tree(self) -> Tree {
  claim every trial: Trial {
    match trial.pair().answer(result) {
      :returns(sign) => @given(trial) is some(:constant(:integer(number))) and number == sign
      :panics => @given(trial) is none
    }
  }

  match self {
    :gives(:constant(:integer(sign))) => :leaf(:returns(Int(sign)))
    :gives(_) => panic("`compare` gives a constant")
    :panics => :leaf(:panics)
    :depends(test, yes, no) => :branch(test, yes.to_tree(), no.to_tree())
  }
}

fn Outcomes.may_panic(self) -> Bool {
  claim every trial: Trial { result or @given(trial) is not none }

  if self is :depends(_, yes, no) { yes.may_panic() or no.may_panic() } else { self is :panics }
}

// Returns none if the call panics.
fn Outcomes.follow(self, run: Run) -> Value? {
  claim every trial: Trial {
    if succeeds and run.fits(trial) { identical(result, @given(trial)) }
  }

  match self {
    :gives(value) => value
    :panics => none
    :depends(test, yes, no) => if run.decide(test) { yes.follow(run) } else { no.follow(run) }
  }
}

fn Runner.explore(edit self, run: Run, function: Function, arguments: [Lazy]) -> Outcomes {
  claim every world: World, depth: Int {
    if succeeds and @leads_to(world) and run.fits(world.trial) {
      agree(world.call(function, arguments, depth), world.outcome(result))
    }
  }

  var variables = copy arguments
  variables.grow_to(function.variable_count, :ready(:unset))
  given = (@execute(run, function.body, edit variables) catch NilDereference(_) {
    return :panics
  }) catch Undecided { test } {
    yes = @explore(run.assuming(test, true), function, arguments)
    no = @explore(run.assuming(test, false), function, arguments)
    proof equal_outcomes_are_identical(yes, no)
    return if yes == no { yes } else { :depends(test, yes, no) }
  }

  :gives(given else panic("go/types checks that a function returns"))
}

fn Runner.evaluate(edit self, run: Run, expr: Expr, variables: [Lazy]) -> Value {
  claim every world: World, depth: Int {
    if @leads_to(world) and run.fits(world.trial) {
      if succeeds {
        agree(world.evaluate(expr, variables, depth), :gives(result.meaning(world.trial)))
      } else if fails NilDereference(_) {
        agree(world.evaluate(expr, variables, depth), :halts(:panics))
      }
    }
  }

  max_depth 1000  // golang.go limits one function's nesting, but helpers add up.

  @steps += 1
  if @steps > max_steps {
    fail Unsupported { reason: "its decision tree is too large" }
  }

  match expr {
    :constant(sample) => :constant(sample)
    :nil => :nil
    :variable(index) => @force(run, variables[index])
    :record(side) => :place(side, record_place)
    :position(side) => :position(side)
    :outside(variable, id) => :outside(Outside { variable, id })
    :element(slice, index) => {
      (x, y) = (@evaluate(run, slice, variables), @evaluate(run, index, variables))
      @machine.element(x, y)
    }
    :field(base, name) => {
      owner = @evaluate(run, base, variables)
      @machine.field(owner, name)
    }
    :dereference(pointer) => {
      address = @evaluate(run, pointer, variables)
      @machine.dereference(run, address)
    }
    :address(target) => :address(@evaluate(run, target, variables))
    :choose(condition, yes, no) => {
      if @is_true(run, condition, variables) {
        @evaluate(run, yes, variables)
      } else {
        @evaluate(run, no, variables)
      }
    }
    :operate(operator, first, second) => {
      (x, y) = (@evaluate(run, first, variables), @evaluate(run, second, variables))
      @machine.operate(run, operator, x, y)
    }
    :calculate(arithmetic, first, second, type_id) => {
      (x, y) = (@evaluate(run, first, variables), @evaluate(run, second, variables))
      @machine.calculate(run, arithmetic, x, y, type_id)
    }
    :convert(operand, type_id) => {
      value = @evaluate(run, operand, variables)
      @machine.convert(run, value, type_id)
    }
    :lower(operand, refusal) => {
      value = @evaluate(run, operand, variables)
      @machine.lower(value, refusal)
    }
    :first_nonzero(items) => @first_nonzero(run, @evaluate_all_lazily(run, items, variables))
    :call(_, _) => {
      lazy = @evaluate_lazily(run, expr, variables)
      @force(run, lazy)
    }
    :tuple(items) => :tuple(@evaluate_all(run, items, variables))
  }
}

fn Runner.is_true(edit self, run: Run, condition: Expr, variables: [Lazy]) -> Bool {
  claim every world: World, depth: Int {
    if @leads_to(world) and run.fits(world.trial) {
      if succeeds {
        agree(world.is_true(condition, variables, depth), :decides(result))
      } else if fails NilDereference(_) {
        agree(world.is_true(condition, variables, depth), :halts(:panics))
      }
    }
  }

  value = @evaluate(run, condition, variables)
  @machine.holds(run, value, :equal, boolean(true))
}

// A call's tests are put off until its result is used. Otherwise cmp.Or(f(a, b), g(a, b)) would
// repeat g's tests below every outcome of f, and not only below its ties.
fn Runner.evaluate_lazily(edit self, run: Run, expr: Expr, variables: [Lazy]) -> Lazy {
  claim every world: World, depth: Int {
    if @leads_to(world) and run.fits(world.trial) {
      if succeeds {
        agree(world.evaluate(expr, variables, depth), :gives(world.forced(result)))
      } else if fails NilDereference(_) {
        agree(world.evaluate(expr, variables, depth), :halts(:panics))
      }
    }
  }

  if expr is :variable(variable) { return variables[variable] }
  :call(function, arguments) = expr else return :ready(@evaluate(run, expr, variables))
  values = @evaluate_all_lazily(run, arguments, variables)
  index = @explore_call(function, values)
  if not @explored[index].may_panic { return :pending(index) }
  :ready(@explored[index].outcomes.follow(run) else fail NilDereference {})
}

fn Runner.evaluate_all(edit self, run: Run, exprs: [Expr], variables: [Lazy]) -> List<Value> {
  claim every world: World, depth: Int {
    if @leads_to(world) and run.fits(world.trial) {
      if succeeds {
        agree(world.evaluate_all(exprs, variables, depth), :gives_all(world.values(result)))
      } else if fails NilDereference(_) {
        agree(world.evaluate_all(exprs, variables, depth), :halts(:panics))
      }
    }
  }

  var values = List<Value>()
  for at, expr in exprs {
    invariant every world: World, depth: Int {
      if @leads_to(world) and run.fits(world.trial) {
        agree(world.evaluate_all(exprs[..at], variables, depth), :gives_all(world.values(values)))
      }
    }

    proof halts_are_final(exprs, at + 1, variables)
    values.push(@evaluate(run, expr, variables))
  }

  values
}

fn Runner.evaluate_all_lazily(edit self, run: Run, exprs: [Expr], variables: [Lazy]) -> List<Lazy> {
  claim every world: World, depth: Int {
    if @leads_to(world) and run.fits(world.trial) {
      if succeeds {
        agree(world.evaluate_all(exprs, variables, depth), :gives_all(world.all_forced(result)))
      } else if fails NilDereference(_) {
        agree(world.evaluate_all(exprs, variables, depth), :halts(:panics))
      }
    }
  }

  var values = List<Lazy>()
  for at, expr in exprs {
    invariant every world: World, depth: Int {
      if @leads_to(world) and run.fits(world.trial) {
        agree(
          world.evaluate_all(exprs[..at], variables, depth),
          :gives_all(world.all_forced(values)),
        )
      }
    }

    proof halts_are_final(exprs, at + 1, variables)
    values.push(@evaluate_lazily(run, expr, variables))
  }

  values
}

fn Runner.force(self, run: Run, lazy: Lazy) -> Value {
  claim every world: World {
    if succeeds and @leads_to(world) and run.fits(world.trial) {
      identical(world.forced(lazy), result.meaning(world.trial))
    }
  }

  match lazy {
    :ready(value) => value
    :pending(index) =>
      @explored[index].outcomes.follow(run) else panic("a call that may panic isn't put off")
  }
}

// Returns an index into `explored`.
fn Runner.explore_call(edit self, index: Size, take arguments: List<Lazy>) -> Size {
  claim if succeeds {
    @explored.get(result) is some(call)
      and call.function == index
      and identical(call.arguments, old arguments)
  }

  found = @explored.find_where(call => call.function == index and call.arguments == arguments)
  @steps += (found else @explored.size)
  if found is some(known) {
    proof equal_arguments_are_identical(@explored[known].arguments, arguments)
    return known
  }

  function = copy @functions[index]  // This shares the function, so that its body is never copied.
  outcomes = @explore(Run { is_getter: function.is_getter }, function.value, arguments)
  @explored.push(Explored { function: index, arguments, may_panic: outcomes.may_panic(), outcomes })
  @explored.size - 1
}

// Returns the function's result, if these statements give one.
fn Runner.execute(edit self, run: Run, statements: [Statement], edit variables: [Lazy]) -> Value? {
  claim every world: World, depth: Int {
    if @leads_to(world) and run.fits(world.trial) {
      if succeeds {
        agree(
          world.execute(statements, old variables, depth),
          :flows(world.flow(result, variables)),
        )
      } else if fails NilDereference(_) {
        agree(world.execute(statements, old variables, depth), :halts(:panics))
      }
    }
  }

  max_depth 1000

  for done, statement in statements {
    invariant @follows(old self)
    invariant every world: World, depth: Int {
      if @leads_to(world) and run.fits(world.trial) {
        agree(
          world.execute(statements, old variables, depth),
          world.execute(statements[done..], variables, depth),
        )
      }
    }

    match statement {
      :assign([variable], expr) => variables[variable] = @evaluate_lazily(run, expr, variables)
      :assign(targets, expr) => {
        :tuple(items) = @evaluate(run, expr, variables) else panic("go/types counts the values")
        assign(edit variables, targets, items)
      }
      :branch(condition, yes, no) => {
        chosen = if @is_true(run, condition, variables) { yes[..] } else { no[..] }
        if @execute(run, chosen, edit variables) is some(given) { return given }
      }
      :give(expr) => return @evaluate(run, expr, variables)
    }
  }

  none
}

fn assign(edit variables: [Lazy], targets: [Size], values: [Value]) {
  claim every world: World { world.assigns(old variables, targets, values, variables) }

  for at, target in targets { variables[target] = :ready(values[at]) }
}

fn Runner.first_nonzero(edit self, run: Run, items: [Lazy]) -> Value {
  claim every world: World {
    if succeeds and @leads_to(world) and run.fits(world.trial) {
      identical(world.first_nonzero(items), :gives(result.meaning(world.trial)))
    }
  }

  for at, item in items {
    invariant @follows(old self)
    invariant every world: World {
      if @leads_to(world) and run.fits(world.trial) {
        identical(world.first_nonzero(items), world.first_nonzero(items[at..]))
      }
    }

    value = @force(run, item)
    if not @machine.holds(run, value, :equal, integer(0)) { return value }
  }

  integer(0)
}
