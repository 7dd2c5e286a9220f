// Reduces a comparison to a decision tree, by running it on two records whose values aren't known.
//
// A run stops at the first test that it can't decide. That test becomes a branch of the tree, and
// the function is run again from the start, once with each outcome taken as a fact.
import ./layout { ColumnId, Layout, PlaceId, Unsupported, record_place, scale_of }
import ./locations { Outside, pointee }
import ./samples { Sample }
import ./syntax { Arithmetic, Expr, Function, Operator, Program, Side, Statement, TypeId }
import ./trees { Operand, Relation, Test, Tree }

// This bounds the tree's size and the time spent on it, at a few seconds.
const max_steps = 50_000_000

// A test's field is a column of the layout, and its constants are indexes into that column's.
// `slice` is set if the function takes two positions in it, and not two records.
pub data Reduced { layout: Layout, tree: Tree, slice: Outside? }

// What an expression gives.
type Value =
  | unset
  | constant(Sample)
  | nil
  | address(Value)
  | place(Side, PlaceId)
  | cell(Side, ColumnId)  // A place's value, once it's been read.
  | position(Side)
  | outside(Outside)
  | tuple(List<Value>)
  | pending(Size)  // An explored call. `evaluate` never gives this.

// What a call gives, for each outcome of the tests that it makes.
type Outcomes = gives(Value) | panics | depends(Test, Outcomes, Outcomes)

data Explored { function: Size, arguments: List<Value>, outcomes: Outcomes, may_panic: Bool }

// These end a run.
type Stop = undecided(Test) | nil_dereference

// The call that's being explored.
data Run { facts: List<(Test, Bool)> = [], is_getter: Bool = false }

type Runner {
  functions: List<Frozen<Function>>,
  layout: Layout,
  run: Run = Run {},
  slice: Outside? = none,
  steps: Int = 0,

  // Each function is explored once for each list of arguments.
  explored: List<Explored> = [],
}

pub fn reduce(program: Program) -> Reduced {
  // Comparing with 0 leaves a bool as it is, and gives a number's sign.
  sign = Expr.operate(:compare, :call(0, program.arguments), :constant(:integer(0)))
  entry = Function { variable_count: 0, is_getter: false, body: [:give(sign)] }
  functions = (program.functions + [entry]).map(function => Frozen.of(function))

  var layout = Layout(program.types, program.record_type)
  loop {
    optional_count = layout.optional_count()
    var runner = Runner { functions, layout }
    outcomes = runner.explore(entry, []) catch TooDeep(_) {
      fail Unsupported { reason: "its helpers are nested too deeply" }
    }

    // If a nil test turned up, an earlier run may have taken that pointer to be set.
    layout = runner.layout
    if layout.optional_count() == optional_count {
      return Reduced { layout, tree: outcomes.to_tree(), slice: runner.slice }
    }
  }
}

fn Outcomes.to_tree(self) -> Tree {
  match self {
    :gives(:constant(:integer(sign))) => :leaf(:returns(Int(sign)))
    :gives(_) => panic("`compare` gives a constant")
    :panics => :leaf(:panics)
    :depends(test, yes, no) => :branch(test, yes.to_tree(), no.to_tree())
  }
}

fn Outcomes.may_panic(self) -> Bool {
  if self is :depends(_, yes, no) { yes.may_panic() or no.may_panic() } else { self is :panics }
}

fn Runner.explore(edit self, function: Function, arguments: [Value]) -> Outcomes {
  var variables = copy arguments
  variables.grow_to(function.variable_count, :unset)
  given = @execute(function.body, edit variables) catch Stop(stop) {
    :undecided(test) = stop else return :panics
    @run.facts.push((test, true))
    yes = @explore(function, arguments)
    @run.facts[@run.facts.size - 1] = (test, false)
    no = @explore(function, arguments)
    _ = @run.facts.pop()
    return if yes == no { yes } else { :depends(test, yes, no) }
  }

  :gives(given else panic("go/types checks that a function returns"))
}

// This needn't see all that follows from the facts, as the search skips impossible branches.
fn Run.decide(self, test: Test) -> Bool {
  for (fact, outcome) in @facts {
    if fact == test { return outcome }
    if outcome and fact.excludes(test) { return false }
  }

  fail Stop.undecided(test)
}

fn Run.follow(self, outcomes: Outcomes) -> Value {
  match outcomes {
    :gives(value) => value
    :panics => fail Stop.nil_dereference
    :depends(test, yes, no) => if @decide(test) { @follow(yes) } else { @follow(no) }
  }
}

fn integer(number: i128) -> Value { :constant(:integer(number)) }

fn boolean(is_true: Bool) -> Value {
  integer(if is_true { 1 } else { 0 })
}

fn Runner.evaluate(edit self, expr: Expr, variables: [Value]) -> Value {
  max_depth 1000  // golang.go limits one function's nesting, but helpers add up.

  @steps += 1
  if @steps > max_steps {
    fail Unsupported { reason: "its decision tree is too large" }
  }

  match expr {
    :constant(sample) => :constant(sample)
    :nil => :nil
    :variable(index) => @force(variables[index])
    :record(side) => :place(side, record_place)
    :position(side) => :position(side)
    :outside(variable, id) => :outside(Outside { variable, id })
    :element(slice, index) => @element(@evaluate(slice, variables), @evaluate(index, variables))
    :field(base, name) => @field(@evaluate(base, variables), name)
    :dereference(pointer) => @dereference(@evaluate(pointer, variables))
    :address(target) => :address(@evaluate(target, variables))
    :choose(condition, yes, no) => {
      if @is_true(condition, variables) {
        @evaluate(yes, variables)
      } else {
        @evaluate(no, variables)
      }
    }
    :operate(operator, first, second) => {
      @operate(operator, @evaluate(first, variables), @evaluate(second, variables))
    }
    :calculate(arithmetic, first, second, type_id) => {
      @calculate(arithmetic, @evaluate(first, variables), @evaluate(second, variables), type_id)
    }
    :convert(value, type_id) => @convert(@evaluate(value, variables), type_id)
    :first_nonzero(items) => @first_nonzero(items.map(item => @evaluate_lazily(item, variables)))
    :call(_, _) => {
      lazy = @evaluate_lazily(expr, variables)
      @force(lazy)
    }
    :tuple(items) => :tuple(items.map(item => @evaluate(item, variables)))
  }
}

fn Runner.is_true(edit self, condition: Expr, variables: [Value]) -> Bool {
  @holds(@evaluate(condition, variables), :equal, boolean(true))
}

// A call's tests are put off until its result is used. Otherwise cmp.Or(f(a, b), g(a, b)) would
// repeat g's tests below every outcome of f, and not only below its ties.
fn Runner.evaluate_lazily(edit self, expr: Expr, variables: [Value]) -> Value {
  if expr is :variable(variable) { return variables[variable] }
  :call(function, arguments) = expr else return @evaluate(expr, variables)
  values = arguments.map(argument => @evaluate_lazily(argument, variables))
  index = @explore_call(function, values)
  if @explored[index].may_panic { @force(:pending(index)) } else { :pending(index) }
}

fn Runner.force(self, value: Value) -> Value {
  if value is :pending(index) { @run.follow(@explored[index].outcomes) } else { value }
}

// Returns an index into `explored`.
fn Runner.explore_call(edit self, index: Size, take arguments: List<Value>) -> Size {
  found = @explored.find_where(call => call.function == index and call.arguments == arguments)
  @steps += (found else @explored.size)
  if found is some(known) { return known }

  function = copy @functions[index]  // This shares the function, so that its body is never copied.
  caller = replace(edit @run, Run { is_getter: function.is_getter })
  outcomes = @explore(function.value, arguments)
  @run = caller
  @explored.push(Explored { function: index, arguments, may_panic: outcomes.may_panic(), outcomes })
  @explored.size - 1
}

// Returns the function's result, if these statements give one.
fn Runner.execute(edit self, statements: [Statement], edit variables: [Value]) -> Value? {
  max_depth 1000

  for statement in statements {
    match statement {
      :assign([variable], expr) => variables[variable] = @evaluate_lazily(expr, variables)
      :assign(targets, expr) => {
        :tuple(items) = @evaluate(expr, variables) else panic("go/types counts the values")
        for at, target in targets { variables[target] = items[at] }
      }
      :branch(condition, yes, no) => {
        chosen = if @is_true(condition, variables) { yes[..] } else { no[..] }
        if @execute(chosen, edit variables) is some(given) { return given }
      }
      :give(expr) => return @evaluate(expr, variables)
    }
  }

  none
}

fn Runner.element(edit self, slice: Value, index: Value) -> Value {
  (:outside(indexed), :position(side)) = (slice, index)
    else fail Unsupported { reason: "it looks something up by an index" }

  if @slice is some(known) and known != indexed {
    fail Unsupported { reason: "it reads both {known.label()} and {indexed.label()}" }
  }

  @slice = indexed
  :place(side, record_place)
}

fn Runner.field(edit self, base: Value, name: Str) -> Value {
  match base {
    :place(side, place) => :place(side, @layout.part(place, name))
    :outside(outside) => :outside(Outside { ..outside, route: :part(outside.route, name) })
    else => panic("only a record or a variable from outside has fields")
  }
}

fn Runner.dereference(edit self, pointer: Value) -> Value {
  match pointer {
    :nil => fail Stop.nil_dereference
    :address(target) => target
    :outside(_) => pointer
    :place(side, place) => {
      if @is_missing(side, place) { fail Stop.nil_dereference }
      :place(side, @layout.part(place, pointee))
    }
    else => panic("go/types only allows a pointer here")
  }
}

// A place that's never tested against nil is never missing.
fn Runner.is_missing(edit self, side: Side, place: PlaceId) -> Bool {
  presence = @layout.places[place].presence else return false
  @holds(:cell(side, presence), :equal, boolean(false))
}

// The function's own test against nil.
fn Runner.is_nil(edit self, value: Value) -> Bool {
  match value {
    :nil => true
    :address(_) => false
    :place(side, place) => {
      // Generated getters, such as protobuf's, all allow a nil record, whether or not one is
      // sorted. Following the pointer makes a pass say that it was taken to be set.
      if @run.is_getter and place == record_place and @is_pointer(value) {
        _ = @layout.part(place, pointee)
      } else {
        _ = @layout.presence(place)
      }

      @is_missing(side, place)
    }
    :outside(outside) => fail dependence(outside)
    else => fail Unsupported { reason: "it compares a converted value with nil" }
  }
}

fn Runner.is_pointer(self, value: Value) -> Bool {
  if value is :place(_, place) { return @layout.type_of(place).kind is :pointer(_) }
  value is :nil | :address(_)
}

fn Runner.are_equal(edit self, first: Value, second: Value) -> Bool {
  if first is :place(_, place) and @layout.type_of(place).kind is :time {
    fail Unsupported { reason: "it compares times with ==, which also looks at their zones" }
  }

  if not @is_pointer(first) and not @is_pointer(second) { return @holds(first, :equal, second) }
  if @is_nil(first) { return @is_nil(second) }
  if @is_nil(second) { return false }
  fail Unsupported { reason: "it compares pointers by their addresses" }
}

fn dependence(outside: Outside) -> Unsupported {
  Unsupported { reason: "it depends on {outside.label()}, which isn't part of the records" }
}

// Returns a constant or a cell.
fn Runner.scalar(edit self, value: Value) -> Value {
  match value {
    :constant(_) | :cell(_, _) => value
    // Only a byte slice can be nil here, and then it reads as empty.
    :nil => :constant(:text([]))
    :place(side, place) => {
      column = @layout.column(place)
      if @is_missing(side, place) { :constant(:text([])) } else { :cell(side, column) }
    }
    :position(_) => fail Unsupported { reason: "it compares positions, and not only records" }
    :outside(outside) => fail dependence(outside)
    :unset | :address(_) | :tuple(_) | :pending(_) =>
      panic("go/types doesn't allow this to be ordered")
  }
}

// Only constants take part, such as the results of other comparisons.
fn Runner.calculate(
  edit self,
  arithmetic: Arithmetic,
  first: Value,
  second: Value,
  type_id: TypeId,
) -> Value {
  (:constant(:integer(x)), :constant(:integer(y))) = (@scalar(first), @scalar(second))
    else fail Unsupported { reason: "it does arithmetic on a field, which may overflow" }

  exact = match arithmetic {
    :add => x.checked_add(y)
    :subtract => x.checked_sub(y)
    :multiply => x.checked_mul(y)
  }

  @convert(integer(exact else fail Unsupported { reason: "its arithmetic overflows" }), type_id)
}

// A conversion is followed only if it can't change the value.
fn Runner.convert(edit self, value: Value, type_id: TypeId) -> Value {
  if scale_of(@layout.type_by_id(type_id).kind) is some(scale) {
    scalar = @scalar(value)
    if scalar is :constant(sample) and scale.has(sample) { return scalar }
    if scalar is :cell(_, column) and scale.includes(@layout.columns[column].scale) {
      return scalar
    }
  }

  name = @layout.type_by_id(type_id).name
  fail Unsupported { reason: "it makes a value into {name}, which may change it" }
}

fn Runner.first_nonzero(edit self, items: [Value]) -> Value {
  for item in items {
    value = @force(item)
    if not @holds(value, :equal, integer(0)) { return value }
  }

  integer(0)
}

fn Runner.operate(edit self, operator: Operator, first: Value, second: Value) -> Value {
  match operator {
    :less => boolean(@holds(first, :less, second))
    :less_or_equal => boolean(@holds(first, :less, second) or @holds(first, :equal, second))
    :equal => boolean(@are_equal(first, second))
    :compare => {
      if @holds(first, :less_nan_first, second) { return integer(-1) }
      boolean(@holds(second, :less_nan_first, first))
    }
  }
}

fn Runner.holds(edit self, first: Value, relation: Relation, second: Value) -> Bool {
  (x, y) = (@scalar(first), @scalar(second))
  field = match (x, y) {
    (:constant(a), :constant(b)) => return if relation is :equal { a == b } else { a.is_below(b) }
    (:cell(_, one), :cell(_, other)) if one != other => {
      names = [one, other].map(column => @layout.columns[column].location.label())
      fail Unsupported { reason: "it compares {names[0]} with {names[1]}, a different field" }
    }
    (:cell(_, column), _) | (_, :cell(_, column)) => column
    else => panic("a scalar is a constant or a cell")
  }

  test = Test { field, first: @operand(x, field), relation, second: @operand(y, field) }
  @run.decide(test)
}

fn Runner.operand(edit self, scalar: Value, column: ColumnId) -> Operand {
  match scalar {
    :cell(:left, _) => :left
    :cell(:right, _) => :right
    :constant(sample) => :constant(u8(@layout.constant(column, sample)))
    else => panic("a scalar is a constant or a cell")
  }
}
