// What a translated function does when it's run on two real records. Only claims use this, so it's
// as plain as it can be: it has no tree, cache or samples, and puts nothing off.
import ./layout { scale_of }
import ./locations { Location, pointee }
import ./outsides { Outside, Step }
import ./rows { can_hold }
import ./samples { Sample, below }
import ./settings { SettingValues }
import ./syntax { Arithmetic, Expr, Function, Operator, Program, Side, Statement, TypeId }
import ./trees { Answer }

// A Go record. A float that isn't among its values is a NaN.
pub spec data Contents { values: SpecMap<Location, Sample>, nils: SpecSet<Location> }

// What strings.ToLower makes of each text that it changes. Beyond ASCII that depends on Go's
// version, so the claims hold for any table that `is_casing`.
pub type Casing = SpecMap<List<u8>, List<u8>>

pub spec fn lower(casing: Casing, value: Sample?) -> Sample? {
  if value is some(:text(bytes)) and casing.get(bytes) is some(lowered) {
    Sample.text(lowered)
  } else {
    value
  }
}

// Lower-casing twice changes nothing more, and only the empty text gives the empty text.
pub spec fn is_casing(casing: Casing) -> Bool {
  every text, lowered in casing {
    not casing.has(lowered) and not text.is_empty() and not lowered.is_empty()
  }
}

// One call of a comparison. If it takes positions, the records are in `slice`.
pub spec data Scene {
  program: Program,
  settings: SettingValues,
  casing: Casing,
  slice: Outside?,
  left: Contents,
  right: Contents,
}

pub spec type GoValue =
  | unset
  | scalar(Sample?)  // This is none for a NaN.
  | nil
  | address(GoValue)
  | place(Side, Location)
  | position(Side)
  | outside(Outside)
  | tuple(List<GoValue>)

// A step is unsupported if it overflows, rounds, or depends on more than the values of the records
// and the settings.
pub type Halt = panics | unsupported | too_deep

// How some statements end.
pub spec type Flow = returns(GoValue) | continues(variables: List<GoValue>)

// The sign of the comparison's result. `depth` limits the nesting, only so that these definitions
// end. golang.go refuses recursion, so some depth is always enough.
pub spec fn Scene.answer(self, depth: Int) -> Answer fails Halt {
  given = @evaluate(:call(0, @program.arguments), [], depth) catch :panics { return :panics }
  :returns(three_way(@scalar(given), Sample.integer(0)))
}

pub spec fn Scene.gives(self, expected: Answer, depth: Int) -> Bool {
  @answer(depth) fails :too_deep or (@answer(depth) returns given and given == expected)
}

pub spec fn Scene.call(self, function: Function, arguments: [GoValue], depth: Int) -> GoValue
    fails Halt {
  decreases (max(depth, 0), 2, 0)

  unset = range_list(arguments.size, function.variable_count).map(_ => GoValue.unset)
  :returns(given) = @execute(function.body, arguments + unset, depth) else fail :unsupported
  given
}

pub spec fn Scene.execute(self, statements: [Statement], variables: [GoValue], depth: Int) -> Flow
    fails Halt {
  decreases (max(depth, 0), 1, statements.size)

  first = statements.first() else return :continues(variables)
  match @step(first, variables, depth) {
    :returns(given) => :returns(given)
    :continues(changed) => @execute(statements[1..], changed, depth)
  }
}

pub spec fn Scene.step(self, statement: Statement, variables: [GoValue], depth: Int) -> Flow
    fails Halt {
  decreases (max(depth, 0), 0, 0)

  if depth <= 0 { fail :too_deep }
  match statement {
    :assign([target], expr) =>
      :continues(assign(variables, [target], [@evaluate(expr, variables, depth - 1)]))
    :assign(targets, expr) => {
      :tuple(items) = @evaluate(expr, variables, depth - 1) else fail :unsupported
      :continues(assign(variables, targets, items))
    }
    :branch(condition, yes, no) => {
      is_true = @is_number(@evaluate(condition, variables, depth - 1), 1)
      @execute(if is_true { yes } else { no }, variables, depth - 1)
    }
    :give(expr) => :returns(@evaluate(expr, variables, depth - 1))
  }
}

pub spec fn assign(variables: [GoValue], targets: [Size], values: [GoValue]) -> [GoValue]
    fails Halt {
  target = targets.last() else return variables
  earlier = assign(variables, targets[..targets.size - 1], values)
  if target >= earlier.size { fail :unsupported }
  earlier.with_item_at(target, values.get(targets.size - 1) else fail :unsupported)
}

pub spec fn Scene.evaluate(self, expr: Expr, variables: [GoValue], depth: Int) -> GoValue
    fails Halt {
  decreases (max(depth, 0), 0, 0)

  if depth <= 0 { fail :too_deep }
  inner = depth - 1
  match expr {
    :constant(sample) => :scalar(sample)
    :nil => :nil
    :variable(index) => variables.get(index) else fail :unsupported
    :record(side) => @record(side)
    :position(side) => :position(side)
    :outside(variable, id) => :outside(Outside { variable, id })
    :element(slice, index) =>
      @element(@evaluate(slice, variables, inner), @evaluate(index, variables, inner))
    :field(base, name) => @field(@evaluate(base, variables, inner), name)
    :dereference(pointer) => @dereference(@evaluate(pointer, variables, inner))
    :address(target) => :address(@evaluate(target, variables, inner))
    :choose(condition, yes, no) => {
      is_true = @is_number(@evaluate(condition, variables, inner), 1)
      @evaluate(if is_true { yes } else { no }, variables, inner)
    }
    :operate(operator, first, second) =>
      @operate(operator, @evaluate(first, variables, inner), @evaluate(second, variables, inner))
    :calculate(arithmetic, first, second, type_id) => {
      (x, y) = (@evaluate(first, variables, inner), @evaluate(second, variables, inner))
      @calculate(arithmetic, x, y, type_id)
    }
    :convert(value, type_id) => @convert(@evaluate(value, variables, inner), type_id)
    :lower(value, _) => :scalar(lower(@casing, @scalar(@evaluate(value, variables, inner))))
    :first_nonzero(items) => @first_nonzero(@evaluate_all(items, variables, inner))
    :call(index, arguments) => {
      values = @evaluate_all(arguments, variables, inner)
      @call(@program.functions.get(index) else fail :unsupported, values, inner)
    }
    :tuple(items) => :tuple(@evaluate_all(items, variables, inner))
  }
}

pub spec fn Scene.evaluate_all(self, exprs: [Expr], variables: [GoValue], depth: Int) -> [GoValue]
    fails Halt {
  decreases (max(depth, 0), 1, exprs.size)

  last = exprs.last() else return []
  @evaluate_all(exprs[..exprs.size - 1], variables, depth) + [@evaluate(last, variables, depth)]
}

pub spec fn Scene.first_nonzero(self, values: [GoValue]) -> GoValue fails Halt {
  first = values.first() else return number(0)
  if @is_number(first, 0) { @first_nonzero(values[1..]) } else { first }
}

pub spec fn Scene.is_number(self, value: GoValue, n: i128) -> Bool fails Halt {
  @scalar(value) == Sample.integer(n)
}

pub spec fn Scene.contents(self, side: Side) -> Contents {
  if side is :left { @left } else { @right }
}

pub spec fn Scene.element(self, slice: GoValue, index: GoValue) -> GoValue fails Halt {
  (:outside(indexed), :position(side)) = (slice, index) else fail :unsupported
  if @slice != indexed { fail :unsupported }
  @record(side)
}

pub spec fn Scene.record(self, side: Side) -> GoValue {
  :place(side, Location { route: :whole, type_id: @program.record_type })
}

pub spec fn Scene.field(self, base: GoValue, name: Text) -> GoValue fails Halt {
  match base {
    :place(side, location) =>
      :place(side, location.part(name, @program.types) else fail :unsupported)
    :outside(outside) => part_of(outside, :field(name))
    else => fail :unsupported
  }
}

pub spec fn Scene.dereference(self, pointer: GoValue) -> GoValue fails Halt {
  if pointer is :outside(outside) { return part_of(outside, :pointee) }
  if @is_nil(pointer) { fail :panics }
  if pointer is :address(target) { target } else { @field(pointer, pointee) }
}

// A spec needs an answer even for a list that has no room for another item.
spec fn part_of(outside: Outside, step: Step) -> GoValue fails Halt {
  if outside.steps.size >= Size.max_items() { fail :unsupported }
  :outside(Outside { ..outside, steps: outside.steps + [step] })
}

pub spec fn Scene.is_nil(self, value: GoValue) -> Bool fails Halt {
  match value {
    :nil => true
    :address(_) => false
    :place(side, location) => @contents(side).nils.has(location)
    else => fail :unsupported
  }
}

pub spec fn Scene.is_pointer(self, value: GoValue) -> Bool {
  value is :nil | :address(_)
    or (value is :place(_, location) and location.kind(@program.types) is :pointer(_))
}

// A nil byte slice reads as empty.
pub spec fn Scene.scalar(self, value: GoValue) -> Sample? fails Halt {
  if value is :scalar(scalar) { return scalar }
  if value is :outside(outside) { return @settings.get(outside) else fail :unsupported }
  if @is_nil(value) { return Sample.text([]) }
  :place(side, location) = value else fail :unsupported
  @contents(side).values.get(location)
}

pub spec fn Scene.operate(self, operator: Operator, first: GoValue, second: GoValue) -> GoValue
    fails Halt {
  if operator is :equal { return truth(@are_equal(first, second)) }
  (x, y) = (@scalar(first), @scalar(second))
  match operator {
    :less => truth(is_less(x, y))
    :less_or_equal => truth(is_less(x, y) or is_equal(x, y))
    else => number(three_way(x, y))
  }
}

pub spec fn Scene.are_equal(self, first: GoValue, second: GoValue) -> Bool fails Halt {
  if not @is_pointer(first) and not @is_pointer(second) {
    return is_equal(@scalar(first), @scalar(second))
  }

  if not @is_nil(first) and not @is_nil(second) { fail :unsupported }
  @is_nil(first) and @is_nil(second)
}

pub spec fn Scene.calculate(
  self,
  arithmetic: Arithmetic,
  first: GoValue,
  second: GoValue,
  type_id: TypeId,
) -> GoValue fails Halt {
  (some(:integer(x)), some(:integer(y))) = (@scalar(first), @scalar(second)) else fail :unsupported
  exact = match arithmetic {
    :add => x + y
    :subtract => x - y
    :multiply => x * y
  }

  if not (i128.min_value() <= exact <= i128.max_value()) { fail :unsupported }
  @convert(number(exact), type_id)
}

pub spec fn Scene.convert(self, value: GoValue, type_id: TypeId) -> GoValue fails Halt {
  target = @program.types.get(type_id) else fail :unsupported
  scale = scale_of(target.kind) else fail :unsupported
  if not can_hold(scale, @scalar(value)) { fail :unsupported }
  :scalar(@scalar(value))
}

spec fn number(n: i128) -> GoValue { :scalar(Sample.integer(n)) }

spec fn truth(is_true: Bool) -> GoValue {
  number(if is_true { 1 } else { 0 })
}

spec fn is_less(first: Sample?, second: Sample?) -> Bool {
  (first, second) is (some(x), some(y)) and below(x, y)
}

spec fn is_equal(first: Sample?, second: Sample?) -> Bool { first is not none and first == second }

// cmp.Compare
spec fn three_way(x: Sample?, y: Sample?) -> Int {
  if x is none {
    return if y is none { 0 } else { -1 }
  }

  if y is none { return 1 }
  if is_less(x, y) { -1 } else if is_less(y, x) { 1 } else { 0 }
}

// The claims leave out a depth that's too small, so they'd say nothing if every depth were. This
// works out `func less(a, b int) bool { return a < b }`.
pub proof fn less_has_an_answer(scene: Scene, x: i128, y: i128) {
  spec whole = Location { route: :whole, type_id: scene.program.record_type }
  spec less = Expr.operate(:less, :variable(0), :variable(1))

  require scene.program.functions.first() is some(function)
    and function.variable_count == 2
    and identical(function.body, [:give(less)])
  require identical(scene.program.arguments, [:record(:left), :record(:right)])
  require scene.left.values.get(whole) == Sample.integer(x), not scene.left.nils.has(whole)
  require scene.right.values.get(whole) == Sample.integer(y), not scene.right.nils.has(whole)

  claim scene.answer(4) == :returns(Int(x < y))

  records = [scene.record(:left), scene.record(:right)]
  prove identical(scene.evaluate_all(scene.program.arguments, [], 3), records)
  prove identical(scene.evaluate(less, records, 2), truth(x < y))
  prove identical(scene.call(scene.program.functions[0], records, 3), truth(x < y))
}
