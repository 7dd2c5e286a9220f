// Go's operations, on the parts of two records whose values aren't known.
import ./combinations { Combination, Order, Question }
import ./layout { ColumnId, Layout, PlaceId, Unsupported, record_place, scale_of }
import ./locations { pointee }
import ./meaning { GoValue, lower }
import ./outsides { Outside }
import ./rows { cell, relates }
import ./syntax { Arithmetic, Constant, Operator, Side, TypeId }
import ./trees { Operand, Relation, Test }
import ./trials { Trial, is_layout_for, row_of }

// What an expression gives.
pub type Value =
  | unset
  | constant(Constant)
  | nil
  | address(Value)
  | place(Side, PlaceId)
  | lowered(Side, PlaceId)  // A place's value in lower case, until it's read.
  | cell(Side, ColumnId)    // A place's value, once it's been read.
  | position(Side)
  | outside(Outside)
  | setting(Outside)  // The value of a setting that isn't fixed, once it's been read.
  | tuple(List<Value>)

// These end a run.
pub data Undecided { test: Test }
pub data NilDereference {}

// One run of a function, and the outcomes of the tests that it may make.
pub data Run { facts: List<(Test, Bool)> = [], is_getter: Bool = false }

// What the runs have found out about the records so far.
pub type Machine {
  pub readonly combination: Combination,
  pub readonly layout: Layout,
  pub readonly slice: Outside? = none,

  // Set if a new nil test turned up, as an earlier run may have taken that pointer to be set.
  pub readonly is_stale: Bool = false,
}
  claim every method { @follows(old self) }

pub fn Machine.new(combination: Combination, take layout: Layout) -> Machine {
  claim identical(result.combination, combination) and identical(result.layout, old layout)

  Machine { combination, layout }
}

// This needn't see all that follows from the facts, as the search skips impossible branches.
pub fn Run.decide(self, test: Test) -> Bool {
  claim every trial: Trial {
    if succeeds and @fits(trial) { result == trial.pair().passes(test) }
  }

  for (fact, outcome) in @facts {
    if fact == test { return outcome }
    if outcome and fact.excludes(test) { return false }
  }

  fail Undecided { test }
}

pub fn Run.assuming(self, test: Test, outcome: Bool) -> Run {
  Run { ..self, facts: @facts + [(test, outcome)] }
}

pub fn integer(number: i128) -> Value { :constant(:integer(number)) }

pub fn boolean(is_true: Bool) -> Value {
  integer(if is_true { 1 } else { 0 })
}

pub fn Machine.element(edit self, slice: Value, index: Value) -> Value {
  claim every trial: Trial {
    if succeeds and @leads_to(trial) {
      identical(
        trial.scene.element(slice.meaning(trial), index.meaning(trial)),
        result.meaning(trial),
      )
    }
  }

  (:outside(indexed), :position(side)) = (slice, index)
    else fail Unsupported { reason: "it looks something up by an index" }

  if @slice is some(known) and known != indexed {
    fail Unsupported { reason: "it reads both {known.label()} and {indexed.label()}" }
  }

  @slice = indexed
  :place(side, record_place)
}

pub fn Machine.field(edit self, base: Value, name: Str) -> Value {
  claim every trial: Trial {
    if succeeds and @leads_to(trial) {
      identical(trial.scene.field(base.meaning(trial), name), result.meaning(trial))
    }
  }

  match base {
    :place(side, place) => :place(side, @layout.part(place, name))
    :outside(outside) => :outside(outside.then(:field(name)))
    else => panic("only a record or a variable from outside has fields")
  }
}

pub fn Machine.dereference(edit self, run: Run, pointer: Value) -> Value {
  claim every trial: Trial {
    if succeeds and @leads_to(trial) and run.fits(trial) {
      identical(trial.scene.dereference(pointer.meaning(trial)), result.meaning(trial))
    }
  }

  claim every trial: Trial {
    if fails NilDereference and @leads_to(trial) and run.fits(trial) {
      trial.scene.dereference(pointer.meaning(trial)) fails :panics
    }
  }

  match pointer {
    :nil => fail NilDereference {}
    :address(target) => target
    :outside(outside) => :outside(outside.then(:pointee))
    :place(side, place) => {
      if @is_missing(run, side, place) { fail NilDereference {} }
      :place(side, @layout.part(place, pointee))
    }
    else => panic("go/types only allows a pointer here")
  }
}

// A place that's never tested against nil is never missing.
fn Machine.is_missing(edit self, run: Run, side: Side, place: PlaceId) -> Bool {
  claim every trial: Trial {
    if succeeds and @leads_to(trial) and run.fits(trial) {
      result == trial.scene.is_nil(Value.place(side, place).meaning(trial))
    }
  }

  presence = @layout.places[place].presence else return false
  @holds(run, :cell(side, presence), :equal, boolean(false))
}

// The function's own test against nil.
fn Machine.is_nil(edit self, run: Run, value: Value) -> Bool {
  // Whatever is tested for nil is tried as nil, except by a getter's test of the whole record.
  claim if succeeds
      and value is :place(_, place)
      and not (run.is_getter and place == record_place) {
    @layout.places.get(place)?.presence is not none
  }

  claim every trial: Trial {
    if succeeds and @leads_to(trial) and run.fits(trial) {
      result == trial.scene.is_nil(value.meaning(trial))
    }
  }

  match value {
    :nil => true
    :address(_) => false
    :place(side, place) => {
      // Generated getters, such as protobuf's, all allow a nil record, whether or not one is
      // sorted. Following the pointer makes a pass say that it was taken to be set.
      if run.is_getter and place == record_place and @is_pointer(value) {
        _ = @layout.part(place, pointee)
      } else {
        @allow_nil(place)
      }

      @is_missing(run, side, place)
    }
    :outside(outside) | :setting(outside) => fail dependence(outside)
    else => fail Unsupported { reason: "it compares a converted value with nil" }
  }
}

fn Machine.allow_nil(edit self, place: PlaceId) {
  if @layout.places[place].presence is not none { return }
  @is_stale = true
  @layout.allow_nil(place)
}

fn Machine.is_pointer(self, value: Value) -> Bool {
  claim every trial: Trial {
    if @leads_to(trial) { result == trial.scene.is_pointer(value.meaning(trial)) }
  }

  if value is :place(_, place) { return @layout.type_of(place).kind is :pointer(_) }
  value is :nil | :address(_)
}

// Whether this is a time from one of the records.
fn Machine.is_time(self, value: Value) -> Bool {
  location = match value {
    :place(_, place) => @layout.places[place].location
    :cell(_, column) => @layout.columns[column].location
    else => return false
  }

  @layout.type_by_id(location.type_id).kind is :time
}

fn Machine.are_equal(edit self, run: Run, first: Value, second: Value) -> Bool {
  claim every trial: Trial {
    if succeeds and @leads_to(trial) and run.fits(trial) {
      result == trial.scene.are_equal(first.meaning(trial), second.meaning(trial))
    }
  }

  if @is_time(first) or @is_time(second) {
    fail Unsupported { reason: "it compares times with ==, which also looks at their zones" }
  }

  if not @is_pointer(first) and not @is_pointer(second) {
    return @holds(run, first, :equal, second)
  }

  if @is_nil(run, first) { return @is_nil(run, second) }
  if @is_nil(run, second) { return false }
  fail Unsupported { reason: "it compares pointers by their addresses" }
}

pub fn dependence(outside: Outside) -> Unsupported {
  Unsupported { reason: "it depends on {outside.label()}, which isn't part of the records" }
}

// Returns a constant or a cell.
fn Machine.scalar(edit self, run: Run, value: Value) -> Value {
  claim every trial: Trial {
    if succeeds and @leads_to(trial) and run.fits(trial) {
      identical(GoValue.scalar(trial.scene.scalar(value.meaning(trial))), result.meaning(trial))
    }
  }

  scalar = @scalar_or_setting(run, value)
  if scalar is :setting(outside) { fail dependence(outside) }
  scalar
}

fn Machine.scalar_or_setting(edit self, run: Run, value: Value) -> Value {
  claim every trial: Trial {
    if succeeds and @leads_to(trial) and run.fits(trial) {
      identical(GoValue.scalar(trial.scene.scalar(value.meaning(trial))), result.meaning(trial))
    }
  }

  match value {
    // Building these two again is quicker than copying a Value of any case.
    :constant(constant) => :constant(constant)
    :cell(side, column) => :cell(side, column)
    :setting(_) => value
    // Only a byte slice can be nil here, and then it reads as empty.
    :nil => :constant(:text([]))
    :place(side, place) => {
      column = @layout.column(place)
      if @is_missing(run, side, place) { :constant(:text([])) } else { :cell(side, column) }
    }
    :lowered(side, place) => {
      column = @layout.column(place)
      :cell(side, @layout.lowered(column))
    }
    :position(_) => fail Unsupported { reason: "it compares positions, and not only records" }
    :outside(outside) => :constant(@combination.value_of(outside) else return :setting(outside))
    :unset | :address(_) | :tuple(_) => panic("go/types doesn't allow this to be ordered")
  }
}

// Only constants take part, such as the results of other comparisons.
pub fn Machine.calculate(
  edit self,
  run: Run,
  arithmetic: Arithmetic,
  first: Value,
  second: Value,
  type_id: TypeId,
) -> Value {
  claim every trial: Trial {
    if succeeds and @leads_to(trial) and run.fits(trial) {
      identical(
        trial.scene.calculate(arithmetic, first.meaning(trial), second.meaning(trial), type_id),
        result.meaning(trial),
      )
    }
  }

  (:constant(:integer(x)), :constant(:integer(y))) = (@scalar(run, first), @scalar(run, second))
    else fail Unsupported { reason: "it does arithmetic on a field, which may overflow" }

  exact = match arithmetic {
    :add => x.checked_add(y)
    :subtract => x.checked_sub(y)
    :multiply => x.checked_mul(y)
  }

  @convert(
    run,
    integer(exact else fail Unsupported { reason: "its arithmetic overflows" }),
    type_id,
  )
}

// A conversion is followed only if it can't change the value.
pub fn Machine.convert(edit self, run: Run, value: Value, type_id: TypeId) -> Value {
  claim every trial: Trial {
    if succeeds and @leads_to(trial) and run.fits(trial) {
      identical(trial.scene.convert(value.meaning(trial), type_id), result.meaning(trial))
    }
  }

  if scale_of(@layout.type_by_id(type_id).kind) is some(scale) {
    scalar = @scalar_or_setting(run, value)
    if scalar is :setting(outside) {
      if @combination.fits_in(outside, scale) { return scalar }
      fail dependence(outside)
    }

    if scalar is :constant(sample) and scale.has(sample) { return scalar }
    if scalar is :cell(_, column) and scale.includes(@layout.columns[column].scale) {
      return scalar
    }
  }

  name = @layout.type_by_id(type_id).name
  fail Unsupported { reason: "it makes a value into {name}, which may change it" }
}

// The only constant that's allowed is "", which a getter gives in place of a missing field.
pub fn Machine.lower(edit self, value: Value, refusal: Str) -> Value {
  claim every trial: Trial {
    if succeeds and @leads_to(trial) {
      lowered = lower(trial.scene.casing, trial.scene.scalar(value.meaning(trial)))
      identical(GoValue.scalar(lowered), result.meaning(trial))
    }
  }

  match value {
    :place(side, place) | :lowered(side, place) => {
      if @layout.places[place].presence is not none { panic("a string is never nil") }
      :lowered(side, place)
    }
    :cell(side, column) => :cell(side, @layout.lowered(column))
    :constant(:text([])) => value
    else => fail Unsupported { reason: refusal }
  }
}

pub fn Machine.operate(
  edit self,
  run: Run,
  operator: Operator,
  first: Value,
  second: Value,
) -> Value {
  claim every trial: Trial {
    if succeeds and @leads_to(trial) and run.fits(trial) {
      identical(
        trial.scene.operate(operator, first.meaning(trial), second.meaning(trial)),
        result.meaning(trial),
      )
    }
  }

  match operator {
    :less => boolean(@holds(run, first, :less, second))
    :less_or_equal =>
      boolean(@holds(run, first, :less, second) or @holds(run, first, :equal, second))
    :equal => boolean(@are_equal(run, first, second))
    :compare => {
      if @holds(run, first, :less_nan_first, second) { return integer(-1) }
      boolean(@holds(run, second, :less_nan_first, first))
    }
  }
}

pub fn Machine.holds(edit self, run: Run, first: Value, relation: Relation, second: Value) -> Bool {
  claim every trial: Trial {
    if succeeds and @leads_to(trial) and run.fits(trial) {
      (x, y) = (trial.scene.scalar(first.meaning(trial)), trial.scene.scalar(second.meaning(trial)))
      result == relates(x, relation, y)
    }
  }

  x = @scalar_or_setting(run, first)
  if x is :setting(compared) and second is :place(_, _) | :position(_) { fail dependence(compared) }
  y = @scalar_or_setting(run, second)
  field = match (x, y) {
    (:setting(outside), :constant(constant)) => {
      order: Order = if relation is :equal { :equal } else { :below }
      return @combination.decide(outside, Question { order, constant })
    }
    (:constant(constant), :setting(outside)) => {
      order: Order = if relation is :equal { :equal } else { :above }
      return @combination.decide(outside, Question { order, constant })
    }
    (:setting(outside), _) | (_, :setting(outside)) => fail dependence(outside)
    (:constant(a), :constant(b)) => return if relation is :equal { a == b } else { a.is_below(b) }
    (:cell(_, one), :cell(_, other)) if one != other => {
      names = [one, other].map(column => @layout.columns[column].location.label())
      if @layout.columns[one].location == @layout.columns[other].location {
        fail Unsupported { reason: "it lower-cases {names[0]} on just one side of a comparison" }
      }

      fail Unsupported { reason: "it compares {names[0]} with {names[1]}, a different field" }
    }
    (:cell(_, column), _) | (_, :cell(_, column)) => column
    else => panic("a scalar is a constant or a cell")
  }

  test = Test { field, first: @operand(x, field), relation, second: @operand(y, field) }
  run.decide(test)
}

fn Machine.operand(edit self, scalar: Value, column: ColumnId) -> Operand {
  proved require if scalar is :cell(_, id) { id == column }

  claim every trial: Trial {
    if succeeds and @leads_to(trial) {
      trial.pair().operand(result, column) == trial.scene.scalar(scalar.meaning(trial))
    }
  }

  match scalar {
    :cell(:left, _) => :left
    :cell(:right, _) => :right
    :constant(sample) => :constant(u8(@layout.constant(column, sample)))
    else => panic("a scalar is a constant or a cell")
  }
}

pub spec fn Value.meaning(self, trial: Trial) -> GoValue {
  match self {
    :unset => :unset
    :constant(sample) => :scalar(sample)
    :nil => :nil
    :address(target) => :address(target.meaning(trial))
    :place(side, id) => if trial.layout.places.get(id) is some(place) {
      :place(side, place.location)
    } else {
      :unset
    }
    :lowered(side, id) => if trial.layout.places.get(id) is some(place) {
      :scalar(lower(trial.scene.casing, trial.scene.contents(side).values.get(place.location)))
    } else {
      :unset
    }
    :cell(side, id) => :scalar(
      cell(row_of(trial.scene.contents(side), trial.scene.casing, trial.layout.columns), id)
    )
    :position(side) => :position(side)
    :outside(outside) => :outside(outside)
    :setting(outside) => :scalar(trial.scene.settings.get(outside))
    :tuple(items) => :tuple(items.map(item => item.meaning(trial)))
  }
}

// Whether the facts are true of the trial's records.
pub spec fn Run.fits(self, trial: Trial) -> Bool {
  every fact in @facts { trial.pair().passes(fact.0) == fact.1 }
}

// Whether the reduction may yet end with the trial's layout and slice.
pub spec fn Machine.leads_to(self, trial: Trial) -> Bool {
  opaque
  not @is_stale
    and trial.is_fair()
    and @combination.allows(trial.scene.settings)
    and is_layout_for(@layout, trial.scene.program)
    and @layout.grows_into(trial.layout)
    and (@slice is none or @slice == trial.scene.slice)
}

pub spec fn Machine.follows(self, earlier: Machine) -> Bool {
  identical(@layout.types, earlier.layout.types)
    and @layout.record_type == earlier.layout.record_type
    and every trial: Trial {
      if @leads_to(trial) { earlier.leads_to(trial) }
    }
}
