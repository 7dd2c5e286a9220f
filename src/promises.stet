// What a verdict says about the translated function itself, run on real records. Only claims use
// this.
import ./ladders { spells }
import ./laws { Style, answer_for, can_be_sorted, is_order }
import ./meaning { Casing, Contents, Scene, is_casing }
import ./model { Model, sorts_all_rows }
import ./rows { Rows }
import ./search { Records, Who, record_of }
import ./settings { SettingValues }
import ./syntax { Program }
import ./trees { Answer }
import ./trials { Trial, is_covered, row_of }

// Whether the function sorts any three records without a panic, whatever their fields hold, under
// any settings that the model's combination allows.
pub spec fn sorts_any_three(program: Program, style: Style, model: Model) -> Bool {
  every three: Three, depth: Size {
    if three.are_covered(model) and is_deep_enough(program, model, three, depth) {
      can_be_sorted(style, (x, y) => outcome(three.scene(program, model, x, y), depth))
    }
  }
}

// Whether the function answers as the tree does, for any records that hold the samples found.
pub spec fn replays(program: Program, model: Model, found: Records) -> Bool {
  every three: Three, x: Who, y: Who, depth: Size {
    if three.are_covered(model) and three.hold(model, found) {
      three.scene(program, model, x, y).gives(answer_for(model.tree, found, x, y), depth)
    }
  }
}

// Three records, and the settings that they're sorted under.
spec data Three { settings: SettingValues, casing: Casing, a: Contents, b: Contents, c: Contents }

spec fn Three.record(self, who: Who) -> Contents {
  match who {
    :a => @a
    :b => @b
    :c => @c
  }
}

spec fn Three.scene(self, program: Program, model: Model, left: Who, right: Who) -> Scene {
  Scene {
    program,
    settings: @settings,
    casing: @casing,
    slice: model.slice,
    left: @record(left),
    right: @record(right),
  }
}

spec fn Three.are_covered(self, model: Model) -> Bool {
  model.combination.allows(@settings)
    and is_casing(@casing)
    and is_covered(@a, @casing, model.layout)
    and is_covered(@b, @casing, model.layout)
    and is_covered(@c, @casing, model.layout)
}

spec fn Three.hold(self, model: Model, found: Records) -> Bool {
  every who: Who {
    spells(
      row_of(@record(who), @casing, model.layout.columns),
      record_of(found, who),
      model.ladders,
    )
  }
}

spec fn is_deep_enough(program: Program, model: Model, three: Three, depth: Int) -> Bool {
  every x: Who, y: Who {
    not three.scene(program, model, x, y).answer(depth) fails :too_deep
  }
}

// An unsupported step counts against a pass, as a panic does.
spec fn outcome(scene: Scene, depth: Int) -> Answer {
  scene.answer(depth) catch _ { Answer.panics }
}

pub proof fn order_sorts_any_three(program: Program, style: Style, model: Model) {
  require model.is_of(program), is_order(style, model.tree, model.domains)
  claim sorts_any_three(program, style, model)

  prove every three: Three, depth: Size {
    if three.are_covered(model) and is_deep_enough(program, model, three, depth) {
      can_be_sorted(style, (x, y) => outcome(three.scene(program, model, x, y), depth))
    }
  } by {
    order_sorts(program, style, model, three, depth)
  }
}

proof fn order_sorts(program: Program, style: Style, model: Model, three: Three, depth: Size) {
  require model.is_of(program), is_order(style, model.tree, model.domains)
  require three.are_covered(model), is_deep_enough(program, model, three, depth)
  claim can_be_sorted(style, (x, y) => outcome(three.scene(program, model, x, y), depth))

  columns = model.layout.columns
  values = Rows {
    a: row_of(three.a, three.casing, columns),
    b: row_of(three.b, three.casing, columns),
    c: row_of(three.c, three.casing, columns),
  }

  sorts_all_rows(model, style, values)
  prove every x: Who, y: Who {
    outcome(three.scene(program, model, x, y), depth)
      == values.pair(columns, x, y).answer(model.unranked)
  } by {
    trial = Trial { scene: three.scene(program, model, x, y), layout: model.layout }
    prove identical(trial.pair(), values.pair(columns, x, y))
    prove trial.scene.gives(trial.pair().answer(model.unranked), depth)
  }
}

pub proof fn any_records_replay(program: Program, model: Model) {
  require model.is_of(program)
  claim every found: Records { replays(program, model, found) }

  prove every found: Records, three: Three, x: Who, y: Who, depth: Size {
    if three.are_covered(model) and three.hold(model, found) {
      three.scene(program, model, x, y).gives(answer_for(model.tree, found, x, y), depth)
    }
  } by {
    trial = Trial { scene: three.scene(program, model, x, y), layout: model.layout }
    (left, right) = (record_of(found, x), record_of(found, y))
    ladders.samples_answer_alike(
      model.tree,
      model.unranked,
      model.ladders,
      trial.pair(),
      left,
      right,
    )
  }
}
