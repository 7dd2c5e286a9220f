// Names the parts of the variables that a comparison reaches outside its records.

// Embedded structs, and the pointers that Go follows by itself, have their steps too.
pub type Step =
  | field(name: Text)
  | pointee
  | element(index: Text)  // The index is a constant, as Go would write it.
  | any_element

// A global, a captured variable or a sorter's receiver, or something inside one. The steps are a
// flat list because golang.go makes these too, and what it returns can't be nested very deeply.
pub data Outside { variable: Text, id: Int, steps: List<Step> = [] }

pub fn Outside.then(self, take step: Step) -> Outside { Outside { ..self, steps: @steps + [step] } }

// What this is a part of, unless it's a whole variable.
pub fn Outside.owner(self) -> Outside? {
  if @steps.is_empty() { return none }
  Outside { variable: @variable, id: @id, steps: copy @steps[..@steps.size - 1] }
}

// The pointer that this follows in its last step, if any.
pub fn Outside.pointer(self) -> Outside? {
  if @steps.last() is some(:pointee) { @owner() } else { none }
}

// The variable and its fields, without the pointers that are followed.
pub fn Outside.label(self) -> Text {
  var label = copy @variable
  for step in @steps {
    if step is :field(name) { label.add(".{name}") }
  }

  label
}
