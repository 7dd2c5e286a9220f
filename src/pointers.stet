// Finds out whether assignments to pointers can make one variable of two settings.
//
// Any assignment may run at any time, and any number of times. A pointer also keeps what it started
// with, which is taken to be apart from everything else.
import ./outsides { Outside, Step }
import ./settings { Setting }
import ./syntax { PointerAssignment }

// What each pointer that's been met is known to be given. A list's `n = n.Next` leads to places
// without end, so a target is kept as it's written, and is followed only as far as a question
// needs.
type Pointers { targets: Map<Outside, Set<Outside>> }

// The names of the first two settings that may be one variable, in the order of a report.
pub fn first_shared(assignments: [PointerAssignment], all: [Setting]) -> (Text, Text)? {
  listed = all.sorted_by(setting => setting.name[..])
  var pointers = Pointers { targets: Map() }
  for at, one in listed {
    for other in listed[at + 1..] {
      loop {
        if pointers.meet(one.outside, other.outside) { return (one.name, other.name) }

        if not pointers.learn(assignments) { break }
      }
    }
  }

  none
}

// Whether the two can lead to one place, by what's known so far.
fn Pointers.meet(edit self, one: Outside, other: Outside) -> Bool {
  var pending: List<(Outside, Outside)> = [(one, other)], seen = Set<(Outside, Outside)>()
  while pending.pop() is some((x, y)) {
    if x == y { return true }
    if not seen.add((x, y)) { continue }
    for target in @places_for(x) { pending.push((target, y)) }
    for target in @places_for(y) { pending.push((x, target)) }
    if owners_of(x, y) is some(owners) { pending.push(owners) }
  }

  false
}

// Where else this may be, if its last step follows a pointer. That pointer has then been met.
fn Pointers.places_for(edit self, place: Outside) -> List<Outside> {
  pointer = place.pointer() else return []
  @targets.get_or_insert(pointer, Set()).keys()
}

// Gives each pointer that's been met the targets of any that it may be. Returns whether one was
// new.
fn Pointers.learn(edit self, assignments: [PointerAssignment]) -> Bool {
  var is_new = false, done = 0
  while done < @targets.size {
    pointer = copy @targets.key_at(done)
    done += 1
    for assignment in assignments {
      if @meet(pointer, assignment.pointer) and @targets[pointer].add(assignment.target) {
        is_new = true
        _ = @places_for(assignment.target)  // This gets a chain of copies done in one round.
      }
    }
  }

  is_new
}

// What has to be one for these to be, if they may be the same part of it.
fn owners_of(one: Outside, other: Outside) -> (Outside, Outside)? {
  if not may_match(try one.steps.last(), try other.steps.last()) { return none }
  (try one.owner(), try other.owner())
}

fn may_match(step: Step, other: Step) -> Bool {
  step == other or (step, other) is (:any_element, :element(_)) | (:element(_), :any_element)
}
