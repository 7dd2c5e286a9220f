// Finds out whether assignments to pointers can make one variable of two settings.
//
// Any assignment may run at any time, and any number of times. A pointer also keeps what it started
// with, which is taken to be apart from everything else.
import ./locations { pointee }
import ./settings { Setting }
import ./syntax { Access, PointerAssignment }

// What each pointer that's been met is known to be given. A list's `n = n.Next` leads to places
// without end, so a target is kept as it's written, and is followed only as far as a question
// needs.
type Pointers { targets: Map<Access, Set<Access>> }

// The names of the first two settings that may be one variable, in the order of a report.
pub fn first_shared(assignments: [PointerAssignment], all: [Setting]) -> (Text, Text)? {
  listed = all.sorted_by(setting => setting.name[..])
  var pointers = Pointers { targets: Map() }
  for at, one in listed {
    for other in listed[at + 1..] {
      loop {
        if pointers.meet(one.outside.access(), other.outside.access()) {
          return (one.name, other.name)
        }

        if not pointers.learn(assignments) { break }
      }
    }
  }

  none
}

// Whether the two can lead to one place, by what's known so far.
fn Pointers.meet(edit self, one: Access, other: Access) -> Bool {
  var pending: List<(Access, Access)> = [(one, other)], seen = Set<(Access, Access)>()
  while pending.pop() is some((x, y)) {
    if x == y { return true }
    if not seen.add((x, y)) { continue }
    for target in @places_for(x) { pending.push((target, y)) }
    for target in @places_for(y) { pending.push((x, target)) }
    if x.steps.last() is some(step) and y.steps.last() is some(peer) and may_match(step, peer) {
      pending.push((owner_of(x), owner_of(y)))
    }
  }

  false
}

// Where else this may be, if its last step follows a pointer. That pointer has then been met.
fn Pointers.places_for(edit self, access: Access) -> List<Access> {
  if access.steps.last() != pointee { return [] }
  @targets.get_or_insert(owner_of(access), Set()).keys()
}

// Gives each pointer that's been met the targets of any that it may be. Returns whether one was
// new.
fn Pointers.learn(edit self, assignments: [PointerAssignment]) -> Bool {
  var is_new = false, done = 0
  while done < @targets.size {
    pointer = copy @targets.key_at(done)
    done += 1
    for assignment in assignments {
      if @meet(pointer, assignment.pointer) and @targets[pointer].add(assignment.target) {
        is_new = true
        _ = @places_for(assignment.target)  // This gets a chain of copies done in one round.
      }
    }
  }

  is_new
}

fn owner_of(part: Access) -> Access {
  Access { ..part, steps: copy part.steps[..part.steps.size - 1] }
}

fn may_match(step: Str, other: Str) -> Bool {
  are_elements = step.starts_with("[") and other.starts_with("[")
  step == other or (are_elements and (step == "[]" or other == "[]"))
}
