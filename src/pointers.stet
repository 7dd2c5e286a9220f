// Finds out whether assignments to pointers can make one variable of two settings.
//
// Any assignment may run at any time, and any number of times. A pointer also keeps what it started
// with, which is taken to be apart from everything else.
import ./outsides { Outside, Step }
import ./settings { Setting }
import ./syntax { PointerAssignment }

// What each pointer that's tracked is known to be given. A list's `n = n.Next` leads to places
// without end, so a target is kept as it's written, and a pointer is tracked only once a question
// has led to it.
type Pointers { targets: Map<Outside, Set<Outside>> }

// Whether two paths can lead to one place, by what's known so far. A no may become a yes when more
// is known of the pointers on the way, of which some may not be tracked yet.
data Meeting { is_possible: Bool, untracked: List<Outside> }

// The names of the first two settings that may be one variable, in the order of a report.
pub fn first_shared(assignments: [PointerAssignment], all: [Setting]) -> (Text, Text)? {
  listed = all.sorted_by(setting => setting.name[..])
  var pointers = Pointers { targets: Map() }
  for at, one in listed {
    for other in listed[at + 1..] {
      loop {
        meeting = pointers.meeting(one.outside, other.outside)
        if meeting.is_possible { return (one.name, other.name) }
        pointers.track(meeting.untracked)
        if not pointers.learn(assignments) { break }
      }
    }
  }

  none
}

fn Pointers.meeting(self, one: Outside, other: Outside) -> Meeting {
  var pending: List<(Outside, Outside)> = [(one, other)], seen = Set<(Outside, Outside)>()
  var untracked = List<Outside>()
  while pending.pop() is some((x, y)) {
    if x == y { return Meeting { is_possible: true, untracked } }

    // Only a pointer's target can lead back to a pair that's been seen.
    (x_pointer, y_pointer) = (x.pointer(), y.pointer())
    if (x_pointer is not none or y_pointer is not none) and not seen.add((x, y)) { continue }
    if x_pointer is some(pointer) {
      match @targets.get(pointer) {
        some(targets) => for target in targets { pending.push((target, y)) }
        none => untracked.push(pointer)
      }
    }

    if y_pointer is some(pointer) {
      match @targets.get(pointer) {
        some(targets) => for target in targets { pending.push((x, target)) }
        none => untracked.push(pointer)
      }
    }

    if owners_of(x, y) is some(owners) { pending.push(owners) }
  }

  Meeting { is_possible: false, untracked }
}

fn Pointers.track(edit self, pointers: [Outside]) {
  for pointer in pointers { _ = @targets.get_or_insert(pointer, Set()) }
}

// Gives each pointer that's tracked the targets of any that it may be. Returns whether one was new.
fn Pointers.learn(edit self, assignments: [PointerAssignment]) -> Bool {
  var is_new = false, done = 0
  while done < @targets.size {
    pointer = copy @targets.key_at(done)
    done += 1
    for assignment in assignments {
      meeting = @meeting(pointer, assignment.pointer)
      @track(meeting.untracked)
      if meeting.is_possible and @targets[pointer].add(assignment.target) {
        is_new = true

        // This gets a chain of copies done in one round.
        if assignment.target.pointer() is some(copied) { @track([copied]) }
      }
    }
  }

  is_new
}

// What has to be one for these to be, if they may be the same part of it.
fn owners_of(one: Outside, other: Outside) -> (Outside, Outside)? {
  if not may_match(try one.steps.last(), try other.steps.last()) { return none }
  (try one.owner(), try other.owner())
}

fn may_match(step: Step, other: Step) -> Bool {
  step == other or (step, other) is (:any_element, :element(_)) | (:element(_), :any_element)
}
