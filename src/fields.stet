// Counts a comparison's fields as a user would. A nil test or a Valid flag counts together with the
// value that it guards, and so does that value in lower case.
import ./layout { Column, ColumnId }
import ./trees { Record, Tree, Value, answer, value_of }

// No bool ranks below false.
const unset: Value = :rank(0)

// The columns that are fields in their own right. The tree has to have ranks.
pub fn counted(columns: [Column], tree: Tree) -> List<ColumnId> {
  claim are_all_fields(result, columns, tree)

  var ids = List<ColumnId>()
  for id in 0..columns.size {
    if find_guarded(columns, tree, id) is none { ids.push(id) }
  }

  ids
}

fn find_guarded(columns: [Column], tree: Tree, guard: ColumnId) -> ColumnId? {
  claim if result is some(id) { id < columns.size and guards(columns, tree, guard, id) }

  column = columns[guard]
  for id, other in columns {
    if column.is_nil_test_of(other) or column.is_lowering_of(other) { return id }
    if is_flag_beside(column, other) {
      if column.role is :sql_flag or is_skipped_when_unset(columns, tree, guard, id) { return id }
    }
  }

  none
}

// Whether the other column is in another field of the flag's struct.
fn is_flag_beside(flag: Column, other: Column) -> Bool {
  flag.role is :flag | :sql_flag
    and flag.location.route is :part(owner, _)
    and other.location.route.is_within(owner)
    and not other.location.route.is_within(flag.location.route)
}

// Whether the field is read neither as it's stored nor in lower case.
fn is_skipped_when_unset(columns: [Column], tree: Tree, flag: ColumnId, field: ColumnId) -> Bool {
  claim if result { is_field_ignored(columns, tree, flag, field) }

  if columns[field].role is :lowered or is_read_when_unset(tree, flag, field) { return false }
  for id, column in columns {
    if column.is_lowering_of(columns[field]) and is_read_when_unset(tree, flag, id) { return false }
  }

  true
}

fn is_read_when_unset(tree: Tree, flag: ColumnId, column: ColumnId) -> Bool {
  claim result or is_ignored_when_unset(tree, flag, column)

  :branch(test, yes, no) = tree else return false
  if test.field == column { return true }
  if test.field == flag and test.holds(unset, unset) {
    return is_read_when_unset(yes, flag, column)
  }

  if test.field == flag { return is_read_when_unset(no, flag, column) }
  is_read_when_unset(yes, flag, column) or is_read_when_unset(no, flag, column)
}

// Whether each column is among `ids`, or else guards another.
pub spec fn are_all_fields(ids: [ColumnId], columns: [Column], tree: Tree) -> Bool {
  every id in 0..columns.size { ids.has(id) or is_guard(columns, tree, id) }
}

spec fn is_guard(columns: [Column], tree: Tree, guard: Int) -> Bool {
  any id in 0..columns.size { guards(columns, tree, guard, id) }
}

spec fn guards(columns: [Column], tree: Tree, guard: Int, id: Int) -> Bool {
  column = columns.get(guard) else return false
  other = columns.get(id) else return false
  route = other.location.route
  is_beside = column.location.route is :part(owner, _)
    and route.passes(owner)
    and not route.passes(column.location.route)
  match column.role {
    :value => false
    :nil_test => column.is_nil_test_on_way_to(other)
    :lowered => other.role is :value and other.location == column.location
    :sql_flag => is_beside
    :flag => is_beside and is_field_ignored(columns, tree, guard, id)
  }
}

spec fn is_field_ignored(columns: [Column], tree: Tree, flag: Int, field: Int) -> Bool {
  stored = columns.get(field) else return false
  stored.role is not :lowered
    and is_ignored_when_unset(tree, flag, field)
    and every id in 0..columns.size {
      if columns[id].is_lowering_of(stored) { is_ignored_when_unset(tree, flag, id) }
    }
}

// Whether no change to `column` alters the answer, while `flag` is false in both records.
spec fn is_ignored_when_unset(tree: Tree, flag: Int, column: Int) -> Bool {
  every a: Record, b: Record, changed_a: Record, changed_b: Record {
    if is_unset_change(a, changed_a, flag, column) and is_unset_change(b, changed_b, flag, column) {
      answer(tree, a, b) == answer(tree, changed_a, changed_b)
    }
  }
}

spec fn is_unset_change(record: Record, changed: Record, flag: Int, column: Int) -> Bool {
  value_of(record, flag) == unset and every id: ColumnId {
    id == column or value_of(changed, id) == value_of(record, id)
  }
}
