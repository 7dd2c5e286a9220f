// The part of Go that can be checked, with names and types resolved. Nothing in it can change a
// record, and every function returns.
import ./outsides { Outside }
import ./samples { Sample }

// An index into a Program's types.
pub type TypeId = Size

pub data Type {
  name: Text,  // This is the type as the comparison's own package would write it.
  kind: Kind,
  is_private: Bool = false,  // The type is declared in a way that only another package may write.
  is_sql_null: Bool = false,
}

pub type Kind =
  | bool
  | integer(low: i128, high: i128)
  | float32
  | float64
  | string
  | bytes
  | time
  | pointer(target: TypeId)
  | struct(fields: List<Field>)  // Only the fields whose names the program mentions are listed.
  | other

// A field that `is_private` belongs to another package, which doesn't export it.
pub data Field { name: Text, type_id: TypeId, is_private: Bool = false }

pub type Side = left | right

// `compare` gives -1, 0 or 1, as cmp.Compare does. It also orders byte slices and times.
pub type Operator = less | less_or_equal | equal | compare

pub type Arithmetic = add | subtract | multiply

// Go has no constant -0.
pub type Constant = Sample where not (it is :float(x) and x.bits() == 1 << 63)

pub type Expr =
  | constant(Constant)  // A bool is the integer 0 or 1.
  | nil
  | variable(index: Size)
  | record(side: Side)
  | position(side: Side)          // Where a record is in a slice, as for sort.Slice.
  | outside(name: Text, id: Int)  // A global, a captured variable or a sorter's receiver.
  | element(slice: Expr, index: Expr)
  | field(base: Expr, name: Text)
  | dereference(pointer: Expr)
  | address(target: Expr)
  | choose(condition: Expr, yes: Expr, no: Expr)  // This stands for &&, || and !.
  | operate(operator: Operator, first: Expr, second: Expr)
  | calculate(arithmetic: Arithmetic, first: Expr, second: Expr, type_id: TypeId)
  | convert(value: Expr, type_id: TypeId)
  | lower(value: Expr, refusal: Text)  // strings.ToLower, and what to say if it isn't given a field
  | first_nonzero(items: List<Expr>)   // cmp.Or
  | call(function: Size, arguments: List<Expr>)
  | tuple(items: List<Expr>)

pub type Statement =
  | assign(variables: List<Size>, value: Expr)  // Several variables take a tuple.
  | branch(condition: Expr, yes: List<Statement>, no: List<Statement>)
  | give(result: Expr)

// The receiver and the parameters are the first variables.
// A getter's test of the whole record isn't a sign that nil records are sorted.
pub data Function { variable_count: Size, is_getter: Bool, body: List<Statement> }

// What an `outside` with this id refers to. Its name is as the comparison's own package would write
// it, and its type is among the program's `variable_types`.
pub data Variable { id: Int, name: Text, declared_at: Text, type_id: TypeId }

// `o := &q.Order` has the target q.Order, and `o := p` has the target *p.
pub data PointerAssignment { pointer: Outside, target: Outside }

// A call of sort.Slice or the like. `given` is its first argument, as that's written. `slice` is
// the variable or field that has the same records at the same positions, if there is one.
pub data Sort { slice: Outside?, given: Text, called_at: Text }

// The comparison is the first function, called with `arguments`.
pub data Program {
  types: List<Type>,
  record_type: TypeId,
  functions: List<Function>,
  arguments: List<Expr>,
  variables: List<Variable>,
  variable_types: List<Type>,  // This is cut short if the types are too large.
  sorts: List<Sort>,  // Those that it's handed to, if it's a literal and they're beside it.
  pointers: List<PointerAssignment>,  // Those that can change where its variables lead.
}
