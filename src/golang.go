// The Go side of golang.stet. stet adds its types and a main function to this package.
package main

import (
	"fmt"
	"go/ast"
	"go/constant"
	"go/token"
	"go/types"
	"math/big"
	"path"
	"reflect"
	"slices"
	"strings"
	"time"

	"sortprover/src/gosource"
)

func Find(files []File, takeLookalikes bool) Findings {
	contents, searched := map[string][]byte{}, map[string]bool{}
	for _, file := range files {
		contents[path.Clean(file.Name)] = file.Contents
		if !file.IsNamed {
			searched[path.Dir(file.Name)] = true
		}
	}
	program := gosource.Load(contents, searched)

	var findings Findings
	for _, err := range program.SyntaxErrors {
		findings.Errors = append(findings.Errors, validText(err.Error()))
	}
	program.VisitCandidates(func(function gosource.Candidate) {
		if !function.IsComparison && !takeLookalikes {
			findings.Lookalikes++
			return
		}
		position := program.Positions.PositionFor(function.Node.Pos(), false)
		findings.Comparisons = append(findings.Comparisons, Comparison{
			File:        position.Filename,
			Line:        position.Line,
			Name:        function.Name,
			ReturnsBool: function.ReturnsBool(),
			Code:        translate(program, function),
		})
	})
	slices.SortStableFunc(findings.Comparisons, func(a, b Comparison) int { return strings.Compare(a.File, b.File) })
	return findings
}

func validText(text string) string { return strings.ToValidUTF8(text, "\uFFFD") }

// maxDepth keeps the recursion over a function's syntax within the stack, here and in Stet.
const maxDepth = 500

// maxLevels is how deeply expressions and statements may nest in what's returned to Stet, which
// ends the run at anything deeper. Each case of a switch takes a level.
const maxLevels = 256

func levelsIn(value reflect.Value) (levels int) {
	switch value.Kind() {
	case reflect.Interface:
		levels = levelsIn(value.Elem())
		if t := value.Type(); t == reflect.TypeFor[Expr]() || t == reflect.TypeFor[Statement]() {
			levels++
		}
	case reflect.Struct:
		for i := range value.NumField() {
			levels = max(levels, levelsIn(value.Field(i)))
		}
	case reflect.Slice:
		for i := range value.Len() {
			levels = max(levels, levelsIn(value.Index(i)))
		}
	}
	return levels
}

// A translator turns one comparison into the Program of syntax.stet. It accepts only what it knows,
// and panics with a CodeUnsupported at anything else.
type translator struct {
	source     *gosource.Program
	comparison gosource.Candidate
	functions  []Function
	types      []types.Type
	fieldNames map[string]bool
	depth      int

	// The index of each function that's been reached, or `unfinished`.
	indexes map[*gosource.Function]int

	// The element type of the slice that's indexed, if any.
	elementType types.Type

	// The globals, captured variables and sorter that have been reached.
	outsideVariables []types.Object
}

const unfinished = -1

// A scope translates one function's body.
type scope struct {
	*translator
	function      *gosource.Function
	info          *types.Info
	variables     map[types.Object]int
	variableCount int

	// Each use of a variable so far.
	reads []int

	// An address is kept as the value that it points to, so that value mustn't change.
	addressed, reassigned map[int]bool
}

func translate(source *gosource.Program, comparison gosource.Candidate) (code Code) {
	defer func() {
		if stopped := recover(); stopped != nil {
			unsupported, ok := stopped.(CodeUnsupported)
			if !ok {
				panic(stopped)
			}
			code = unsupported
		}
	}()
	t := &translator{
		source:     source,
		comparison: comparison,
		fieldNames: map[string]bool{},
		indexes:    map[*gosource.Function]int{},
	}
	if !comparison.IsTyped() {
		return t.refuse(comparison.Node.Pos(), "its types aren't known from the files given")
	}
	t.addFunction(comparison.Function)
	recordType, arguments := t.arguments()
	program := Program{RecordType: t.typeID(recordType), Functions: t.functions, Arguments: arguments}
	if program.Types = t.describeTypes(); len(program.Types) < len(t.types) {
		return t.refuse(comparison.Node.Pos(), "its types are too large")
	}
	if levelsIn(reflect.ValueOf(program.Functions)) > maxLevels {
		return t.refuse(comparison.Node.Pos(), "it is nested too deeply")
	}
	program.Variables, program.VariableTypes = t.describeVariables()
	program.Sorts = t.describeSorts()
	for _, each := range source.PointerAssignments(comparison.Function, t.outsideVariables) {
		program.Pointers = append(program.Pointers, PointerAssignment{*describeOutside(each.Pointer), *describeOutside(each.Target)})
	}
	return CodeTranslated{program}
}

func (t *translator) refuse(at token.Pos, format string, values ...any) CodeUnsupported {
	return CodeUnsupported{validText(fmt.Sprintf("%s (%s)", fmt.Sprintf(format, values...), t.fileAndLine(at)))}
}

func (t *translator) fileAndLine(at token.Pos) string {
	position := t.source.Positions.PositionFor(at, false)
	return fmt.Sprintf("%s:%d", position.Filename, position.Line)
}

// enter counts one level of nesting, until the function that it returns is called.
func (t *translator) enter(node ast.Node) func() {
	if t.depth++; t.depth > maxDepth {
		panic(t.refuse(node.Pos(), "it is nested too deeply"))
	}
	return func() { t.depth-- }
}

// arguments says how the comparison is called on two records.
func (t *translator) arguments() (recordType types.Type, arguments []Expr) {
	operands, receiver := t.comparison.Operands(), t.comparison.Signature.Recv()
	if receiver != nil && receiver != operands[0] {
		arguments = append(arguments, t.outside(receiver))
	}
	left, right := operands[0].Type(), operands[1].Type()
	switch {
	case t.elementType != nil && gosource.IsBasic(left, types.IsInteger):
		return t.elementType, append(arguments, ExprPosition{SideLeft}, ExprPosition{SideRight})
	case t.elementType == nil && t.comparison.TakesPositions:
		// It has no records to look at, so a counterexample shows the integers.
		return left, append(arguments, ExprPosition{SideLeft}, ExprPosition{SideRight})
	case types.Identical(left, right):
		return left, append(arguments, ExprRecord{SideLeft}, ExprRecord{SideRight})
	case types.Identical(left, types.NewPointer(right)):
		return right, append(arguments, ExprAddress{ExprRecord{SideLeft}}, ExprRecord{SideRight})
	case types.Identical(types.NewPointer(left), right):
		return left, append(arguments, ExprRecord{SideLeft}, ExprAddress{ExprRecord{SideRight}})
	}
	panic(t.refuse(t.comparison.Node.Pos(), "its two records have different types"))
}

func (t *translator) outside(variable types.Object) Expr {
	if !slices.Contains(t.outsideVariables, variable) {
		t.outsideVariables = append(t.outsideVariables, variable)
	}
	return ExprOutside{variable.Name(), int(variable.Pos())}
}

// describeVariables lists their types apart, so that those can't change what a record's types are
// called, or count towards their limit.
func (t *translator) describeVariables() (all []Variable, variableTypes []Type) {
	apart := &translator{source: t.source, comparison: t.comparison, fieldNames: t.fieldNames}
	for _, variable := range t.outsideVariables {
		name := variable.Name()
		if pkg := variable.Pkg(); pkg != t.comparison.Package.Types {
			name = pkg.Name() + "." + name
		}
		all = append(all, Variable{
			ID:         int(variable.Pos()),
			Name:       name,
			DeclaredAt: validText(t.fileAndLine(variable.Pos())),
			TypeID:     apart.typeID(variable.Type()),
		})
	}
	return all, apart.describeTypes()
}

func (t *translator) describeSorts() (all []Sort) {
	for _, call := range t.comparison.Sorts() {
		all = append(all, Sort{
			Slice:    describeOutside(t.source.SliceOf(t.comparison.Package.Info, call.Args[0])),
			Given:    validText(types.ExprString(call.Args[0])),
			CalledAt: validText(t.fileAndLine(call.Pos())),
		})
	}
	return all
}

func describeOutside(outside *gosource.Outside) *Outside {
	if outside == nil {
		return nil
	}
	described := &Outside{Variable: outside.Variable.Name(), ID: int(outside.Variable.Pos())}
	for _, step := range outside.Steps {
		described.Steps = append(described.Steps, describeStep(step))
	}
	return described
}

func describeStep(step gosource.Step) Step {
	switch step := step.(type) {
	case gosource.FieldStep:
		return StepField{step.Name}
	case gosource.PointeeStep:
		return StepPointee{}
	case gosource.ElementStep:
		return StepElement{step.Index}
	case gosource.AnyElementStep:
		return StepAnyElement{}
	}
	panic("there are no other steps")
}

func (t *translator) addFunction(function *gosource.Function) int {
	if index, ok := t.indexes[function]; index == unfinished {
		panic(t.refuse(function.Node.Pos(), "%s is recursive", function.Name))
	} else if ok {
		return index
	}
	t.indexes[function] = unfinished
	index := len(t.functions)
	t.functions = append(t.functions, Function{})
	s := &scope{
		translator: t,
		function:   function,
		info:       function.Package.Info,
		variables:  map[types.Object]int{},
		addressed:  map[int]bool{},
		reassigned: map[int]bool{},
	}
	if receiver := function.Signature.Recv(); receiver != nil {
		s.declare(receiver)
	}
	for _, param := range variablesOf(function.Signature.Params()) {
		s.declare(param)
	}
	var body []Statement
	for _, result := range variablesOf(function.Signature.Results()) {
		if result.Name() != "" {
			body = append(body, s.declareZero(result))
			s.reassigned[s.variables[result]] = true // Each return assigns to it.
		}
	}
	body = append(body, s.statements(function.Body.List)...)
	for variable := range s.addressed {
		if s.reassigned[variable] {
			panic(t.refuse(function.Node.Pos(), "it takes the address of a variable that it changes"))
		}
	}

	// This comes last, since a call that isn't supported is often a type error too.
	for _, err := range function.Package.TypeErrors {
		if function.Node.Pos() <= err.Pos && err.Pos < function.Node.End() {
			panic(t.refuse(err.Pos, "it has a type error: %s", err.Msg))
		}
	}
	t.functions[index] = Function{VariableCount: s.variableCount, IsGetter: function.IsGetter(), Body: body}
	t.indexes[function] = index
	return index
}

func variablesOf(tuple *types.Tuple) (all []*types.Var) {
	for i := range tuple.Len() {
		all = append(all, tuple.At(i))
	}
	return all
}

// Types

func isBytes(t types.Type) bool {
	return types.Identical(t.Underlying(), types.NewSlice(types.Typ[types.Byte]))
}

// A type parameter isn't one, though its constraint is.
func isInterface(t types.Type) bool { return types.IsInterface(t) && !gosource.IsTypeParameter(t) }

// typeID keeps a private type apart from a public alias of it, since they're printed differently.
func (t *translator) typeID(wanted types.Type) int {
	own := t.comparison.Package
	id := slices.IndexFunc(t.types, func(known types.Type) bool {
		return types.Identical(known, wanted) && own.CanWrite(known) == own.CanWrite(wanted)
	})
	if id < 0 {
		id = len(t.types)
		t.types = append(t.types, wanted)
	}
	return id
}

// maxTypeNameBytes stops a generic type whose parts grow without end, such as a T[P] that points to
// a T[[]P]. Go rejects those, but go/types still gives them out.
const maxTypeNameBytes = 250_000

// describeTypes describes each type that has an id, and gives ids to their parts as it goes. It
// stops early at maxTypeNameBytes.
func (t *translator) describeTypes() (all []Type) {
	own := t.comparison.Package
	qualifier := func(pkg *types.Package) string {
		if pkg == own.Types {
			return ""
		}
		return pkg.Name()
	}
	size := 0
	for id := 0; id < len(t.types); id++ {
		name := validText(types.TypeString(own.WithoutPrivateAliases(t.types[id]), qualifier))
		if size += len(name); size > maxTypeNameBytes {
			break
		}
		all = append(all, Type{
			Name:      name,
			Kind:      t.kindOf(t.types[id]),
			IsPrivate: !own.CanWrite(t.types[id]),
			// A project may have a package sql of its own.
			IsSQLNull: t.source.IsSQLNull(t.types[id]) || strings.HasPrefix(name, "sql.Null"),
		})
	}
	return all
}

func (t *translator) kindOf(described types.Type) Kind {
	if t.source.IsTime(described) {
		return KindTime{}
	}
	switch shape := described.Underlying().(type) {
	case *types.Basic:
		return basicKind(shape)
	case *types.Pointer:
		if gosource.IsKnown(shape.Elem()) {
			return KindPointer{t.typeID(shape.Elem())}
		}
	case *types.Slice:
		if isBytes(shape) {
			return KindBytes{}
		}
	case *types.Struct:
		var fields []Field
		for i := range shape.NumFields() {
			if field := shape.Field(i); t.fieldNames[field.Name()] {
				fields = append(fields, Field{field.Name(), t.typeID(field.Type()), !t.comparison.Package.CanUse(field)})
			}
		}
		return KindStruct{fields}
	}
	return KindOther{}
}

func basicKind(basic *types.Basic) Kind {
	switch {
	case gosource.IsBasic(basic, types.IsBoolean):
		return KindBool{}
	case gosource.IsBasic(basic, types.IsString):
		return KindString{}
	case basic.Kind() == types.Float32:
		return KindFloat32{}
	case basic.Kind() == types.Float64:
		return KindFloat64{}
	case gosource.IsBasic(basic, types.IsInteger) && !gosource.IsBasic(basic, types.IsUntyped):
		unusedBits := 64 - 8*gosource.Sizes.Sizeof(basic)
		if gosource.IsBasic(basic, types.IsUnsigned) {
			return KindInteger{I128{}, I128{Low: ^uint64(0) >> unusedBits}}
		}
		return KindInteger{I128FromInt(-1 << 63 >> unusedBits), I128FromInt((1<<63 - 1) >> unusedBits)}
	}
	return KindOther{}
}

// Statements

// declare makes a variable. For a temporary one, pass nil.
func (s *scope) declare(variable types.Object) int {
	if variable != nil {
		s.variables[variable] = s.variableCount
	}
	s.variableCount++
	return s.variableCount - 1
}

func (s *scope) declareZero(variable types.Object) Statement {
	var zero Expr
	switch t := variable.Type(); {
	case gosource.IsBasic(t, types.IsBoolean|types.IsInteger):
		zero = integer(0)
	case gosource.IsBasic(t, types.IsFloat):
		zero = ExprConstant{SampleFloat{0}}
	case gosource.IsBasic(t, types.IsString):
		zero = ExprConstant{SampleText{}}
	case gosource.IsPointer(t) || isBytes(t):
		zero = ExprNil{}
	case s.source.IsTime(t):
		zero = zeroTime
	default:
		panic(s.refuse(variable.Pos(), "it declares %s without a value", variable.Name()))
	}
	return StatementAssign{[]int{s.declare(variable)}, zero}
}

func (s *scope) statements(list []ast.Stmt) (all []Statement) {
	for _, statement := range list {
		all = append(all, s.statement(statement)...)
	}
	return all
}

func (s *scope) statement(node ast.Stmt) []Statement {
	if node == nil {
		return nil
	}
	defer s.enter(node)()
	switch node := node.(type) {
	case *ast.EmptyStmt:
		return nil
	case *ast.BlockStmt:
		return s.statements(node.List)
	case *ast.ReturnStmt:
		return []Statement{StatementGive{s.results(node)}}
	case *ast.IfStmt:
		return append(s.statement(node.Init), StatementBranch{s.expr(node.Cond), s.statement(node.Body), s.statement(node.Else)})
	case *ast.SwitchStmt:
		return s.switchStatement(node)
	case *ast.DeclStmt:
		return s.declaration(node.Decl.(*ast.GenDecl))
	case *ast.AssignStmt:
		if node.Tok == token.DEFINE || node.Tok == token.ASSIGN {
			return []Statement{s.assignment(node.Lhs, s.tuple(node.Rhs))}
		}
		panic(s.refuse(node.Pos(), "it uses %s", node.Tok))
	case *ast.IncDecStmt:
		panic(s.refuse(node.Pos(), "it uses %s", node.Tok))
	case *ast.BranchStmt:
		panic(s.refuse(node.Pos(), "it uses %s", node.Tok))
	case *ast.ExprStmt:
		panic(s.refuse(node.Pos(), "it runs %s", types.ExprString(node.X)))
	case *ast.ForStmt, *ast.RangeStmt:
		panic(s.refuse(node.Pos(), "it has a loop"))
	}
	panic(s.refuse(node.Pos(), "it has a kind of statement that isn't supported"))
}

func (s *scope) results(node *ast.ReturnStmt) Expr {
	if len(node.Results) > 0 {
		return s.tuple(node.Results)
	}
	var named []Expr
	for _, result := range variablesOf(s.function.Signature.Results()) {
		named = append(named, ExprVariable{s.variables[result]})
	}
	return tupleOf(named)
}

func (s *scope) declaration(decl *ast.GenDecl) (all []Statement) {
	if decl.Tok != token.VAR {
		return nil // go/types has already resolved each use of a constant or a type.
	}
	for _, spec := range decl.Specs {
		spec := spec.(*ast.ValueSpec)
		var names []ast.Expr
		for _, name := range spec.Names {
			names = append(names, name)
			if variable := s.info.Defs[name]; variable != nil && len(spec.Values) == 0 {
				all = append(all, s.declareZero(variable))
			}
		}
		if len(spec.Values) > 0 {
			all = append(all, s.assignment(names, s.tuple(spec.Values)))
		}
	}
	return all
}

func (s *scope) assignment(targets []ast.Expr, value Expr) Statement {
	var variables []int
	for _, target := range targets {
		name, isName := ast.Unparen(target).(*ast.Ident)
		variable, isLocal := s.variables[s.info.Uses[name]]
		if isName && (name.Name == "_" || s.info.Defs[name] != nil) {
			variable = s.declare(s.info.Defs[name])
		} else if isLocal {
			s.reassigned[variable] = true
		} else {
			panic(s.refuse(target.Pos(), "it changes %s", types.ExprString(target)))
		}
		variables = append(variables, variable)
	}
	return StatementAssign{variables, value}
}

// A switch becomes a chain of branches, with its default at the end.
func (s *scope) switchStatement(node *ast.SwitchStmt) []Statement {
	all := s.statement(node.Init)
	tag := integer(1)
	if node.Tag != nil {
		variable := s.declare(nil)
		all = append(all, StatementAssign{[]int{variable}, s.expr(node.Tag)})
		tag = ExprVariable{variable}
	}
	var cases []StatementBranch
	var rest []Statement
	for _, clause := range node.Body.List {
		clause := clause.(*ast.CaseClause)
		matches := integer(0)
		for _, choice := range clause.List {
			defer s.enter(choice)()
			matches = or(matches, s.equal(tag, s.expr(choice), s.info.TypeOf(choice)))
		}
		if clause.List == nil {
			rest = s.statements(clause.Body)
		} else {
			cases = append(cases, StatementBranch{Condition: matches, Yes: s.statements(clause.Body)})
		}
	}
	for _, branch := range slices.Backward(cases) {
		branch.No = rest
		rest = []Statement{branch}
	}
	return append(all, rest...)
}

// Expressions

func integer(n int64) Expr { return ExprConstant{SampleInteger{I128FromInt(n)}} }
func and(x, y Expr) Expr   { return ExprChoose{x, y, integer(0)} }
func or(x, y Expr) Expr    { return ExprChoose{x, integer(1), y} }
func not(x Expr) Expr      { return ExprChoose{x, integer(0), integer(1)} }

var zeroTime = integer(time.Time{}.Unix())

func tupleOf(items []Expr) Expr {
	if len(items) == 1 {
		return items[0]
	}
	return ExprTuple{items}
}

func (s *scope) tuple(nodes []ast.Expr) Expr { return tupleOf(s.exprs(nodes)) }

func (s *scope) exprs(nodes []ast.Expr) (all []Expr) {
	for _, node := range nodes {
		all = append(all, s.expr(node))
	}
	return all
}

func (s *scope) expr(node ast.Expr) Expr {
	defer s.enter(node)()
	readsBefore := len(s.reads)
	translated := s.knownExpr(node)
	switch t := s.info.TypeOf(node); {
	case !gosource.IsKnown(t):
		panic(s.refuse(node.Pos(), "the type of %s isn't known from the files given", types.ExprString(node)))
	case isInterface(t):
		panic(s.refuse(node.Pos(), "%s is an interface", types.ExprString(node)))
	case translated == nil:
		panic(s.refuse(node.Pos(), "it uses %s", types.ExprString(node)))
	case isThreeWay(translated):
		return s.asCall(translated, s.reads[readsBefore:])
	}
	return translated
}

func isThreeWay(expr Expr) bool {
	operation, _ := expr.(ExprOperate)
	_, isCalculation := expr.(ExprCalculate)
	return isCalculation || operation.Operator == OperatorCompare
}

// asCall moves an expression into a function of its own, because reduce.stet puts off a call's
// tests until its result is needed. The variables keep their indexes.
func (s *scope) asCall(expr Expr, reads []int) Expr {
	arguments := slices.Repeat([]Expr{ExprNil{}}, s.variableCount)
	for _, variable := range reads {
		arguments[variable] = ExprVariable{variable}
	}
	s.functions = append(s.functions, Function{VariableCount: s.variableCount, Body: []Statement{StatementGive{expr}}})
	return ExprCall{len(s.functions) - 1, arguments}
}

// knownExpr returns nil if the expression isn't supported.
func (s *scope) knownExpr(node ast.Expr) Expr {
	if known := s.info.Types[node]; known.Value != nil {
		if s.source.IsGuess(s.info, node) {
			return nil
		}
		return constantExpr(known)
	} else if known.IsNil() {
		return ExprNil{}
	}
	switch node := node.(type) {
	case *ast.ParenExpr:
		return s.expr(node.X)
	case *ast.Ident:
		return s.variable(s.info.Uses[node])
	case *ast.SelectorExpr:
		return s.selector(node)
	case *ast.IndexExpr:
		return s.element(node)
	case *ast.StarExpr:
		return ExprDereference{s.expr(node.X)}
	case *ast.UnaryExpr:
		return s.unary(node)
	case *ast.BinaryExpr:
		return s.binary(node)
	case *ast.CallExpr:
		return s.call(node)
	}
	return nil
}

func constantExpr(known types.TypeAndValue) Expr {
	switch {
	case known.Value.Kind() == constant.Unknown:
		return nil
	case gosource.IsBasic(known.Type, types.IsBoolean):
		if constant.BoolVal(known.Value) {
			return integer(1)
		}
		return integer(0)
	case gosource.IsBasic(known.Type, types.IsString):
		return ExprConstant{SampleText{[]byte(constant.StringVal(known.Value))}}
	case gosource.IsBasic(known.Type, types.IsFloat):
		// go/types has already rounded it to its type.
		number, _ := constant.Float64Val(constant.ToFloat(known.Value))
		return ExprConstant{SampleFloat{number}}
	case gosource.IsBasic(known.Type, types.IsInteger):
		if number, ok := new(big.Int).SetString(constant.ToInt(known.Value).ExactString(), 10); ok && number.BitLen() <= 64 {
			wide, _ := I128FromBig(number)
			return ExprConstant{SampleInteger{wide}}
		}
	}
	return nil
}

func (s *scope) variable(object types.Object) Expr {
	if variable, ok := s.variables[object]; ok {
		s.reads = append(s.reads, variable)
		return ExprVariable{variable}
	}
	if _, ok := object.(*types.Var); ok {
		return s.outside(object)
	}
	return nil
}

func (s *scope) selector(node *ast.SelectorExpr) Expr {
	selection := s.info.Selections[node]
	if selection == nil {
		return s.variable(s.info.Uses[node.Sel])
	}
	if selection.Kind() != types.FieldVal {
		return nil
	}
	selected, _ := s.followFields(node, selection)
	return selected
}

// followFields goes through any embedded structs, to the selected field or a method's receiver.
func (s *scope) followFields(node *ast.SelectorExpr, selection *types.Selection) (Expr, types.Type) {
	selected, t, indexes := s.expr(node.X), s.info.TypeOf(node.X), selection.Index()
	s.refuseIfHidden(node, t, len(indexes)-1)
	if selection.Kind() == types.MethodVal {
		indexes = indexes[:len(indexes)-1]
	}
	for _, index := range indexes {
		if gosource.IsPointer(t) {
			selected = ExprDereference{selected}
		}
		field := gosource.Pointee(t).Underlying().(*types.Struct).Field(index)
		selected, t = s.field(selected, field), field.Type()
	}
	return selected, t
}

// refuseIfHidden looks this many levels down for something that go/types couldn't see, and that
// would hide a deeper field or method.
func (s *scope) refuseIfHidden(node *ast.SelectorExpr, t types.Type, levels int) {
	if levels == 0 {
		return
	}
	isCall := s.info.Selections[node].Kind() == types.MethodVal
	if owner := s.source.PartlyParsed(gosource.Pointee(t)); isCall && owner != nil {
		panic(s.refuse(node.Pos(), "a file with a syntax error may declare %s.%s", owner.Name(), node.Sel.Name))
	}
	if owner := s.source.PartlyRead(gosource.Pointee(t)); isCall && owner != nil {
		panic(s.refuse(node.Pos(), "another file may declare %s.%s, so name the whole folder", owner.Name(), node.Sel.Name))
	}
	if s.source.MayHaveMethod(gosource.Pointee(t), node.Sel.Name) {
		panic(s.refuse(node.Pos(), "%s may be a method that isn't known here", types.ExprString(node)))
	}
	fields, ok := gosource.Pointee(t).Underlying().(*types.Struct)
	for i := 0; ok && i < fields.NumFields(); i++ {
		if field := fields.Field(i); field.Embedded() {
			if !gosource.IsKnown(gosource.Pointee(field.Type())) {
				panic(s.refuse(node.Pos(), "%s may belong to an embedded type that isn't known", types.ExprString(node)))
			}
			s.refuseIfHidden(node, field.Type(), levels-1)
		}
	}
}

func (s *scope) field(base Expr, field *types.Var) Expr {
	s.fieldNames[field.Name()] = true
	return ExprField{base, field.Name()}
}

func (s *scope) element(node *ast.IndexExpr) Expr {
	element := ExprElement{s.expr(node.X), s.expr(node.Index)}
	slice, ok := s.info.TypeOf(node.X).Underlying().(*types.Slice)
	if !ok {
		return nil
	}
	if s.elementType == nil {
		s.elementType = slice.Elem()
	} else if !types.Identical(s.elementType, slice.Elem()) {
		panic(s.refuse(node.Pos(), "it indexes slices of different types"))
	}
	return element
}

func (s *scope) unary(node *ast.UnaryExpr) Expr {
	x := s.expr(node.X)
	switch node.Op {
	case token.NOT:
		return not(x)
	case token.SUB:
		return s.calculate(node, ArithmeticSubtract, integer(0), x)
	case token.AND:
		return s.address(x)
	}
	return nil
}

func (s *scope) address(target Expr) Expr {
	root := target
	for field, ok := root.(ExprField); ok; field, ok = root.(ExprField) {
		root = field.Base
	}
	if variable, ok := root.(ExprVariable); ok {
		s.addressed[variable.Index] = true
	}
	return ExprAddress{target}
}

func (s *scope) binary(node *ast.BinaryExpr) Expr {
	x, y := s.expr(node.X), s.expr(node.Y)
	switch node.Op {
	case token.LAND:
		return and(x, y)
	case token.LOR:
		return or(x, y)
	case token.EQL:
		return s.equal(x, y, s.info.TypeOf(node.X))
	case token.NEQ:
		return not(s.equal(x, y, s.info.TypeOf(node.X)))
	case token.LSS:
		return ExprOperate{OperatorLess, x, y}
	case token.GTR:
		return ExprOperate{OperatorLess, y, x}
	case token.LEQ:
		return ExprOperate{OperatorLessOrEqual, x, y}
	case token.GEQ:
		return ExprOperate{OperatorLessOrEqual, y, x}
	case token.ADD:
		return s.calculate(node, ArithmeticAdd, x, y)
	case token.SUB:
		return s.calculate(node, ArithmeticSubtract, x, y)
	case token.MUL:
		return s.calculate(node, ArithmeticMultiply, x, y)
	}
	return nil
}

// equal compares a struct of plain fields, or of such structs, one field at a time.
func (s *scope) equal(x, y Expr, t types.Type) Expr {
	whole := ExprOperate{OperatorEqual, x, y}
	fields, ok := t.Underlying().(*types.Struct)
	if !ok || fields.NumFields() == 0 {
		return whole
	}
	all := integer(1)
	for i := fields.NumFields() - 1; i >= 0; i-- {
		field := fields.Field(i)
		_, isStruct := field.Type().Underlying().(*types.Struct)
		if field.Name() == "_" || !isStruct && !gosource.IsBasic(field.Type(), types.IsOrdered|types.IsBoolean) {
			return whole
		}
		all = and(s.equal(s.field(x, field), s.field(y, field), field.Type()), all)
	}
	return all
}

func (s *scope) calculate(node ast.Expr, arithmetic Arithmetic, x, y Expr) Expr {
	t := s.info.TypeOf(node)
	if !gosource.IsBasic(t, types.IsInteger) {
		return nil
	}
	return ExprCalculate{arithmetic, x, y, s.typeID(t)}
}

func (s *scope) conversion(node *ast.CallExpr) Expr {
	value, from, to := s.expr(node.Args[0]), s.info.TypeOf(node.Args[0]), s.info.TypeOf(node.Fun)
	// A type parameter's underlying type is its constraint, which unlike types can share.
	if types.Identical(from, to) || !gosource.IsTypeParameter(to) && types.Identical(from.Underlying(), to.Underlying()) {
		return value
	}
	return ExprConvert{value, s.typeID(to)}
}

// Calls

func compare(x []Expr) Expr    { return ExprOperate{OperatorCompare, x[0], x[1]} }
func isBefore(x []Expr) Expr   { return ExprOperate{OperatorLess, compare(x), integer(0)} }
func isAfter(x []Expr) Expr    { return ExprOperate{OperatorLess, integer(0), compare(x)} }
func isTied(x []Expr) Expr     { return ExprOperate{OperatorEqual, compare(x), integer(0)} }
func isNaN(x []Expr) Expr      { return not(ExprOperate{OperatorEqual, x[0], x[0]}) }
func isZeroTime(x []Expr) Expr { return isTied([]Expr{x[0], zeroTime}) }

func (s *scope) call(node *ast.CallExpr) Expr {
	if s.info.Types[node.Fun].IsType() && len(node.Args) == 1 {
		return s.conversion(node)
	}
	callee := gosource.ObjectOf(s.info, node.Fun)
	if name := s.source.StandardName(callee); name != "" {
		return s.standardCall(name, node)
	}
	helper := s.source.Declaration(callee)
	if helper == nil || helper.Signature.Variadic() {
		panic(s.refuseCall(node))
	}
	arguments := s.callArguments(node)
	return ExprCall{s.addFunction(helper), arguments}
}

func (s *scope) refuseCall(node *ast.CallExpr) CodeUnsupported {
	return s.refuse(node.Pos(), "it calls %s", types.ExprString(node.Fun))
}

// standardCall has a case for each function that's declared in gosource/standard.go.
func (s *scope) standardCall(name string, node *ast.CallExpr) Expr {
	switch name {
	case "cmp.Compare", "strings.Compare", "bytes.Compare", "(time.Time).Compare":
		return compare(s.callArguments(node))
	case "cmp.Less", "(time.Time).Before":
		return isBefore(s.callArguments(node))
	case "(time.Time).After":
		return isAfter(s.callArguments(node))
	case "bytes.Equal", "(time.Time).Equal":
		return isTied(s.callArguments(node))
	case "(time.Time).IsZero":
		return isZeroTime(s.callArguments(node))
	case "math.IsNaN":
		return isNaN(s.callArguments(node))
	case "cmp.Or":
		return s.firstNonzero(node)
	case "strings.ToLower":
		return s.lower(node)
	}
	panic(s.refuseCall(node))
}

func (s *scope) firstNonzero(node *ast.CallExpr) Expr {
	arguments := s.callArguments(node)
	if !gosource.IsBasic(s.info.TypeOf(node), types.IsInteger|types.IsBoolean) {
		return nil
	}
	return ExprFirstNonzero{arguments}
}

// lower refuses a constant. Only the reduction can tell whether anything else is a field, so that's
// given the reason to use if it isn't.
func (s *scope) lower(node *ast.CallExpr) Expr {
	if len(node.Args) != 1 || s.info.Types[node.Args[0]].Value != nil {
		panic(s.refuseCall(node))
	}
	return ExprLower{s.callArguments(node)[0], s.refuseCall(node).Reason}
}

// callArguments returns any receiver, and then the arguments.
func (s *scope) callArguments(node *ast.CallExpr) (all []Expr) {
	if selector, ok := ast.Unparen(node.Fun).(*ast.SelectorExpr); ok && s.info.Selections[selector] != nil {
		all = append(all, s.receiver(selector))
	}
	all = append(all, s.exprs(node.Args)...)

	signature, ok := s.info.TypeOf(node.Fun).(*types.Signature)
	spreads := node.Ellipsis.IsValid() || slices.ContainsFunc(node.Args, func(argument ast.Expr) bool {
		_, isTuple := s.info.TypeOf(argument).(*types.Tuple)
		return isTuple
	})
	if !ok || spreads || signature.Params().Len() > len(node.Args) {
		panic(s.refuse(node.Pos(), "it uses %s", types.ExprString(node)))
	}
	// A generic helper's own body doesn't show that its values are in interfaces.
	if slices.ContainsFunc(variablesOf(signature.Params()), func(param *types.Var) bool { return isInterface(param.Type()) }) {
		panic(s.refuse(node.Pos(), "%s takes an interface", types.ExprString(node.Fun)))
	}
	return all
}

// receiver adds the & or * that Go lets a method call leave out.
func (s *scope) receiver(node *ast.SelectorExpr) Expr {
	selection := s.info.Selections[node]
	if selection.Kind() != types.MethodVal {
		panic(s.refuse(node.Pos(), "it calls the method expression %s", types.ExprString(node)))
	}
	receiver, t := s.followFields(node, selection)
	switch wantsPointer := gosource.IsPointer(selection.Obj().(*types.Func).Signature().Recv().Type()); {
	case wantsPointer && !gosource.IsPointer(t):
		return s.address(receiver)
	case !wantsPointer && gosource.IsPointer(t):
		return ExprDereference{receiver}
	}
	return receiver
}
