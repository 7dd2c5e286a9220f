package gosource

import (
	"go/ast"
	"go/token"
	"go/types"
	"regexp"
)

// A Function is a declared function, a method or a function literal.
type Function struct {
	Name      string
	Package   *Package
	Node      ast.Node
	Body      *ast.BlockStmt
	Signature *types.Signature

	// Object is nil for a literal.
	Object *types.Func
}

// IsTyped is false if go/types skipped the function, or couldn't work out its result's type.
func (f *Function) IsTyped() bool {
	if literal, ok := f.Node.(*ast.FuncLit); ok && f.Package.Info.TypeOf(literal) == nil {
		return false
	}
	return !f.hasUnknownResult()
}

// result returns nil unless the function has just one.
func (f *Function) result() types.Type {
	if f.Signature.Results().Len() != 1 {
		return nil
	}
	return f.Signature.Results().At(0).Type()
}

func (f *Function) hasUnknownResult() bool { return f.result() != nil && !IsKnown(f.result()) }

// Declaration returns nil unless the object is a function whose body was given.
func (p *Program) Declaration(object types.Object) *Function {
	if object == nil || p.checked[object.Pkg()] == nil {
		return nil
	}
	return p.checked[object.Pkg()].declarations[object]
}

func (pkg *Package) collectFunctions() {
	for _, file := range pkg.files {
		for _, decl := range file.Decls {
			pkg.functions = append(pkg.functions, pkg.functionsIn(decl)...)
		}
	}
	pkg.declarations = map[types.Object]*Function{}
	for _, function := range pkg.functions {
		if function.Object != nil {
			pkg.declarations[function.Object] = function
		}
	}
}

func (pkg *Package) functionsOfFile(file *ast.File) (all []*Function) {
	for _, f := range pkg.functions {
		if file.Pos() <= f.Node.Pos() && f.Node.End() <= file.End() {
			all = append(all, f)
		}
	}
	return all
}

func (pkg *Package) functionsIn(decl ast.Decl) (all []*Function) {
	literalName := "func literal"
	if decl, ok := decl.(*ast.FuncDecl); ok && decl.Body != nil {
		name := declaredName(decl)
		literalName += " in " + name
		if object, ok := pkg.Info.Defs[decl.Name].(*types.Func); ok {
			all = append(all, &Function{name, pkg, decl, decl.Body, object.Signature(), object})
		}
	}
	ast.Inspect(decl, func(node ast.Node) bool {
		if literal, ok := node.(*ast.FuncLit); ok {
			signature, ok := pkg.Info.TypeOf(literal).(*types.Signature)
			if !ok {
				signature = writtenSignature(literal.Type)
			}
			all = append(all, &Function{literalName, pkg, literal, literal.Body, signature, nil})
		}
		return true
	})
	return all
}

// writtenSignature goes by how the types are spelled. It's for the code that go/types skips, such
// as a map's entry whose key is unknown.
func writtenSignature(written *ast.FuncType) *types.Signature {
	unknown := map[string]types.Type{}
	typeNamed := func(name string) types.Type {
		if builtIn, ok := types.Universe.Lookup(name).(*types.TypeName); ok {
			return builtIn.Type()
		}
		if unknown[name] == nil {
			unknown[name] = types.NewNamed(types.NewTypeName(token.NoPos, nil, name, nil), types.Typ[types.Invalid], nil)
		}
		return unknown[name]
	}
	tuple := func(fields *ast.FieldList) *types.Tuple {
		if fields == nil {
			return nil
		}
		var all []*types.Var
		for _, field := range fields.List {
			for range max(len(field.Names), 1) {
				all = append(all, types.NewParam(field.Pos(), nil, "", typeNamed(types.ExprString(field.Type))))
			}
		}
		return types.NewTuple(all...)
	}
	return types.NewSignatureType(nil, nil, nil, tuple(written.Params), tuple(written.Results), false)
}

func declaredName(decl *ast.FuncDecl) string {
	if decl.Recv == nil || len(decl.Recv.List) == 0 {
		return decl.Name.Name
	}
	receiver := decl.Recv.List[0].Type
	if pointer, ok := receiver.(*ast.StarExpr); ok {
		receiver = pointer.X
	}
	return types.ExprString(receiver) + "." + decl.Name.Name
}

// ReturnsBool tells a "less" function from one that returns a number.
func (f *Function) ReturnsBool() bool { return IsBasic(f.result(), types.IsBoolean) }

// The first word of GetID, has_id and HASNote is Get or Has, but that of Hash and HASH isn't.
var startsWithGetOrHas = regexp.MustCompile(`^_*(([Gg]et|[Hh]as)($|\P{Ll})|(GET|HAS)($|\PL|\p{Lu}\p{Ll}))`)

// IsGetter is true of a method with no parameters, unless it's a test such as IsNull.
func (f *Function) IsGetter() bool {
	if f.Signature.Recv() == nil || f.Signature.Params().Len() > 0 {
		return false
	}
	return !f.ReturnsBool() || startsWithGetOrHas.MatchString(f.Object.Name())
}

// mayCompare is false of a function that isn't a comparison, whatever its unknown types are.
func (f *Function) mayCompare() bool {
	isSigned := IsBasic(f.result(), types.IsInteger) && !IsBasic(f.result(), types.IsUnsigned)
	count := f.Signature.Params().Len()
	return (f.ReturnsBool() || isSigned || f.hasUnknownResult()) &&
		(count == 2 || count == 1 && f.Signature.Recv() != nil) && !f.Signature.Variadic()
}

// Operands returns the two parameters that are compared, of which the first may be the receiver.
// It returns nil if the function can't have a comparison's parameters and result.
func (f *Function) Operands() []*types.Var {
	if !f.mayCompare() {
		return nil
	}
	receiver, params := f.Signature.Recv(), f.Signature.Params()
	switch {
	case params.Len() == 2 && types.Identical(params.At(0).Type(), params.At(1).Type()):
		return []*types.Var{params.At(0), params.At(1)}
	case params.Len() == 1 && isPeer(receiver.Type(), params.At(0).Type()):
		return []*types.Var{receiver, params.At(0)}
	}
	return nil
}

// isPeer says whether a parameter may hold another value like the receiver. An interface may, as
// in Less(than btree.Item), and so may a type that isn't known.
func isPeer(receiver, param types.Type) bool {
	return types.Identical(Pointee(receiver), Pointee(param)) || types.IsInterface(param) || !IsKnown(param)
}
