package gosource

import (
	"go/ast"
	"go/types"
	"path"
	"reflect"
	"strings"
	"time"
)

// A method is known by the names of its type and itself.
type method struct{ typeName, name string }

func (p *Program) collectMethods() {
	type key struct{ folder, packageName string }
	shared := map[key]map[method]bool{}
	p.methods = map[*types.Package]map[method]bool{}
	for _, pkg := range p.packages {
		k := key{pkg.folder, pkg.Types.Name()}
		if shared[k] == nil {
			shared[k] = map[method]bool{}
		}
		p.methods[pkg.Types] = shared[k]
		for _, file := range pkg.files {
			addMethods(shared[k], file)
		}
	}
}

func addMethods(methods map[method]bool, file *ast.File) {
	for _, decl := range file.Decls {
		if decl, ok := decl.(*ast.FuncDecl); ok && decl.Recv != nil && len(decl.Recv.List) > 0 {
			receiver := strings.Trim(types.ExprString(decl.Recv.List[0].Type), "(*)")
			typeName, _, _ := strings.Cut(receiver, "[")
			methods[method{typeName, decl.Name.Name}] = true
		}
	}
}

var timeTypes = map[string]reflect.Type{
	"time.Time":     reflect.TypeFor[*time.Time](),
	"time.Duration": reflect.TypeFor[*time.Duration](),
	"time.Month":    reflect.TypeFor[*time.Month](),
	"time.Weekday":  reflect.TypeFor[*time.Weekday](),
}

// MayHaveMethod says whether a type has this method in any build. go/types doesn't see those in
// files that are checked apart from the type, or those that standard.go leaves out.
func (p *Program) MayHaveMethod(t types.Type, name string) bool {
	named, ok := types.Unalias(t).(*types.Named)
	if !ok {
		return false
	}
	switch standard := p.StandardName(named.Obj()); {
	case timeTypes[standard] != nil:
		_, has := timeTypes[standard].MethodByName(name)
		return has
	case strings.HasPrefix(standard, "database/sql."):
		return name == "Scan" || name == "Value"
	}
	return p.methods[named.Obj().Pkg()][method{named.Obj().Name(), name}]
}

// PartlyRead returns a type's name if a file that wasn't given may declare methods for it, and
// otherwise nil. None can for a type that's local to a function.
func (p *Program) PartlyRead(t types.Type) *types.TypeName {
	named, ok := types.Unalias(t).(*types.Named)
	if !ok {
		return nil
	}
	name := named.Obj()
	if name.Pkg() == nil || name.Parent() != name.Pkg().Scope() || p.StandardName(name) != "" {
		return nil
	}
	if p.searched[path.Dir(p.Positions.File(name.Pos()).Name())] {
		return nil
	}
	return name
}
