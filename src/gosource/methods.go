package gosource

import (
	"go/ast"
	"go/types"
	"reflect"
	"regexp"
	"slices"
	"strings"
	"time"
)

// A method is known by the names of its type and itself.
type method struct{ typeName, name string }

// methodsIn lists a method of an alias under each type that the alias may stand for, too.
func methodsIn(files []*ast.File) map[method]bool {
	methods, aliases := map[method]bool{}, aliasesIn(files)
	var add func(found method)
	add = func(found method) {
		if !methods[found] {
			methods[found] = true
			for _, target := range aliases[found.typeName] {
				add(method{target, found.name})
			}
		}
	}
	for _, file := range files {
		for _, decl := range file.Decls {
			if decl, ok := decl.(*ast.FuncDecl); ok && decl.Recv != nil && len(decl.Recv.List) > 0 {
				add(method{baseName(decl.Recv.List[0].Type), decl.Name.Name})
			}
		}
	}
	return methods
}

func aliasesIn(files []*ast.File) map[string][]string {
	aliases := map[string][]string{}
	for _, file := range files {
		for _, decl := range file.Decls {
			decl, ok := decl.(*ast.GenDecl)
			for i := 0; ok && i < len(decl.Specs); i++ {
				if spec, ok := decl.Specs[i].(*ast.TypeSpec); ok && spec.Assign.IsValid() {
					aliases[spec.Name.Name] = append(aliases[spec.Name.Name], baseName(spec.Type))
				}
			}
		}
	}
	return aliases
}

// baseName turns *Row or (*Row[T]) into Row.
func baseName(written ast.Expr) string {
	name, _, _ := strings.Cut(strings.Trim(types.ExprString(written), "(*)"), "[")
	return name
}

var timeTypes = map[string]reflect.Type{
	"time.Time":     reflect.TypeFor[*time.Time](),
	"time.Duration": reflect.TypeFor[*time.Duration](),
	"time.Month":    reflect.TypeFor[*time.Month](),
	"time.Weekday":  reflect.TypeFor[*time.Weekday](),
}

// MayHaveMethod says whether a type has this method in any build. go/types doesn't see those in
// files that are checked apart from the type, or those that standard.go leaves out.
func (p *Program) MayHaveMethod(t types.Type, name string) bool {
	named, ok := types.Unalias(t).(*types.Named)
	if !ok {
		return false
	}
	switch standard := p.StandardName(named.Obj()); {
	case timeTypes[standard] != nil:
		_, has := timeTypes[standard].MethodByName(name)
		return has
	case strings.HasPrefix(standard, "database/sql."):
		return name == "Scan" || name == "Value"
	}
	pkg := p.checked[named.Obj().Pkg()]
	return pkg != nil && pkg.group.methods[method{named.Obj().Name(), name}]
}

// ownerOf returns a type's name and its package, if any of that package's files may declare methods
// for it. None can for a standard type, or one that's local to a function.
func (p *Program) ownerOf(t types.Type) (*types.TypeName, *group) {
	named, ok := types.Unalias(t).(*types.Named)
	if !ok {
		return nil, nil
	}
	name := named.Obj()
	if name.Pkg() == nil || name.Parent() != name.Pkg().Scope() || p.StandardName(name) != "" {
		return nil, nil
	}
	return name, p.checked[name.Pkg()].group
}

// PartlyRead returns a type's name if a file that wasn't given may declare methods for it, and
// otherwise nil.
func (p *Program) PartlyRead(t types.Type) *types.TypeName {
	if name, g := p.ownerOf(t); name != nil && !p.searched[g.folder] {
		return name
	}
	return nil
}

// PartlyParsed does the same for a file with a syntax error.
func (p *Program) PartlyParsed(t types.Type) *types.TypeName {
	if name, g := p.ownerOf(t); name != nil && len(g.damaged) > 0 {
		return name
	}
	return nil
}

// hasUnparsedMethod goes by the text of the files with a syntax error, since the parser can lose
// all that follows one.
func (p *Program) hasUnparsedMethod(t types.Type, name string) bool {
	owner, g := p.ownerOf(t)
	if owner == nil || len(g.damaged) == 0 {
		return false
	}
	declaration := regexp.MustCompile(`(?m)(^|;)\s*func\s*\(([^()]*[\s*])?` + owner.Name() + `(\[[^()]*\])?\s*\)\s*` + name + `\s*\(`)
	return slices.ContainsFunc(g.damaged, declaration.Match)
}
