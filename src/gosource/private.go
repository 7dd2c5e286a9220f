package gosource

import (
	"go/types"
	"strings"
)

// CanUse says whether the package's code may name a type or a field.
func (pkg *Package) CanUse(object types.Object) bool {
	return object.Pkg() == nil || object.Pkg() == pkg.Types || object.Exported()
}

// CanWrite says whether the package's code may write a type as types.TypeString does.
func (pkg *Package) CanWrite(t types.Type) bool {
	switch t := t.(type) {
	case *types.Named:
		return pkg.canWriteName(t.Obj(), t.TypeArgs())
	case *types.Alias:
		return pkg.canWriteName(t.Obj(), t.TypeArgs())
	case *types.Struct:
		for i := range t.NumFields() {
			if !pkg.CanUse(t.Field(i)) || !pkg.CanWrite(t.Field(i).Type()) {
				return false
			}
		}
	case *types.Map:
		return pkg.CanWrite(t.Key()) && pkg.CanWrite(t.Elem())
	case interface{ Elem() types.Type }:
		return pkg.CanWrite(t.Elem())
	}
	return true
}

func (pkg *Package) canWriteName(name *types.TypeName, arguments *types.TypeList) bool {
	for i := range arguments.Len() {
		if !pkg.CanWrite(arguments.At(i)) {
			return false
		}
	}
	return pkg.CanUse(name) && pkg.canImport(name.Pkg())
}

// Only the code below a/ may import a/internal or a/internal/b.
func (pkg *Package) canImport(other *types.Package) bool {
	if other == nil || other == pkg.Types {
		return true
	}
	at := strings.LastIndex(other.Path()+"/", "/internal/")
	return at < 0 || strings.HasPrefix(pkg.group.importPath+"/", other.Path()[:at+1])
}

// WithoutPrivateAliases returns what an alias stands for, if the package can't write the alias.
func (pkg *Package) WithoutPrivateAliases(t types.Type) types.Type {
	switch t := t.(type) {
	case *types.Alias:
		if !pkg.CanWrite(t) {
			return pkg.WithoutPrivateAliases(t.Rhs())
		}
	case *types.Pointer:
		return types.NewPointer(pkg.WithoutPrivateAliases(t.Elem()))
	}
	return t
}
