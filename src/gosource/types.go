package gosource

import "go/types"

// IsKnown is false of a type that go/types couldn't work out.
func IsKnown(t types.Type) bool { return t != nil && t.Underlying() != types.Typ[types.Invalid] }

// IsBasic says whether a type is a basic one of any of these kinds, or is defined from one.
func IsBasic(t types.Type, kinds types.BasicInfo) bool {
	basic, ok := underlying(t).(*types.Basic)
	return ok && basic.Info()&kinds != 0
}

func IsPointer(t types.Type) bool {
	_, ok := underlying(t).(*types.Pointer)
	return ok
}

func IsTypeParameter(t types.Type) bool {
	_, ok := types.Unalias(t).(*types.TypeParam)
	return ok
}

// Pointee returns what a pointer points to. It returns any other type as it is.
func Pointee(t types.Type) types.Type {
	if pointer, ok := t.Underlying().(*types.Pointer); ok {
		return pointer.Elem()
	}
	return t
}

// underlying returns nil for nil, which is the type of an expression that go/types skipped.
func underlying(t types.Type) types.Type {
	if t == nil {
		return nil
	}
	return t.Underlying()
}
