package gosource

import (
	"go/ast"
	"go/parser"
	"go/types"
)

// The parts of Go's standard library that a comparison may use. Declaring them here means that
// the answers don't depend on which Go is installed, or whether one is.
var standardPackages = map[string]string{
	"cmp": `package cmp
		type Ordered interface {
			~int | ~int8 | ~int16 | ~int32 | ~int64 |
			~uint | ~uint8 | ~uint16 | ~uint32 | ~uint64 | ~uintptr | ~float32 | ~float64 | ~string
		}
		func Compare[T Ordered](x, y T) int { panic(0) }
		func Less[T Ordered](x, y T) bool { panic(0) }
		func Or[T comparable](values ...T) T { panic(0) }`,

	"strings": `package strings
		func Compare(a, b string) int
		func ToLower(s string) string`,

	"bytes": `package bytes
		func Compare(a, b []byte) int
		func Equal(a, b []byte) bool`,

	"math": `package math
		const (
			MaxInt, MinInt = MaxInt64, MinInt64
			MaxInt8, MinInt8 = 1<<7 - 1, -1 << 7
			MaxInt16, MinInt16 = 1<<15 - 1, -1 << 15
			MaxInt32, MinInt32 = 1<<31 - 1, -1 << 31
			MaxInt64, MinInt64 = 1<<63 - 1, -1 << 63
			MaxUint, MaxUint8, MaxUint16 = MaxUint64, 1<<8 - 1, 1<<16 - 1
			MaxUint32, MaxUint64 = 1<<32 - 1, 1<<64 - 1
			MaxFloat32 = 0x1p127 * (1 + (1 - 0x1p-23))
			MaxFloat64 = 0x1p1023 * (1 + (1 - 0x1p-52))
			SmallestNonzeroFloat32 = 0x1p-126 * 0x1p-23
			SmallestNonzeroFloat64 = 0x1p-1022 * 0x1p-52
		)
		func IsNaN(f float64) bool`,

	"time": `package time
		type Duration int64
		const (
			Nanosecond Duration = 1
			Microsecond = 1000 * Nanosecond
			Millisecond = 1000 * Microsecond
			Second = 1000 * Millisecond
			Minute = 60 * Second
			Hour = 60 * Minute
		)
		type Month int
		const (
			January Month = 1 + iota
			February; March; April; May; June; July; August; September; October; November; December
		)
		type Weekday int
		const (
			Sunday Weekday = iota
			Monday; Tuesday; Wednesday; Thursday; Friday; Saturday
		)
		type Time struct{ wall uint64; loc *struct{} }
		func (Time) Before(Time) bool
		func (Time) After(Time) bool
		func (Time) Equal(Time) bool
		func (Time) Compare(Time) int
		func (Time) IsZero() bool`,

	"database/sql": `package sql
		import "time"
		type NullBool struct { Bool bool; Valid bool }
		type NullByte struct { Byte byte; Valid bool }
		type NullFloat64 struct { Float64 float64; Valid bool }
		type NullInt16 struct { Int16 int16; Valid bool }
		type NullInt32 struct { Int32 int32; Valid bool }
		type NullInt64 struct { Int64 int64; Valid bool }
		type NullString struct { String string; Valid bool }
		type NullTime struct { Time time.Time; Valid bool }
		type Null[T any] struct { V T; Valid bool }`,
}

func (p *Program) addStandardPackages() {
	p.standard = map[string]*Package{}
	for importPath, source := range standardPackages {
		file, err := parser.ParseFile(p.Positions, importPath, source, parser.SkipObjectResolution)
		if err != nil {
			panic(err)
		}
		p.standard[importPath] = &Package{group: &group{}, importPath: importPath, files: []*ast.File{file}}
	}
}

// StandardName returns a name such as "cmp.Compare" or "(time.Time).Before" for one of the
// functions or types above, and "" for anything else.
func (p *Program) StandardName(object types.Object) string {
	if object == nil || object.Pkg() == nil {
		return ""
	}
	importPath := object.Pkg().Path()
	if standard := p.standard[importPath]; standard == nil || standard.Types != object.Pkg() {
		return ""
	}
	if function, ok := object.(*types.Func); ok {
		return function.FullName()
	}
	return importPath + "." + object.Name()
}

// IsTime is true of time.Time, and of a type that's defined from it.
func (p *Program) IsTime(t types.Type) bool {
	pkg := p.standard["time"].Types
	return pkg != nil && types.Identical(t.Underlying(), pkg.Scope().Lookup("Time").Type().Underlying())
}

// IsSQLNull is true of each sql.Null…, and of an alias of one or a type that's defined from one.
// Those all share its fields.
func (p *Program) IsSQLNull(t types.Type) bool {
	fields, ok := t.Underlying().(*types.Struct)
	return ok && fields.NumFields() > 0 && fields.Field(0).Pkg() == p.standard["database/sql"].Types
}
