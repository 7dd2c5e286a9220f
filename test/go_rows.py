"""The record, helpers and settings that the functions of against_go.py are generated from."""
import calendar


def plain(field):
    return [
        f"if a.{field} != b.{field} {{ if a.{field} < b.{field} {{ return -1 }}; return 1 }}",
        f"switch {{ case a.{field} > b.{field}: return -1; case a.{field} < b.{field}: return 1 }}",
    ]


def by(call):
    return [f"if c := {call}; c != 0 {{ return c }}", f"if c := cmp.Or(0, {call}); c != 0 {{ return -c }}"]


def special_first(test):
    a, b = test.replace("$", "a"), test.replace("$", "b")
    return f"if {a} && !({b}) {{ return -1 }}; if !({a}) && {b} {{ return 1 }}; "


def floats(field):
    nan_first = special_first(f"math.IsNaN(float64($.{field}))")
    return by(f"cmp.Compare(a.{field}, b.{field})") + [nan_first + plain(field)[1]]


class Field:
    """One field of Row, with correct steps that compare it, conditions on it, and values to try.

    `into_variables` adds a step that reads it into x and y, which otherwise keep their zero value.
    That's the condition for reading it, and a call that compares those.
    """

    def __init__(self, name, go_type, steps, conditions, values, into_variables=None, is_embedded=False):
        self.name, self.go_type, self.steps, self.conditions, self.values = name, go_type, steps, conditions, values
        self.declaration = go_type if is_embedded else f"{name} {go_type}"
        if into_variables:
            is_read, call = into_variables
            reads = "; ".join(f"if {is_read} {{ {variable} = $.{name} }}".replace("$", side) for side, variable in ("ax", "by"))
            self.steps = steps + [f"{{ var x, y {go_type}; {reads}; {by(call)[0]} }}"]


def by_name(*fields):
    return {field.name: field for field in fields}


TIMES = ["time.Time{}.Add(-1)", "time.Time{}", "time.Unix(0, 0)", "time.Unix(0, 1)", "time.Unix(0, 1).UTC()", "time.Unix(9, 0)"]

PLAIN_FIELDS = by_name(
    Field(
        "ID", "int",
        plain("ID") + by("cmp.Compare(a.ID, b.ID)") + [special_first("$.ID == 0") + plain("ID")[0]],
        ["$.ID < $.ID", "$.ID == $.ID", "$.ID > 0", "$.ID <= 2", "$.ID < math.MaxInt"],
        ["-2", "-1", "0", "1", "2", "3", "4", "math.MaxInt"],
        into_variables=("$.ID > 2", "cmp.Compare(x, y)"),
    ),
    Field(
        "Kind", "Kind",
        plain("Kind") + by("a.Kind.rank() - b.Kind.rank()"),
        ["$.Kind < $.Kind", "$.Kind >= 0", "$.Kind > 253", "$.Kind.rank() < $.Kind.rank()", "int($.Kind) < 300"],
        ["0", "1", "2", "3", "4", "254", "255"],
    ),
    Field(
        "Name", "string",
        plain("Name") + by("strings.Compare(a.Name, b.Name)") + [special_first('$.Name != ""') + plain("Name")[0]],
        ["$.Name < $.Name", "$.Name != $.Name", '$.Name <= ""', '$.Name < "\\x00"', '$.Name > "m"'],
        ['""', '"\\x00"', '"a"', '"b"', '"m"', '"x"', '"y"'],
        into_variables=('$.Name > "m"', "cmp.Compare(x, y)"),
    ),
    Field(
        "Done", "bool",
        [special_first("$.Done")] + by("number(a.Done) - number(b.Done)"),
        ["$.Done", "$.Done != $.Done"],
        ["false", "true"],
        into_variables=("$.Done", "number(x) - number(y)"),
    ),
    Field(
        "Score", "float64",
        floats("Score"),
        ["$.Score < $.Score", "$.Score >= $.Score", "$.Score != $.Score", "$.Score == 0", "cmp.Less($.Score, $.Score)",
         "$.Score == math.SmallestNonzeroFloat64"],
        ["math.NaN()", "-1", "math.Copysign(0, -1)", "0", "1", "2", "math.Inf(1)"],
        into_variables=("$.Score != 0", "cmp.Compare(x, y)"),
    ),
    Field(
        "Weight", "float32",
        floats("Weight"),
        ["$.Weight < $.Weight", "$.Weight == 0.1", "float64($.Weight) == 0.1", "$.Weight > math.MaxFloat32",
         "$.Weight == math.SmallestNonzeroFloat32"],
        ["float32(math.NaN())", "0", "0.1", "1", "2", "float32(math.Inf(1))"],
    ),
    Field(
        "Data", "[]byte",
        by("bytes.Compare(a.Data, b.Data)") + [special_first("$.Data == nil") + plain("Data")[0].replace("a.Data", "string(a.Data)").replace("b.Data", "string(b.Data)")],
        ["$.Data == nil", "bytes.Equal($.Data, $.Data)", "bytes.Compare($.Data, $.Data) < 0", 'string($.Data) == ""'],
        ["nil", "[]byte{}", "[]byte{0}", "[]byte{1}", "[]byte{255}"],
        into_variables=("$.Data != nil", "bytes.Compare(x, y)"),
    ),
    Field(
        "At", "time.Time",
        by("a.At.Compare(b.At)") + ["if !a.At.Equal(b.At) { if a.At.Before(b.At) { return -1 }; return 1 }"],
        ["$.At.IsZero()", "$.At.After($.At)", "$.At.Equal($.At)"],
        TIMES,
        into_variables=("!$.At.IsZero()", "x.Compare(y)"),
    ),
    Field(
        "Rank", "*int",
        by("nullsLast(a.Rank, b.Rank)") + [special_first("$.Rank == nil") + "if a.Rank != nil && *a.Rank != *b.Rank { return cmp.Compare(*a.Rank, *b.Rank) }"],
        ["$.Rank == nil", "*$.Rank < *$.Rank", "nullsLast($.Rank, $.Rank) < 0"],
        ["nil", "&[]int{0}[0]", "&[]int{0}[0]", "&[]int{1}[0]", "&[]int{2}[0]"],
        into_variables=("$.Rank != nil", "nullsLast(x, y)"),
    ),
    Field(
        "Owner", "*Owner",
        by("strings.Compare(a.Owner.GetName(), b.Owner.GetName())") + plain("Owner.Name"),
        ["$.Owner != nil", "$.Owner.Name < $.Owner.Name", "$.Owner.GetName() == $.Owner.GetName()"],
        ["nil", "&Owner{}", '&Owner{"a"}', '&Owner{"b"}', '&Owner{"c"}'],
    ),
    Field(
        "Count", "sql.NullInt64",
        [special_first("$.Count.Valid") + "if a.Count.Valid { " + step + " }" for step in plain("Count.Int64")],
        ["$.Count.Valid", "$.Count == $.Count", "$.Count.Int64 < $.Count.Int64"],
        [f"sql.NullInt64{{Int64: {n}, Valid: {valid}}}" for n in range(3) for valid in ("false", "true")],
    ),
    Field(
        "Key", "Key",
        plain("Table") + by("cmp.Or(cmp.Compare(a.table(), b.Key.Table), cmp.Compare(a.Key.ID, b.Key.ID))"),
        ["$.Table < $.table()", "$.Key == $.Key", "$.Key.ID < $.Key.ID", "$.Key.ID > 0 && $.ID == 0"],
        [f"Key{{{table}, {id}}}" for table in range(3) for id in range(3)],
        is_embedded=True,
    ),
    Field(
        "Meta", "*Meta",
        plain("Version") + [special_first("$.Meta == nil") + "if a.Meta != nil { " + step + " }" for step in plain("version()")],
        ["$.Meta == nil", "$.Version < $.Meta.Version", "$.version() == $.version()", "$.Version > 126"],
        ["nil"] + [f"&Meta{{{version}}}" for version in (-128, 0, 126, 127)],
        is_embedded=True,
    ),
    Field(
        "Due", "*time.Time",
        by("orZero(a.Due).Compare(orZero(b.Due))"),
        ["$.Due == nil", "orZero($.Due).IsZero()", "orZero($.Due).Before(orZero($.Due))"],
        ["nil"] + [f"&[]time.Time{{{time}}}[0]" for time in TIMES],
    ),
    Field(
        "Made", "Stamp",
        by("time.Time(a.Made).Compare(time.Time(b.Made))"),
        ["time.Time($.Made).IsZero()", "time.Time($.Made).After(time.Time($.Made))"],
        [f"Stamp({time})" for time in TIMES],
        into_variables=("!time.Time($.Made).IsZero()", "time.Time(x).Compare(time.Time(y))"),
    ),
    Field(
        "Span", "Span",
        [
            guard.replace("STEP", step)
            for guard in ("if a.Span != b.Span { STEP }", "switch a.Span { case b.Span: ; default: STEP }")
            for step in plain("Span.From.ID")
        ],
        ["$.Span == $.Span", "$.Span.From.ID < $.Span.From.ID", "$.Span.Open"],
        [f"Span{{Key{{{table}, {id}}}, {is_open}}}" for table, is_open in ((0, "false"), (1, "false"), (0, "true")) for id in range(3)],
    ),
    Field(
        "Day", "time.Weekday",
        [special_first(f"$.Day == time.{day}") + plain("Day")[0] for day in calendar.day_name],
        [f"$.Day < time.{day}" for day in calendar.day_name] + ["$.Day < $.Day"],
        [str(day) for day in range(-1, 8)],
    ),
    Field(
        "Month", "time.Month",
        [special_first(f"$.Month > time.{month}") + plain("Month")[1] for month in calendar.month_name[1:]],
        [f"$.Month == time.{month}" for month in calendar.month_name[1:]] + ["$.Month < $.Month"],
        [str(month) for month in range(14)],
    ),
)

# The Kelvin sign is lower-cased to k, and a byte that isn't UTF-8 to U+FFFD.
SPELLINGS = ['""', '"1"', '"_"', '"ab"', '"Ab"', '"AB"', '"aC"', '"k"', '"\\u212a"', '"open"', '"OPEN"', '"été"', '"Été"', '"\\xff"', '"\\xfe"']
LOWER_CASED = by_name(
    Field(
        "Title", "string",
        by("strings.Compare(strings.ToLower(a.Title), strings.ToLower(b.Title))") + by("folded(a.Title, b.Title)")
        + by("cmp.Or(folded(a.Title, b.Title), cmp.Compare(b.Title, a.Title))")
        + [special_first(test) + by("folded(a.Title, b.Title)")[0] for test in ('$.Title == ""', '$.Title == "Ab"', 'low($.Title) < "M"')],
        ["low($.Title) < low($.Title)", "low($.Title) == low($.Title)", "$.Title < $.Title", "$.Title != $.Title",
         '$.Title == ""', 'low($.Title) == ""', 'low($.Title) == "open"', '$.Title == "OPEN"', 'low($.Title) > "_"'],
        SPELLINGS,
    ),
    Field(
        "Code", "Code",
        by("a.Code.rank() - b.Code.rank()") + by("folded(a.Code, b.Code)"),
        ["$.Code.rank() < $.Code.rank()", "$.Code.rank() == 1", 'low(string($.Code)) <= "Z"', 'low(string($.Code)) == "Open"'],
        SPELLINGS,
    ),
    Field(
        "Alias", "*string",
        by("strings.Compare(low(text(a.Alias)), low(text(b.Alias)))") + by("folded(text(a.Alias), text(b.Alias))")
        + [special_first("$.Alias == nil") + "if a.Alias != nil { " + by("folded(*a.Alias, *b.Alias)")[0] + " }"],
        ["$.Alias == nil", "low(*$.Alias) < low(*$.Alias)", "low(text($.Alias)) == low(text($.Alias))"],
        ["nil"] + [f"&[]string{{{each}}}[0]" for each in SPELLINGS[:7]],
    ),
    Field(
        "City", "sql.NullString",
        [special_first("$.City.Valid") + "if a.City.Valid { " + step + " }" for step in by("cmp.Compare(low(a.City.String), low(b.City.String))")],
        ["$.City.Valid", "$.City == $.City", "low($.City.String) < low($.City.String)"],
        [f"sql.NullString{{String: {each}, Valid: {valid}}}" for each in SPELLINGS[3:7] for valid in ("false", "true")],
    ),
)
FIELDS = PLAIN_FIELDS | LOWER_CASED

PREAMBLE = """package main
import ("bytes"; "cmp"; "database/sql"; "math"; "strings"; "time")
var _, _, _, _ = bytes.Equal, strings.Compare, math.IsNaN, time.Now
type Kind uint8
type Owner struct{ Name string }
type Key struct{ Table, ID int } // Row's own ID hides this one.
type Meta struct{ Version int8 }
type Stamp time.Time
type Code string
type Span struct{ From Key; Open bool }
type list []Row
type sorter struct{ rows []*Row }
func nullsLast[T cmp.Ordered](x, y *T) int {
    switch { case x == nil && y == nil: return 0; case x == nil: return 1; case y == nil: return -1 }
    return cmp.Compare(*x, *y)
}
func (o *Owner) GetName() string { if o != nil { return o.Name }; return "" }
func (k Kind) rank() int { switch k { case 2: return 0; case 0, 255: return 1 }; return 2 }
func (k *Key) table() int { return k.Table }
func (m Meta) version() int8 { return m.Version }
var descending bool
var ratio float64
type Flags struct{ Level int8 }
type Query struct{ Column string; *Flags }
var query, reverse, kind, sign, me = &Query{Flags: &Flags{}}, new(bool), Kind(0), 0, ""
func isColumn(column, name string) bool { return column == name }
var weights = []int{2, 1}
type Integer interface{ ~int | ~int8 }
func to[B, A Integer](n A) B { return B(n) }
func down(n int) int { if n > 0 { return down(0) }; return 0 }
func orZero(t *time.Time) (at time.Time) { if t != nil { at = *t }; return }
func low(s string) string { return strings.ToLower(s) }
func text(s *string) string { if s == nil { return "" }; return *s }
func folded[S ~string](x, y S) int { if x == y { return 0 }; return cmp.Compare(low(string(x)), low(string(y))) }
func (c Code) rank() int { switch strings.ToLower(string(c)) { case "open", "Done": return 0; case "été": return 1 }; return 2 }
func number(b bool) int { if b { return 1 }; return 0 }
""" + "type Row struct { " + "; ".join(field.declaration for field in FIELDS.values()) + " }\n"

# For each setting: conditions on it, and values to try. --set gives those of the last two.
SETTINGS = {
    "descending": (["descending", "descending != true"], ["false", "true"]),
    "*reverse": (["*reverse", "number(*reverse) == 0"], ["false", "true"]),
    "kind": (
        ["kind == 1", "kind > 254", "kind.rank() == 1", "int(kind) < 300", "kind >= 1 && kind < 3"],
        ["0", "1", "2", "3", "254", "255"],
    ),
    "query.Column": (
        ['query.Column == "id"', 'isColumn(query.Column, "name")', 'query.Column <= ""', 'strings.Compare("id", query.Column) < 0'],
        ['""', '"a"', '"id"', '"j"', '"name"', '"z"'],
    ),
    "query.Flags.Level": (
        ["query.Level < 0", "query.Flags.Level == -128", "cmp.Compare(query.Level, 126) > 0"],
        ["-128", "-1", "0", "126", "127"],
    ),
    "sign": (["sign * 2 < 0", "-sign == -1"], ["1", "-1"]),
    "me": (['me == "x"', 'strings.Compare(me, me) == 0'], ['"x"', '"y"']),
}
GIVEN = ["--set", "sign=1", "--set", "sign=-1", "--set", "me=x", "--set", "me=y"]
