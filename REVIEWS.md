# Reviews
Bugs 1, 3, 7 and 13 have been fixed since, within the limits in README.md, and so has the known gap about a lower-cased `desc`. The other findings stand.

## 2027-01-08, of 9ff2ad2
I tried a release build on:
- 500 generated functions that mix stored, lower-cased, nil and `sql.NullString` texts, with Go as the judge. None passed or was called broken wrongly. Three were unchecked for a spelling, as README.md allows.
- About 90 written functions: six and seven lower-cased fields, up to 15 constants, generics, helpers in other packages, tagged and external tests, and odd values for `--set`.
- Go's own source, a folder named twice, links, a pipe, CRLF, odd file names, and empty and cut files. All were handled well.

### Bugs, worst first
**1. A comparison that indexes the wrong slice passes.**

```go
rows := []Row{{Name: "c"}, {Name: "a"}, {Name: "b"}}
sorted := append([]Row(nil), rows...)
sort.Slice(sorted, func(i, j int) bool { return rows[i].Name < rows[j].Name })
```

It should be unchecked or broken. Its answer depends on the positions and on outside state, and not on the records being sorted, and Go leaves `sorted` as a, c, b (NOTES.md, rules 2 and 4). The program prints `passed (Name)` and exits with 0, without naming the slice. `sort.Slice(order, func(i, j int) bool { return scores[i] < scores[j] })` passes too.

**2. A broken function that lower-cases a field and has settings takes minutes, or ends up unchecked.**

```go
package rows

import ("cmp"; "strings")

type Row struct { Status, Name, City string; Score float64; ID int }
type Key struct { Col string; Desc bool }

var first, second Key

func rank(s string) int {
	switch strings.ToLower(s) {
	case "new": return 0
	case "open": return 1
	case "active": return 2
	case "blocked": return 3
	case "review": return 4
	case "done": return 5
	case "closed": return 6
	case "archived": return 7
	case "failed": return 9
	case "queued": return 10
	}
	return 8
}

func (k Key) order(a, b Row, _ int) (c int) {
	switch k.Col {
	case "name": c = cmp.Compare(strings.ToLower(a.Name), strings.ToLower(b.Name))
	case "city": c = cmp.Compare(strings.ToLower(a.City), strings.ToLower(b.City))
	case "score": c = cmp.Compare(a.Score, b.Score)
	case "id": c = cmp.Compare(a.ID, b.ID)
	}
	if k.Desc { return -c }
	return c
}

func less(a, b Row) bool {
	if a.Status != b.Status { return rank(a.Status) < rank(b.Status) }
	if c := cmp.Or(first.order(a, b, 0), second.order(a, b, 0)); c != 0 { return c < 0 }
	return a.ID < b.ID
}
```

It should be called broken within seconds, since `"open"` ties with `"OPEN"` whatever the IDs are. The program runs for 5 minutes, prints two stack traces on stderr, says `unchecked: checking it takes more than 300s`, and exits with 3. Mended to test `rank(a.Status) != rank(b.Status)`, it passes in 25 s. Without the `ToLower` in `rank` it's called broken in 38 s. With only the first 8 statuses it takes 4 minutes, against 16 s when mended.

**3. A correct function is called broken if it reaches one setting by two names.**

```go
var q Query // struct{ Order struct{ Desc bool } }
o := &q.Order
less := func(a, b Row) bool { return o.Desc && a.ID > b.ID || !q.Order.Desc && a.ID < b.ID }
```

It should pass or be unchecked, as SPEC.md says that every counterexample really breaks its law. The program says that the order is circular, with `o.Desc = true`, `q.Order.Desc = false`, IDs 2 and 1, and `less(a, b) == true`. Run in Go after those lines, `less(a, b)` is false.

**4. A counterexample doesn't compile if its types come from two packages with one name.** As in Kubernetes, let `core/v1` have `type Pod struct{ metav1.ObjectMeta }`, from `meta/v1`, and check `func lessPods(a, b corev1.Pod) bool { return a.Name <= b.Name }` in a third package. The record should compile (NOTES.md, rule 5). It's printed as `v1.Pod{ObjectMeta: v1.ObjectMeta{Name: "a"}}`, which no choice of imports can compile.

**5. `cmp.Or` on a string or a float is unchecked.** `cmp.Compare(cmp.Or(a.Name, "zzz"), cmp.Or(b.Name, "zzz"))` should pass, since it's correct and README.md lists `cmp.Or` with no limit (NOTES.md, rule 3). The program says `unchecked: it uses cmp.Or(a.Name, "zzz")`. The same on an `int` passes.

**6. A setting's variable named `a`, `b` or `c` clashes with the records.** A broken `func (b byCol) Less(i, j int) bool` that reads `b.desc` gets `b.desc = true` and then `b := Row{ID: 1}`. Those should compile where `b` is in scope (NOTES.md, rule 5). In `b`'s own block they don't, and in an inner one the record hides the sorter that has to be called.

### Known gaps, for the owner to decide
Each is in README.md or NOTES.md, and each can hide a broken function.
- A function that lower-cases a field, and mishandles a stored name with a capital beyond ASCII, is only unchecked. `if a.Name == "Österreich" { return true }` makes a record precede itself, and is reported as broken only if the function doesn't go on to compare `strings.ToLower(a.Name)`.
- `desc := strings.ToLower(dir) == "desc"`, before a sort that lower-cases nothing, leaves it unchecked. The reason is that `desc`'s type "isn't known from the files given", but no more files would help.
- Comparisons in a map, such as `map[string]func(a, b Row) bool{"id": …}`, aren't checked without `--all`. With a `<=` among them the exit code is still 0, and only the summary's last line hints at it.
- `*a.P < *b.P` with no nil test passes with exit code 0, "if P is never nil", so a script that reads only the code misses a forgotten null.

## 2027-01-08, of 0f2f0d5
The code is the same as in the review above, so its bugs stand. I looked elsewhere, with a release build:
- About 130 written functions, on positions, conversions, helpers, generics, aliases, byte slices, times, the ends of each number type, another package's private types, `--set`, and the ways to hand a function to a sort.
- 25 larger comparisons, for time: several ranked fields, nullable columns, and a direction and a null order for each column.
- A package with 150 tagged files, a vendored package, a file cut short, links, and a full disk. A tree of 228 MB with 7,200 comparisons passed in 92 s, and took at least 9 GB of memory.

### Bugs, worst first
**7. A function that compares only its positions passes.**

```go
sort.Slice(rows, func(i, j int) bool { return i > j })
```

It should be unchecked, as it is when it reads `rows[i]` as well: "it compares positions, and not only records". README.md says that a function that passes never compares positions. People write this to reverse a slice, and Go turns the IDs 1 to 13 into 12 11 10 9 8 1 6 5 4 3 2 13 7. The program prints `passed (the record)` and exits with 0. So does `i < j` in place of `nums[i] < nums[j]`, and in a sorter's `Less`. Unlike bug 1, it indexes no slice at all.

**8. A correct function that ranks three text fields takes minutes, or ends up unchecked.**

```go
package rows

import "cmp"

type Row struct { From, To, Last string; At int64; ID int }

func rank(s string) int {
	switch s {
	case "new": return 0
	case "open": return 1
	case "active": return 2
	case "blocked": return 3
	case "review": return 4
	case "done": return 5
	case "closed": return 6
	case "archived": return 7
	case "failed": return 8
	case "queued": return 9
	case "paused": return 10
	case "draft": return 11
	}
	return 12
}

func compare(a, b Row) int {
	return cmp.Or(cmp.Compare(rank(a.From), rank(b.From)), cmp.Compare(rank(a.To), rank(b.To)),
		cmp.Compare(rank(a.Last), rank(b.Last)), cmp.Compare(a.At, b.At), cmp.Compare(a.ID, b.ID))
}
```

It should pass within seconds. It goes field by field, with five fields, 12 constants for each ranked one, no settings and no lower-casing (SPEC.md, and NOTES.md, rule 3). The program runs for 5 minutes and says `unchecked: checking it takes more than 300s`. README.md gives that limit, but none of its examples suggests that so plain a function could meet it. With the first 10 statuses it passes in 216 s. With all 12 as the integers 0 to 11 it takes 11 s, and with only `From` ranked, half a second.

**9. A large package with many tagged tests takes minutes.** Take a package of 200 files, each with 100 six-line functions, and one `func less(a, b int) bool { return a < b }`. Add 150 files like this one, each with its own number:

```go
//go:build integration

package rows
func has1(ids []int, id int) bool { return false }
```

It should take seconds, as those files hold no comparison, and without their tags the run takes 1 s. With them it takes 80 s. Another package of 105,000 lines, with methods, took 3 minutes on a busy machine, against 1.4 s without its 150 tagged files and 2 s for `go vet -tags integration`.

**10. A correct function is unchecked for a case that can't arise.**

```go
func nilsFirst(x, y *int) int {
	if x == y { return 0 }
	if x == nil { return -1 }
	return 1
}

func compare(a, b Row) int {
	if a.P == nil || b.P == nil { return nilsFirst(a.P, b.P) }
	return cmp.Compare(*a.P, *b.P)
}
```

It should pass (NOTES.md, rule 3). NOTES.md refuses `==` only on two pointers that are both set, and here one is always nil. The program says `unchecked: it compares pointers by their addresses`. With the helper's three lines written in place, it passes. Likewise `if a.ID > 5 && a.ID < 3 { return a.ID-b.ID < 0 }; return a.ID < b.ID` is unchecked for its arithmetic, which NOTES.md says doesn't count in code that can never run.

**11. A conversion between pointer types is unchecked.** Given `type byID Row` and a `lessRows(a, b *Row)` that passes, `func (a *byID) Less(b *byID) bool { return lessRows((*Row)(a), (*Row)(b)) }` should pass too, since README.md allows "conversions that keep every value". The program says `unchecked: it makes a value into *Row, which may change it`. It says the same of a conversion between two structs that differ only in their tags.

**12. A vendored package stays unknown even when it's named.** Let `vendor/github.com/x/y` declare `type Row struct{ ID int }`, let `app` have `func less(a, b y.Row) bool { return a.ID < b.ID }`, and run `sortprover . vendor` or `sortprover . vendor/github.com/x/y` beside go.mod. It should pass, since NOTES.md says that a vendor folder is read if it's named, and that a type is known if its package was given. The program says `unchecked: the type of a.ID isn't known from the files given`.

**13. A syntax error in one file can turn a broken function in another into a pass.**

```go
// a.go
type Base struct{ ID int }
func (x Base) Precedes(y int, _ bool) bool { return x.ID < y }
type Row struct{ Base }
func less(a, b Row) bool { return a.Precedes(b.ID, true) }

// b.go
func (x Row) Precedes(y int, _ bool) bool { return x.ID <= y }
func todo() {
```

With the folder named, `less` should be broken, as it is without b.go's last line, or else unchecked, as it is when only a.go is named (NOTES.md, rule 2). The program prints `less: passed (Base.ID)`. It does report the syntax error, and exits with 2.

**14. A counterexample can name an alias that's local to a helper.** Let a broken function call `func flip(c int) int { type n = int; return -n(c) }` and then compare a field `P *int`. Its records should compile, as `Row` and its fields' types are ordinary ones (NOTES.md, rule 5). It prints `a := Row{ID: 1, P: &[]n{1}[0]}`, and Go says `undefined: n`.

### Known gaps, for the owner to decide
Each follows from README.md or NOTES.md.
- Unless they're passed to a sort, `func byTime(a, b Row) bool { return !a.T.After(b.T) }` is skipped because it has no `<`, and `lessNotNullFirst` because it has the word "not". Both were broken, and beside one passing function the exit code was 0.
- Some everyday sorts are unchecked whatever they compare: one of `rows := slices.Clone(all)`, one that reads `groups[k][i]`, and one that calls a local closure. For the first, the reason is that a type "isn't known from the files given", but no more files would help.
- A correct `compareRows` that returns its own enum, with `Lt`, `Eq` and `Gt` as 0, 1 and 2, is called broken, since only the result's sign is read.
