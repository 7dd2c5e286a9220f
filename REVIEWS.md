# Reviews

## 2027-01-08, of 9ff2ad2
I tried a release build on:
- 500 generated functions that mix stored, lower-cased, nil and `sql.NullString` texts, with Go as the judge. None passed or was called broken wrongly. Three were unchecked for a spelling, as README.md allows.
- About 90 written functions: six and seven lower-cased fields, up to 15 constants, generics, helpers in other packages, tagged and external tests, and odd values for `--set`.
- Go's own source, a folder named twice, links, a pipe, CRLF, odd file names, and empty and cut files. All were handled well.

### Bugs, worst first
**1. A comparison that indexes the wrong slice passes.**

```go
rows := []Row{{Name: "c"}, {Name: "a"}, {Name: "b"}}
sorted := append([]Row(nil), rows...)
sort.Slice(sorted, func(i, j int) bool { return rows[i].Name < rows[j].Name })
```

It should be unchecked or broken. Its answer depends on the positions and on outside state, and not on the records being sorted, and Go leaves `sorted` as a, c, b (NOTES.md, rules 2 and 4). The program prints `passed (Name)` and exits with 0, without naming the slice. `sort.Slice(order, func(i, j int) bool { return scores[i] < scores[j] })` passes too.

**2. A broken function that lower-cases a field and has settings takes minutes, or ends up unchecked.**

```go
package rows

import ("cmp"; "strings")

type Row struct { Status, Name, City string; Score float64; ID int }
type Key struct { Col string; Desc bool }

var first, second Key

func rank(s string) int {
	switch strings.ToLower(s) {
	case "new": return 0
	case "open": return 1
	case "active": return 2
	case "blocked": return 3
	case "review": return 4
	case "done": return 5
	case "closed": return 6
	case "archived": return 7
	case "failed": return 9
	case "queued": return 10
	}
	return 8
}

func (k Key) order(a, b Row, _ int) (c int) {
	switch k.Col {
	case "name": c = cmp.Compare(strings.ToLower(a.Name), strings.ToLower(b.Name))
	case "city": c = cmp.Compare(strings.ToLower(a.City), strings.ToLower(b.City))
	case "score": c = cmp.Compare(a.Score, b.Score)
	case "id": c = cmp.Compare(a.ID, b.ID)
	}
	if k.Desc { return -c }
	return c
}

func less(a, b Row) bool {
	if a.Status != b.Status { return rank(a.Status) < rank(b.Status) }
	if c := cmp.Or(first.order(a, b, 0), second.order(a, b, 0)); c != 0 { return c < 0 }
	return a.ID < b.ID
}
```

It should be called broken within seconds, since `"open"` ties with `"OPEN"` whatever the IDs are. The program runs for 5 minutes, prints two stack traces on stderr, says `unchecked: checking it takes more than 300s`, and exits with 3. Mended to test `rank(a.Status) != rank(b.Status)`, it passes in 25 s. Without the `ToLower` in `rank` it's called broken in 38 s. With only the first 8 statuses it takes 4 minutes, against 16 s when mended.

**3. A correct function is called broken if it reaches one setting by two names.**

```go
var q Query // struct{ Order struct{ Desc bool } }
o := &q.Order
less := func(a, b Row) bool { return o.Desc && a.ID > b.ID || !q.Order.Desc && a.ID < b.ID }
```

It should pass or be unchecked, as SPEC.md says that every counterexample really breaks its law. The program says that the order is circular, with `o.Desc = true`, `q.Order.Desc = false`, IDs 2 and 1, and `less(a, b) == true`. Run in Go after those lines, `less(a, b)` is false.

**4. A counterexample doesn't compile if its types come from two packages with one name.** As in Kubernetes, let `core/v1` have `type Pod struct{ metav1.ObjectMeta }`, from `meta/v1`, and check `func lessPods(a, b corev1.Pod) bool { return a.Name <= b.Name }` in a third package. The record should compile (NOTES.md, rule 5). It's printed as `v1.Pod{ObjectMeta: v1.ObjectMeta{Name: "a"}}`, which no choice of imports can compile.

**5. `cmp.Or` on a string or a float is unchecked.** `cmp.Compare(cmp.Or(a.Name, "zzz"), cmp.Or(b.Name, "zzz"))` should pass, since it's correct and README.md lists `cmp.Or` with no limit (NOTES.md, rule 3). The program says `unchecked: it uses cmp.Or(a.Name, "zzz")`. The same on an `int` passes.

**6. A setting's variable named `a`, `b` or `c` clashes with the records.** A broken `func (b byCol) Less(i, j int) bool` that reads `b.desc` gets `b.desc = true` and then `b := Row{ID: 1}`. Those should compile where `b` is in scope (NOTES.md, rule 5). In `b`'s own block they don't, and in an inner one the record hides the sorter that has to be called.

### Known gaps, for the owner to decide
Each is in README.md or NOTES.md, and each can hide a broken function.
- A function that lower-cases a field, and mishandles a stored name with a capital beyond ASCII, is only unchecked. `if a.Name == "Österreich" { return true }` makes a record precede itself, and is reported as broken only if the function doesn't go on to compare `strings.ToLower(a.Name)`.
- `desc := strings.ToLower(dir) == "desc"`, before a sort that lower-cases nothing, leaves it unchecked. The reason is that `desc`'s type "isn't known from the files given", but no more files would help.
- Comparisons in a map, such as `map[string]func(a, b Row) bool{"id": …}`, aren't checked without `--all`. With a `<=` among them the exit code is still 0, and only the summary's last line hints at it.
- `*a.P < *b.P` with no nil test passes with exit code 0, "if P is never nil", so a script that reads only the code misses a forgotten null.
