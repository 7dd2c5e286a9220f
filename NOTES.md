# Notes

## Open questions about the spec
- **Is a field or an element a "pointer variable", when it comes to two settings being one?** It's taken to be, so `s.order = &q.Order` and `*pp = p` count as `o = p` does, since leaving them out gives false counterexamples. A struct literal such as `sorter{order: &q.Order}` isn't an assignment, and so doesn't count.

## Rules that must always hold
1. Every counterexample really breaks the law that it names, when I put it through my function with its settings as printed, unless they share a variable in a way that README.md says isn't followed.
2. A function that passes has no contradiction, for any three records and any values of its settings that its line covers, whether I name its file or its folder. It compares the records that are being sorted, within the limits in README.md.
3. My correct field-by-field comparison always passes, even one that ignores case, if it keeps to the operations and size limits in README.md.
4. A function with an unsupported operation, or too many fields, is marked unchecked and never passed.
5. I can paste a counterexample's records into a Go test in the function's package, and they compile. They need editing only if they set another package's private fields, or have to name its private type, or their type mentions a type parameter, is local to a function, or is an unnamed type with unknown parts. A private type has to be named if it's the record's own, is behind a pointer that's set, or is a time, or a float that's NaN or infinite. The lines for its settings compile too, where their variables are in scope, unless they name what's private to another package.

## Other rules
- A plain `<` on a float is broken by NaN, which ties with every number. The report says when only a NaN breaks a function.
- A broken function gets one counterexample for each law that it breaks, under any combination of its settings' values, unless it needs a spelling that isn't tried. Those that need a NaN are shown only if no combination has any other.
- A public field whose type is another package's private struct is left out of a record's literal. Each value in it is set on a line of its own, right after that record, in the order that the fields are declared. A type counts as private if the function's package can't write it, such as one from an `internal` folder that it may not import.
- An embedded private struct is a private field, so it prints as `store.Row{meta: store.meta{Seq: 1}}`, which needs editing.
- The limit is 6 fields, for each combination of settings alone. A nil test or a `Valid` flag counts together with the value that it guards. A bool named `Valid` guards another field of its struct if that's an `sql.Null…`, or if the function never looks at that field while both records' flags are false. Any other `Valid` is a field of its own.
- An alias of an `sql.Null…`, or a type defined from one, counts as that type does. So does a type that's written `sql.Null…` and comes from a project's own package `sql`.
- A field may hold any value of its type, even one that the program never stores. An `int` has 64 bits.
- A pointer may be nil only if the function, or a helper or method that it calls, tests it against nil under some combination that's tried. It may then be nil under all of them. Any other is taken to be set, and a pass names it, unless it's on the way to a setting.
- A getter's own test of the whole record doesn't count, since protobuf's getters all have one. A getter is a method with no parameters. If it returns a bool, its name's first word also has to be Get or Has, in upper or lower case, so `IsNull` and `Hashed` aren't getters.
- Times are ordered by their instants, with no monotonic clock readings. A type defined from `time.Time` is a time too. `==` on a record's times, or on two pointers that are both set, is unsupported.
- The `""` that stands in for a missing field may be lower-cased, as in `strings.ToLower(a.Owner.GetName())`. Lower-casing any other constant is unchecked, even as a default, and so is `strings.ToLower("")` itself.
- A field that's used both lower-cased and as it's stored counts once. Comparing the one with the other is unchecked.
- A lower-cased field never equals a constant that has a capital from A to Z. It may be lower-cased again, and a `[]byte` field may be lower-cased as a string.
- A field that's lower-cased counts, and is listed, from where the result is first compared or converted.
- Lower-casing a setting inside a comparison is unchecked, even if its values are from `--set`. The reason is `it calls strings.ToLower`, as it is for a constant.
- A variable that was lower-cased before the sort is a setting like any other, so it may hold any string, even one with capitals.
- Taking the address of a variable that the function reassigns is unsupported, and so is calling a pointer method on it.
- These are unsupported, though they can be correct: `int(a.Byte) - int(b.Byte)`, `float64(a.Int32)`, `c *= -1`, `var key Key` for a struct, and a constant or a zero value of a type parameter's type.
- A construct that can't be translated makes a function unchecked wherever it is. A mismatch of fields, arithmetic on one, or a use of outside state doesn't count in code that can never run.
- Testing a pointer on the way to a setting against nil is unchecked, as in `opts != nil && opts.Desc`.
- A sorter that's itself a bool, an integer or a string is a setting, as `c` is in `func (c Column) Less(a, b Row) bool`.
- A `return` counts as copying an integer or a string setting, and so does a conversion that keeps every value of its type. So `int(o.Kind) == 1` and `return nullOrder` are checked.
- A setting counts only if its value is used, in code that can run under a combination that's tried. One that's only copied isn't listed, doesn't count towards the limit of 8, and isn't affected by `--set`.
- A setting's name spells out embedded structs, as in `s.Order.Desc`. Another package's variable has that package's name in front, as in `config.Desc`.
- Two settings of one function can have the same name, such as a captured `desc` and a helper's package-level one. They vary apart, and in a counterexample each has a comment that says where its variable is declared.
- An assignment to a pointer counts wherever it is and whenever it runs, even if a later one undoes it. One in a file that isn't built on this machine counts only for that file's functions. Two elements of a slice, an array or a map may be one unless their indexes are different constants.
- A counterexample gives a value even to a setting that makes no difference to it. That's the first one from `--set`, if there is any.
- If a function that has settings panics with a nil in either record, the counterexample puts it in `a`.
- An integer or a string setting may be compared with the result of a comparison, as with a constant. It may be compared with another setting only if one of them has its values from `--set`.
- If there are several reasons for a function to be unchecked, the first that's met is given.
- A name marks a function that returns a bool if it has the word less, greater, before, after or precedes, and not equal, equals, eq, same or not. It marks one that returns a number if it has compare, cmp, comparator or comparison, or starts with by. Those also mark a bool function that uses `<`, `<=`, `>` or `>=`. The name of a variable, field or parameter that holds the function counts too, as does that of a function that returns it as its first result. A function isn't followed into or out of a slice or a map.
- A literal that's handed to several sorts has to index what each is given, and the first that differs is named. A conversion that changes only a slice's type counts as that slice, and a call, even to a getter, counts as no variable.
- A literal isn't handed to a sort if its variable is sure to be assigned again before that sort, or gets it only afterwards. Neither is taken to be sure if just one of the two is in a closure, or if the function has a `goto`.
- A function's two integers are positions if it's put in any variable, field or parameter that a `sort.Slice` or the like is given, or is returned to one, even in a file that isn't built on this machine, if that has a sort or a comparison of its own. A `Swap` counts in any build, and so does an embedded type's.
- A function whose result's type is unknown counts only if it's passed to a sort or has either kind of name, even with `--all`. It's unchecked, and so is one in code that go/types skips, such as a map's entry whose key is unknown.
- A sort in a file that isn't built on this machine doesn't mark a function in one that is. If only an integration test sorts with `order`, and that's in an ordinary file, it's checked only with `--all`.
- Folders named vendor or testdata, and names that start with `.` or `_`, are skipped unless they're named on the command line. Test files are read. A link to a folder is followed only if it's named.
- An import means a package of the importer's own module, and never one from another copy of that module. Failing that, it means the one other package that was given with that path. If there are several, it's unknown.
- Where test files import each other's packages in a ring, one test file's import is unknown.
- Only what's named is read. The files of a package that are built on this machine are type-checked together, or each alone if two of them declare the same name. Their verdicts are for this machine's build.
- A file that isn't built on this machine is checked with the given files of its package that are always built: those with no build tag, and no system or processor in their names. What any tagged file declares, other than itself, is unknown to it, even in a package that it imports, so an integration test is unchecked if its record is in another package's `rows_linux.go`. It's checked alone if it declares a name or a method that an always-built file declares too, or if two of those declare the same name.
- An embedded type's field or method is unsupported if a method of the same name could hide it, in any file of its package that was given.
- A call to a method that a type gets by embedding is unchecked if that type's file was named and its folder wasn't searched, even if all of the folder's files were named. So is one that such a type could take over from beside the embedded one. Embedded fields, calls that spell out the embedded type, and types that are local to a function aren't affected.
- The same calls are unchecked if a file of the type's package has a syntax error, and that's the reason given if both apply. A file whose package clause can't be read counts for every package in its folder. A `Swap` in a file with a syntax error counts, but that file's sorts and assignments aren't seen.
- Of the standard library, only the functions in README.md, `time`'s Duration, Month and Weekday with their constants, and `math`'s limits are known. A field of any other imported type is unknown, unless its package was given.
- A constant that's worked out from something unknown is unsupported, even if its own type is known.
- After a syntax error, the other files are still checked, and the exit code is 2. A file that can't be read stops the run, and so does a link that leads out of the folder being searched.
