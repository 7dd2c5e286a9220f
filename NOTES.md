# Notes

## Rules that must always hold
1. Every counterexample really breaks the law that it names, when I put it through my function with its settings as printed, unless they share a variable in a way that README.md says isn't followed.
2. A function that passes has no contradiction, for any three records and any values of its settings that its line covers, whether I name its file or its folder. It compares the records that are being sorted, within the limits in README.md.
3. My correct field-by-field comparison always passes, even one that ignores case, if it keeps to the operations and size limits in README.md.
4. A function with an unsupported operation, or too many fields, is marked unchecked and never passed.
5. I can paste a counterexample's records into a Go test in the function's package, and they compile. They need editing only if they set another package's private fields, or have to name its private type, or their type mentions a type parameter, is local to a function, or is an unnamed type with unknown parts. A private type has to be named if it's the record's own, is behind a pointer that's set, or is a time, or a float that's NaN or infinite. The lines for its settings compile too, where their variables are in scope, unless they name what's private to another package.

## Other rules

### Files and packages
- Folders named vendor or testdata, and names that start with `.` or `_`, are skipped unless they're named on the command line. Test files are read. A link to a folder is followed only if it's named.
- After a syntax error, the other files are still checked, but that file's sorts and assignments aren't seen. A file that can't be read stops the run, and so does a link that leads out of the folder being searched.
- The files of a package that are built on this machine are type-checked together, or each alone if two of them declare the same name. Their verdicts are for this machine's build.
- A file that isn't built on this machine knows only itself and the always-built files: those with no build tag, and no system or processor in their names. That holds for the packages that it imports too. It's checked alone if it declares a name or a method that an always-built file of its package declares, or if two of those declare the same name. Its assignments to pointers count only for its own functions. Its sorts don't mark a function in its package's built files as a comparison, so that may need `--all`, but they do make positions of that function's integers, if the file has a sort or a comparison of its own.
- An import means a package of the importer's own module, and never one from another copy of that module. Failing that, it means the one other package that was given with that path. If there are several, it's unknown. Where test files import each other's packages in a ring, one test file's import is unknown.
- Of the standard library, only the functions in README.md, `time`'s Duration, Month and Weekday with their constants, and `math`'s limits are known. Any other imported type is unknown, unless its package was given.
- An embedded type's field or method is unsupported if a method of the same name could hide it, in any file of its package that was given. A call is unchecked too if such a method could be in a file that wasn't read. That is so for each package-level type on the way to the embedded one, or embedded beside it, if its folder wasn't searched, even though all of its files were named, or if its package has a syntax error. The syntax error is the reason given if both apply, and a file whose package clause can't be read counts for every package in its folder.

### Finding comparisons
- A name marks a function that returns a bool if it has the word less, greater, before, after or precedes, and not equal, equals, eq, same or not. It marks one that returns a number if it has compare, cmp, comparator or comparison, or starts with by. Those also mark a bool function that uses `<`, `<=`, `>` or `>=`.
- The name of a variable, field or parameter that holds the function counts too, as does that of a function that returns it as its first result. A function isn't followed into or out of a slice or a map.
- A function whose result's type is unknown counts only if it's passed to a sort or has either kind of name, even with `--all`. It's unchecked, and so is one in code that go/types skips, such as a map's entry whose key is unknown.

### Positions
- A function counts as handed to `sort.Slice` or the like, and so takes positions, if it's put in any variable, field or parameter that the sort is given, or is returned to one. A `Swap` counts in any build, if it's an embedded type's, and if its file has a syntax error.
- A literal that's handed to several sorts has to index what each is given, and the first that differs is named. A conversion that changes only a slice's type counts as that slice, and a call, even to a getter, counts as no variable.
- A literal isn't handed to a sort if its variable is sure to be assigned again before that sort, or gets it only afterwards. Neither is taken to be sure if just one of the two is in a closure, or if the function has a `goto`.

### Fields
- A nil test or a `Valid` flag counts as one field together with the value that it guards. A bool named `Valid` guards another field of its struct if that's an `sql.Null…`, or if the function never looks at that field while both records' flags are false. Any other `Valid` is a field of its own.
- An alias of an `sql.Null…`, or a type defined from one, counts as that type does. So does a type that's written `sql.Null…` and comes from a project's own package `sql`.
- A field may hold any value of its type, even one that the program never stores. An `int` has 64 bits. So a plain `<` on a float is broken by NaN, which ties with every number.
- Times are ordered by their instants, with no monotonic clock readings.
- A pointer may be nil if a helper or a method tests it against nil, as if the function did. A pass names each pointer that's taken to be set, unless it's on the way to a setting.
- A getter, whose test of the whole record doesn't count since protobuf's all have one, is a method with no parameters. If it returns a bool, its name's first word also has to be Get or Has, in upper or lower case, so `IsNull` and `Hashed` aren't getters.
- A lower-cased field counts, and is listed, from where the result is first compared or converted. A `[]byte` field may be lower-cased as a string. Lower-casing a setting is unchecked even if its values are from `--set`, and lower-casing a constant is unchecked even as a default other than `""`, or if it's `strings.ToLower("")` itself. The reason for both is `it calls strings.ToLower`.

### Unsupported operations
- `==` on a record's times, or on two pointers that are both set, is unsupported.
- Taking the address of a variable that the function reassigns is unsupported, and so is calling a pointer method on it.
- These are unsupported, though they can be correct: `int(a.Byte) - int(b.Byte)`, `c *= -1`, and a constant or a zero value of a type parameter's type.
- A constant that's worked out from something unknown is unsupported, even if its own type is known.
- A construct that can't be translated makes a function unchecked wherever it is. A mismatch of fields, arithmetic on one, or a use of outside state doesn't count in code that can never run.
- If there are several reasons for a function to be unchecked, the first that's met is given.

### Settings
- A sorter that's itself a bool, an integer or a string is a setting, as `c` is in `func (c Column) Less(a, b Row) bool`.
- A setting counts only if its value is used, in code that can run under a combination that's tried. One that's only copied isn't listed, doesn't count towards the limit of 8, and isn't affected by `--set`.
- A `return` counts as copying an integer or a string setting, and so does a conversion that keeps every value of its type. So `int(o.Kind) == 1` and `return nullOrder` are checked.
- An integer or a string setting may be compared with the result of a comparison, as with a constant. It may be compared with another setting only if one of them has its values from `--set`.
- A setting's name spells out embedded structs, as in `s.Order.Desc`. Another package's variable has that package's name in front, as in `config.Desc`.
- Two settings of one function can have the same name, such as a captured `desc` and a helper's package-level one. They vary apart, and in a counterexample each has a comment that says where its variable is declared.
- An assignment to a pointer can make two settings one wherever it is and whenever it runs, even if a later one undoes it. A field or an element counts as a pointer variable, so `s.order = &q.Order` and `*pp = p` count as `o = p` does, but a struct literal isn't an assignment. Two elements of a slice, an array or a map may be one unless their indexes are different constants.

### Counterexamples
- A broken function gets one counterexample for each law that it breaks, under any combination of its settings' values, unless it needs a spelling that isn't tried. Those that need a NaN are shown only if no combination has any other, and the report then says that only a NaN breaks the function.
- A counterexample gives a value even to a setting that makes no difference to it. That's the first one from `--set`, if there is any.
- If a function that has settings panics with a nil in either record, the counterexample puts it in `a`.
- A public field whose type is another package's private struct is left out of a record's literal. Each value in it is set on a line of its own, right after that record, in the order that the fields are declared. A type counts as private if the function's package can't write it, such as one from an `internal` folder that it may not import.
