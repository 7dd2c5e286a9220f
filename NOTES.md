# Notes

## Open questions about the spec
- **Is a plain `<` on a float field "correct"?** A NaN ties with every number, so such a function really has inconsistent ties. It's reported as broken, and the report says when only a NaN breaks it.
- **Which pointers can be missing?** Go's types don't say. A pointer may be nil if the function tests it against nil. Any other is taken to be set, and a pass names it.
- **How many fields are too many?** More than 6. A nil test or a `Valid` flag counts together with the value that it guards. A bool named `Valid` guards another field of its struct if that's an `sql.Null…`, or if the function never looks at that field while both records' flags are false. Any other `Valid` is a field of its own.
- **How small is a small decision tree?** A function is also unchecked, even if it's correct, when it compares one field with too many constants (about 15 scattered ones, or 58 in a row), when its tree takes over 50 million steps to build, when it's nested hundreds of levels deep, or when its check takes over 5 minutes.

## Rules that must always hold
1. Every counterexample really breaks the law that it names, when I put it through my function.
2. A function that passes has no contradiction, for any three records.
3. My correct field-by-field comparison always passes.
4. A function with an unsupported operation, or too many fields, is marked unchecked and never passed.
5. I can paste a counterexample's records into a Go test in the function's package, and they compile. They need editing only if they set another package's private fields, or their type mentions a type parameter, is local to a function, or is an unnamed type with unknown parts.

## Other rules
- A broken function gets one counterexample for each law that it breaks. Those that need a NaN are shown only if there are no others.
- A field may hold any value of its type, even one that the program never stores. An `int` has 64 bits.
- A getter's test of its own pointer receiver, as in protobuf's code, doesn't mean that a whole record may be nil.
- Times are ordered by their instants, with no monotonic clock readings. `==` on times, or on two pointers that are both set, is unsupported.
- Taking the address of a variable that the function reassigns is unsupported, and so is calling a pointer method on it.
- A construct that can't be translated makes a function unchecked wherever it is. A mismatch of fields, arithmetic on one, or a use of outside state doesn't count in code that can never run.
- A name marks a function that returns a bool if it has the word less, greater, before, after or precedes, and not equal, equals, eq, same or not. It marks one that returns a number if it has compare, cmp, comparator or comparison, or starts with by. Those also mark a bool function that uses `<`, `<=`, `>` or `>=`. The name of a variable, field or parameter that holds the function counts too, as does that of a function that returns it as its first result. A function isn't followed into or out of a slice or a map.
- A function whose result's type is unknown counts only if it's passed to a sort or has either kind of name, even with `--all`. It's unchecked, and so is one in code that go/types skips, such as a map's entry whose key is unknown.
- Folders named vendor or testdata, and names that start with `.` or `_`, are skipped unless they're named on the command line. Test files are read.
- An import means a package of the importer's own module, and never one from another copy of that module. Failing that, it means the one other package that was given with that path. If there are several, it's unknown.
- Where test files import each other's packages in a ring, one test file's import is unknown.
- A file that isn't built on this machine is type-checked alone, and so is each file of a package in which two files declare the same name.
- An embedded type's field or method is unsupported if a method of the same name could hide it, in any file of its package that was given.
- Of the standard library, only the functions in README.md, `time`'s Duration, Month and Weekday, and `math`'s limits are known. A field of any other imported type is unknown, unless its package was given.
- After a syntax error, the other files are still checked, and the exit code is 2. A file that can't be read stops the run.
