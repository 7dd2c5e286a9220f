# Notes

## Open questions about the spec
- **Is a plain `<` on a float field "correct"?** A NaN ties with every number, so such a function really has inconsistent ties. It's reported as broken, and the report says when only a NaN breaks it.
- **Which pointers can be missing?** Go's types don't say. A pointer may be nil if the function tests it against nil. Any other is taken to be set, and the report names it.
- **How many fields are too many?** More than 6.

## Rules that must always hold
1. Every counterexample really breaks the law that it names, when I put it through my function.
2. A function that passes has no contradiction, for any three records.
3. My correct field-by-field comparison always passes.
4. A function with an unsupported operation, or too many fields, is marked unchecked and never passed.
5. I can paste a counterexample's records into a Go test, and they compile.
