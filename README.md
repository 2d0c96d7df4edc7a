# docshrink
Compresses a stream of nested objects and arrays. SPEC.md describes it, and NOTES.md has its rules.
