# Notes

## Open questions about the spec
- **Is every call "handed elsewhere"?** Here it is. A record that's passed to a function, or returned
  from one, is built, even if the function only reads it. Nothing is inlined.
- **Is a record "stored" when it's put in another short-lived record?** Here a small one isn't: a Point
  inside a dissolved Segment stays dissolved. A linked or very large one is.
- **The spec doesn't give the language.** README.md defines it.

## Rules that must always hold
1. The new program prints what mine printed, and stops with the same error if mine did.
2. Two names mean the same record in the new program exactly when they did in mine.
3. A change through one name is seen through every other.
4. No run allocates more records than it did before.
5. A record is built only in a run in which it escapes.
6. The printed program is one that the command can read and run.
7. A record that the explanation calls "never built" is never built.
