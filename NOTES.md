# Notes

## Open questions
- **What does a join do with a missing part?** SPEC.md doesn't say. It's left out along with its separator, so that someone with no middle name still has a name.
- **What happens to a record that can't be converted,** such as one with text in a scaled field? Converting it fails. It's no match, so the screen may either pass it or exclude it, and then nothing reports it. Reporting them all would mean checking every record.
- **Does `not` match a record that lacks the field?** Yes. Every test is false of a missing field, so its negation is true. SQL differs here.
- **Should a large set on a joined or rounded field get a looser screen?** It's pushed back exactly, and checking that can cost far more than converting the record (README.md, "What's slow"). The alternative is a short, wide screen, with the set left to the remainder.
- **Should a join of no parts, or nesting that exhausts the stack, fail instead of panicking?** Both are taken as the caller's mistake. A failure would suit conditions or mappings that come from outside, and would need a limit on depth.

## Rules that must always hold
1. The screen never excludes a record that would match once it's converted.
2. The screen and then the remainder find exactly the records that my condition finds after conversion.
3. A bound on a rounded number includes every old value that rounds into range, and no other.
4. Simplifying a condition never changes which records match it.
5. Conversion gives each field the value that my mapping describes, or fails. It never wraps or guesses.

## Other rules
- Simplifying reorders a group: tests of one field come first, sorted by name, and then nested groups.
- An open bound stays open on the old field. So a number that overflows on that side passes the screen, and its conversion reports it. After several steps it may be screened out instead, as when a second scaling leaves no number that could match.
- A join keeps an empty part and its separator. If every part is missing, so is the joined field. A join of one source is just that source, whatever its kind.
- Defining a field again replaces its source. A source always reads the old record, and never another new field.
