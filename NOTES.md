# Notes

## Open questions
None.

## Rules that must always hold
1. The screen never excludes a record that would match once it's converted.
2. The screen and then the remainder find exactly the records that my condition finds after conversion.
3. A bound on a rounded number includes every old value that rounds into range, and no other.
4. Simplifying a condition never changes which records match it.
5. Conversion gives each field the value that my mapping describes, or fails. It never wraps or guesses.
6. A clause never leaves out a row that fits my description of the table and would match after conversion. Selecting by the plan from the fetched records then gives exactly my matches.
7. When the answer says that the clause alone decides, every selected row that can be converted is a match.
8. No wanted text or column name can change what the statement does.
9. A row whose texts are all shorter than their columns' widths is selected just as it would be without the widths.
10. A table with no widths gets the same answers as it did before there were widths, though a clause's text may differ.
11. A clause selects the same rows of my table whatever indexes it has, before and after ANALYZE.
12. A set leaves no remainder if none of its texts does alone, unless a part is itself a merged or recoded join.
13. A clause that's accepted runs in one subquery of a SELECT, an UPDATE or a DELETE.

## Other rules
- Simplifying reorders a group: tests of one field come first, sorted by name, and then nested groups.
- An open bound stays open on the old field. So a number that overflows on that side passes the screen, and its conversion reports it. After several steps it may be screened out instead, as when a second scaling leaves no number that could match.
- A join skips a missing part along with its separator, and keeps an empty one. If every part is missing, so is the joined field. A join of one source is just that source, whatever its kind.
- Defining a field again replaces its source. A source always reads the old record, and never another new field.
- A record that can't be converted is no match. The screen or a clause may exclude it, and then nothing reports it.
- A negation matches a record that lacks the field, and so in a clause it matches NULL.
- Up to 20 alternatives in a group are written as they are. Beyond that, those that only test for values are gathered into lookups, unless that would make the clause too deep.
- A large set is pushed back exactly, even where checking it costs more than converting the record.
- A join of no parts, or nesting that exhausts the stack, is the caller's mistake, and panics.
- A bad column name is refused when it's described, whether or not a screen uses it, and the field keeps any column that it had.
- `rowid`, `oid` and `_rowid_` are accepted as column names, though SQLite reads the row id if the table has no such column.
- A width is refused if it's below 1, or is for a number or a flag. The field then keeps any column and width that it had.
- Losing no match comes first, so a row that fills its column is fetched whenever its whole text could match.
- A stored text that's exactly as long as its column's width may have been cut, and the clause treats it so.
- If the screen names a field whose column has a width, the clause doesn't decide alone, even if the width makes no difference to that test.
- A field without a column is listed even if its only tests are in an alternative that the description rules out.
- No stored text has NUL, so a test that could only pass with one is left out of the clause too.
- Only what's left in a clause counts toward its limit on nesting.
