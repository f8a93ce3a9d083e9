# Notes

## Open questions
None.

## Rules that must always hold
1. The screen and then the remainder find exactly the records that the condition finds after conversion. So the screen never excludes a match.
2. A bound on a rounded number includes every old value that rounds into range, and no other.
3. A set leaves no remainder if none of its texts does alone, unless a part is itself a merged or recoded join.
4. Simplifying a condition never changes which records match it.
5. Conversion gives each field the value that the mapping describes, or fails. It never wraps or guesses.
6. A clause never leaves out a row that fits the table's description and would match after conversion, even if a column holds only the start of its text. Selecting by the plan from the fetched records then gives exactly the matches.
7. When the answer says that the clause alone decides, every selected row that can be converted is a match.
8. A row whose texts are all shorter than their columns' widths is selected just as it would be without the widths.
9. A clause selects the same rows of its table whatever indexes that has, before and after ANALYZE.
10. No wanted text or column name can change what the statement does.
11. A clause that's accepted runs in one subquery of a SELECT, an UPDATE or a DELETE.

## Other rules
- Simplifying reorders a group: tests of one field come first, sorted by name, and then nested groups.
- An open bound stays open on the old field. So a number that overflows on that side passes the screen, and its conversion reports it. After several steps it may be screened out instead, as when a second scaling leaves no number that could match.
- A join skips a missing part along with its separator, and keeps an empty one. If every part is missing, so is the joined field. A join of one source is just that source, whatever its kind.
- Defining a field again replaces its source. A source always reads the old record, and never another new field.
- Up to 20 alternatives in a group are written as they are. Beyond that, those that only test for values are gathered into lookups, unless that would make the clause too deep.
- A field without a column is listed even if its only tests are in an alternative that the description rules out.
- No stored text has NUL, so a test that could only pass with one is left out of the clause.
