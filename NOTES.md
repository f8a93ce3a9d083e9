# Notes

## Open questions
- **Should a column named `rowid`, `oid` or `_rowid_` be refused?** If the table has no such column, SQLite reads its row id and reports no error, however the name is quoted. They're accepted, since a table may really have one, and the row id may be what's meant.

## Rules that must always hold
1. The screen never excludes a record that would match once it's converted.
2. The screen and then the remainder find exactly the records that my condition finds after conversion.
3. A bound on a rounded number includes every old value that rounds into range, and no other.
4. Simplifying a condition never changes which records match it.
5. Conversion gives each field the value that my mapping describes, or fails. It never wraps or guesses.
6. A clause never leaves out a row that fits my description of the table and would match after conversion. Selecting by the plan from the fetched records then gives exactly my matches.
7. When the answer says that the clause alone decides, every selected row that can be converted is a match.
8. No wanted text or column name can change what the statement does.

## Other rules
- Simplifying reorders a group: tests of one field come first, sorted by name, and then nested groups.
- An open bound stays open on the old field. So a number that overflows on that side passes the screen, and its conversion reports it. After several steps it may be screened out instead, as when a second scaling leaves no number that could match.
- A join skips a missing part along with its separator, and keeps an empty one. If every part is missing, so is the joined field. A join of one source is just that source, whatever its kind.
- Defining a field again replaces its source. A source always reads the old record, and never another new field.
- A record that can't be converted is no match. The screen or a clause may exclude it, and then nothing reports it.
- A negation matches a record that lacks the field, and so in a clause it matches NULL.
- A large set is pushed back exactly, even where checking it costs more than converting the record.
- A join of no parts, or nesting that exhausts the stack, is the caller's mistake, and panics.
- A bad column name is refused when it's described, whether or not a screen uses it, and the field keeps any column that it had.
- A field without a column is listed even if its only tests are in an alternative that the description rules out.
- No stored text has NUL, so a test that could only pass with one is left out of the clause too.
- Only what's left in a clause counts toward its limit on nesting.
