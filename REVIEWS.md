# Reviews

## 2027-01-08, of 79a830c
Two bugs: one makes a search take minutes, and one is minor. No match was lost or wrong.

### Tried
All through a caller that isn't committed, with each clause run by SQLite 3.40.1.
- About 550,000 drawn searches, each with and without widths, against a new model in Python. They checked `select`, that a clause loses no match, `is_exact`, and that widths change nothing for short texts. They drew every builder and rounding, Int's ends, quotes, NUL, combining marks and emoji, columns named `true`, `NULL` or `--`, and widths from 1 to the largest Int. The tables had all three collations, compound, partial and descending indexes, `STRICT`, `WITHOUT ROWID` and `ANALYZE`. None differed.
- Sets of up to 100,000 values, alone and together, and 12 to 24 levels of wide groups, with indexes and in subqueries.
- The same searches at different widths, on a million rows.

### Bugs
**1. A width makes a search for many values take minutes.**
- Input: `ref` is `join([stored("depot"), stored("serial")], "/")`. Both are indexed text columns, described as never NULL, and `serial` has a width of 5. There are a million records: depots "LDS" and "YRK", each with serials "2022-000000" to "2022-099999", and the same for each year to 2026. The search is for `ref` to be one of the 3,000 texts "LDS/2026-000000", "LDS/2026-000007", and so on by sevens.
- Right answer: the 100,000 rows that hold "LDS" and "2026-", in about a second at most. A search for just one of those texts counts the very same rows in 0.03 s. All 3,000 take 0.02 s on a column of whole texts, and 0.01 s if `serial` isn't described at all, which is what a width was meant to improve on. Nothing under "What's slow" covers this.
- What happened: `SELECT count(*)` gave the right count, after 112 s in one run and 144 s in another. The clause is 222 KB, and has ``(`depot` COLLATE BINARY = 'LDS' AND `serial` COLLATE BINARY = '2026-')`` 3,000 times. With 300 texts it takes 13 s.
- It needs no join. An `any_of` of 3,000 tests like `starts_with("2026-000007")`, on a kept field with that width, took 36 s to count 100,000 rows of a million. One of them counts the same rows in under 0.01 s.

**2. Minor: a clause of 24 levels doesn't run in every subquery.**
- Input: start with the negation of `field("n0").starts_with("a")`. Wrap it 24 times, by `all_of` and `any_of` in turn, each time beside `at_least(1)` of a new number field. Every field is kept, and has a column that may be NULL. Run `UPDATE t SET x = 1 WHERE x > 0 AND rowid IN (SELECT rowid FROM t WHERE y > 0 AND <clause>)`.
- Right answer: it runs, since README.md says that the limit "leaves room to use it in a subquery".
- What happened: `where_clause` accepts it, and SQLite reports "parser stack overflow". Similar `SELECT`s ran. A width can leave less room: with a negated `ends_with` innermost, a subquery inside a subquery runs if `n0` has no width, and overflows if it has one.

### Known gaps, for the owner to decide
README.md or NOTES.md names each of these. I tried them, and each could hurt a user.
- **A large set on a join of several parts takes minutes.** Five nullable columns joined by spaces, and 1,000 addresses like "7 Upper High Street Newcastle upon Tyne NE7 4AB", give a clause of 18 MB that takes SQLite 21 s on an empty table. 3,000 give 54 MB and 188 s, and still leave a remainder. README.md warns of "tens of thousands of alternatives", but a user wouldn't guess that one address makes 200. Should `max_splits` limit the whole set?
- **A large set is slow for each row in SQLite too,** though README.md only says so of `matches`. On 100,000 indexed rows, 5,000 rounded values took 6 s, and "none of 3,000 joined names" took 19 s.
- **A database in UTF-16 loses matches silently.** `starts_with("Le")` doesn't select "Leeds" there.
- **A column that's wrongly described as `oid` gives wrong rows silently,** and the answer `is_exact`. The owner has settled this as built.
- **A count in the database can include rows that can't be converted.** If an unrelated field overflows, the clause for "York" `is_exact` and passes the row, while `select` fails on it.
- **`select` can't tell that it was given a cut text.** Given the column's "Wolve", it returns none for a search for "Wolverhampton", with no error.
- **"Isn't Wolverhampton" fetches every row** when the width is 5. That's the open question in NOTES.md. Fetching fewer would lose matches.
