# Reviews

## 2027-01-08, of 79a830c
Two bugs: one makes a search take minutes, and one is minor. No match was lost or wrong.

### Tried
All through a caller that isn't committed, with each clause run by SQLite 3.40.1.
- About 550,000 drawn searches, each with and without widths, against a new model in Python. They checked `select`, that a clause loses no match, `is_exact`, and that widths change nothing for short texts. They drew every builder and rounding, Int's ends, quotes, NUL, combining marks and emoji, columns named `true`, `NULL` or `--`, and widths from 1 to the largest Int. The tables had all three collations, compound, partial and descending indexes, `STRICT`, `WITHOUT ROWID` and `ANALYZE`. None differed.
- Sets of up to 100,000 values, alone and together, and 12 to 24 levels of wide groups, with indexes and in subqueries.
- The same searches at different widths, on a million rows.

### Bugs
**1. A width makes a search for many values take minutes.**
- Input: `ref` is `join([stored("depot"), stored("serial")], "/")`. Both are indexed text columns, described as never NULL, and `serial` has a width of 5. There are a million records: depots "LDS" and "YRK", each with serials "2022-000000" to "2022-099999", and the same for each year to 2026. The search is for `ref` to be one of the 3,000 texts "LDS/2026-000000", "LDS/2026-000007", and so on by sevens.
- Right answer: the 100,000 rows that hold "LDS" and "2026-", in about a second at most. A search for just one of those texts counts the very same rows in 0.03 s. All 3,000 take 0.02 s on a column of whole texts, and 0.01 s if `serial` isn't described at all, which is what a width was meant to improve on. Nothing under "What's slow" covers this.
- What happened: `SELECT count(*)` gave the right count, after 112 s in one run and 144 s in another. The clause is 222 KB, and has ``(`depot` COLLATE BINARY = 'LDS' AND `serial` COLLATE BINARY = '2026-')`` 3,000 times. With 300 texts it takes 13 s.
- It needs no join. An `any_of` of 3,000 tests like `starts_with("2026-000007")`, on a kept field with that width, took 36 s to count 100,000 rows of a million. One of them counts the same rows in under 0.01 s.

**2. Minor: a clause of 24 levels doesn't run in every subquery.**
- Input: start with the negation of `field("n0").starts_with("a")`. Wrap it 24 times, by `all_of` and `any_of` in turn, each time beside `at_least(1)` of a new number field. Every field is kept, and has a column that may be NULL. Run `UPDATE t SET x = 1 WHERE x > 0 AND rowid IN (SELECT rowid FROM t WHERE y > 0 AND <clause>)`.
- Right answer: it runs, since README.md says that the limit "leaves room to use it in a subquery".
- What happened: `where_clause` accepts it, and SQLite reports "parser stack overflow". Similar `SELECT`s ran. A width can leave less room: with a negated `ends_with` innermost, a subquery inside a subquery runs if `n0` has no width, and overflows if it has one.

### Known gaps, for the owner to decide
README.md or NOTES.md names each of these. I tried them, and each could hurt a user.
- **A large set on a join of several parts takes minutes.** Five nullable columns joined by spaces, and 1,000 addresses like "7 Upper High Street Newcastle upon Tyne NE7 4AB", give a clause of 18 MB that takes SQLite 21 s on an empty table. 3,000 give 54 MB and 188 s, and still leave a remainder. README.md warns of "tens of thousands of alternatives", but a user wouldn't guess that one address makes 200. Should `max_splits` limit the whole set?
- **A large set is slow for each row in SQLite too,** though README.md only says so of `matches`. On 100,000 indexed rows, 5,000 rounded values took 6 s, and "none of 3,000 joined names" took 19 s.
- **A database in UTF-16 loses matches silently.** `starts_with("Le")` doesn't select "Leeds" there.
- **A column that's wrongly described as `oid` gives wrong rows silently,** and the answer `is_exact`. The owner has settled this as built.
- **A count in the database can include rows that can't be converted.** If an unrelated field overflows, the clause for "York" `is_exact` and passes the row, while `select` fails on it.
- **`select` can't tell that it was given a cut text.** Given the column's "Wolve", it returns none for a search for "Wolverhampton", with no error.
- **"Isn't Wolverhampton" fetches every row** when the width is 5. That's the open question in NOTES.md. Fetching fewer would lose matches.

## 2027-01-08, of 9b09b0c
Three bugs: one gives a wrong answer, one makes a search take minutes, and one is minor. The code is the same as in the review above, so its two bugs are still open.

### Tried
All from another project that adds the package and isn't committed, with each clause run by SQLite 3.40.1.
- About 500,000 drawn searches, each in eight statements, among them joins, views with `UNION ALL` or `LEFT JOIN`, `HAVING` and `ORDER BY`. The tables had `INTEGER PRIMARY KEY`, generated columns, indexes on expressions, and two fields in one column.
- About 4.5 million drawn "and"s of equalities, sets and bounds, on tables with compound indexes. 97 gave extra rows, as in bug 1, and none lost a row.
- One search with its indexes made in either order, and before and after `ANALYZE`.
- Order tests on joins of up to 16 parts, sets on a join with a merged or recoded part, up to 200 merges in a row, and conditions built one part at a time, up to 100,000.
- README.md's three examples, which print what they say.

### Bugs
**1. A clause that `is_exact` selects a row that doesn't match.**
- Input: `id` is `no` and `city` is `town`, both renamed. `status` is `state`, with "new" and "held" merged into "open". Each old field is described by its own column, never NULL and with no width. The search is `all_of` these: `city` equals "York", `status` equals "open", and `id` is `at_most(5)`. The table is:
  ```sql
  CREATE TABLE t (no INTEGER PRIMARY KEY, town TEXT, state TEXT);
  INSERT INTO t VALUES (1, 'York', 'held'), (2, 'T2', 'new'), (3, 'T3', 'new'), (4, 'T4', 'new'),
    (5, 'T5', 'new'), (6, 'T6', 'new'), (7, 'T7', 'new'), (8, 'T8', 'new'), (9, 'T9', 'new'),
    (10, 'York', 'new');
  CREATE INDEX i ON t (town, state);
  ANALYZE;
  ```
- Right answer: row 1 alone, which is what `plan.select` gives. Rule 7 in NOTES.md says that every selected row is then a match, and README.md says that "you can count or page in the database", for SQLite 3.40.
- What happened: the answer `is_exact`, but `SELECT * FROM t WHERE <clause>` gives rows 1 and 10, and `count(*)` gives 2. The clause is ``(`no` <= 5 AND `state` COLLATE BINARY IN ('open', 'new', 'held') AND `town` COLLATE BINARY = 'York')``. A like table of 100,000 rows does the same.
- The clause reads correctly, and gives row 1 alone with `NOT INDEXED` or without `ANALYZE`. So SQLite 3.40.1 is at fault, but that's the version that the package writes for, and this is an ordinary table and search. It needs no primary key: `at_least` and `sorts_from` did it too, where their column is `DESC` in the index and follows those of an equality and a set.

**2. A set on a joined field takes minutes or a moment, by the order in which two indexes were made.**
- Input: the mapping, million records and 3,000 texts of bug 1 in the review above, but with no width. Index `serial` first and then `depot`, and don't run `ANALYZE`.
- Right answer: the 3,000 rows, in about a second at most. It takes 0.02 s if `depot` is indexed first, or after `ANALYZE`. `depot || '/' || serial IN (…)`, which can't search an index, takes 0.3 s.
- What happened: `SELECT count(*)` gave the right count after 153 s. 300 texts take 13 s, and 12 s if only `depot` is indexed. With no index at all, 3,000 take 75 s.
- That last figure is the gap above, "A large set is slow for each row in SQLite too". The new part is that indexing every column can be slower still. README.md mentions neither indexes nor `ANALYZE` for this, and its figure for a clause of this size is 0.2 s to prepare.

**3. Minor: the texts of a set don't each have their own allowance of splits.**
- Input: `ref` is `join([join([stored("a"), stored("b")], ""), stored("c")], " ")`, with nothing merged or recoded, and the default `max_splits`. The search is for `ref` to be one of "A1 to be left at the back door" and "MT84MALT011000012345MTLCAST001S rent".
- Right answer: no remainder. Each text alone leaves none, and README.md says that "each text of a set has its own allowance, unless a part is itself a merged or recoded join".
- What happened: together they leave a remainder, and the clause no longer `is_exact`. The screen passes a record with `a` "XX", `b` "YY" and no `c`, which each text's own screen excludes. `any_of` two `equals` does the same. `select` is still right.

### Known gaps, for the owner to decide
I tried these, and each could hurt a user. README.md touches on all but the first.
- **SQLite 3.40.1 can lose rows when the old table is joined to another.** It happened where the tested column is a `VIRTUAL` generated one, such as `substr(town, 1, 5)`, in a compound index after the join's key, and `ANALYZE` has run. A test written by hand loses them too, and the table alone gives the right rows, so I don't count it as the package's bug. Should README.md warn of it?
- **One test can be refused as too deep, on a field with many merges.** With 25 `merge`s in a row that move codes into and out of a range in turn, a lone `between` fails with `NestedTooDeeply`. So did `sorts_from` with 50 drawn merges. Such codes in one `recode` give a clause of three tests.
- **A set on a join with a merged part takes about 100 KB of SQLite's memory for each text.** With three depots merged into one, 5,000 texts took 490 MB and 20,000 took 1.9 GB, on a table of ten rows. README.md only warns of time.
- **`max_splits` hardly limits an order test on a join.** `sorts_from("7 Upper High Street Newcastle upon Tyne NE7 4AB")` on eight parts gives about 2,000 alternatives with the default of 256, and 900 with 48. Fifty words on 16 parts give a clause of 10 MB.
- **A large "and" can hide its one indexed test.** Beside 16 equalities on fields whose names sort earlier, `id` equals 5 no longer searches its index, and takes 0.3 s on a million rows. The caller can't choose which tests SQLite sees.
