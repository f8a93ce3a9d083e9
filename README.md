# backfilter
This package lets you search old records by today's field names, without converting them all first. You give it a condition on today's shape, and a mapping that says how today's fields are made from the old ones. It gives you a plan with two conditions. The *screen* tests an old record as it's stored, and the *remainder* is whatever is left to check after conversion. It can also write the screen as a WHERE clause for SQLite.

## Searching old records
In your own project, run `stet add DIR lib/backfilter`, where DIR is this folder. Then save this program as src/main.stet, and run `stet run src/main.stet`. Each comment shows what's printed.

```stet
import lib/backfilter { Condition, Mapping, Record, field, join, rewrite, stored }

fn main() {
  var mapping = Mapping {}
  mapping.rename("town", to: "city")
  mapping.define("kilos", stored("grams").scale(1, 1000, :half_up))
  mapping.define("name", join([stored("first"), stored("last")], " "))

  wanted = Condition.all_of([field("kilos").between(3, 5), field("name").contains("Ada")])
  plan = rewrite(wanted, mapping)

  // grams in 2500..=5499 and (first contains "Ada" or last contains "Ada")
  Console.print("{plan.screen}")
  // always
  Console.print("{plan.remainder}")

  // Map { "kilos": 3, "name": "Ada" }
  record: Record = Map.of_pairs([("grams", :whole(2500)), ("first", :text("Ada"))])
  if plan.select(record) is some(found) { Console.print("{found}") }
}
```

`plan.select` only converts a record that passes the screen, and returns it if it also passes the remainder. In this folder, `stet run demo/main.stet` runs a longer example.

## What's proved and what's only tested
These are proved for every condition and mapping, and every record that can be converted:
- The screen never excludes a record that would match after conversion.
- The screen and the remainder together find exactly your condition's matches, and so does `select`.
- A condition that names no joined field leaves no remainder, and without a remainder the screen alone finds the matches. So a bound on a rounded number includes every old value that rounds into range, and no other.
- A condition that does name a joined field is still screened by its other tests. In the example, no record passes unless its grams round to 3, 4 or 5 kilos.

A clause is written in two steps. The screen first becomes a condition on what the table's columns hold. That condition is proved to lose no match, for every row that fits your description of the table. It's then spelled out in SQL, and **it's only tested that the SQL selects the same rows.**

How short the screen is, how tightly it screens joined text, and how long anything takes are also only tested. [The last section](#the-proofs-and-tests-in-detail) has the full lists.

## Mappings
A record is a Map from names to whole numbers, texts and flags. A mapping lists each of today's fields, by `keep(names)`, `rename(old_name, to: name)` or `define(name, source)`. `rewrite` fails with `UnknownField` if the condition names any other.

| Source | Its value |
|-|-|
| `stored(name)` | The old record's field |
| `Source.constant(value)` | The same for every old record |
| `source.or_default(value)` | `value` where the source is missing |
| `source.scale(multiplier, divisor, rounding)` | A number times a fraction, rounded by `:floor`, `:ceiling`, `:up`, `:down`, `:half_up`, `:half_down` or `:half_even`. "Up" is away from zero |
| `source.merge(categories, into: value)`, `source.recode(codes)` | The listed values are replaced, and others are kept |
| `join(sources, separator)` | One or more texts joined, leaving out the missing ones |

Sources nest in any order. `mapping.convert(record)` fails with `ConversionError` if it would scale what isn't a number, join what isn't text, or overflow. Such a record is never a match. `select` fails on it if it passes the screen, but nothing reports it if the screen or a clause excludes it.

## Conditions
Start with `field(name)`, and combine tests with `Condition.all_of`, `any_of` and `negated`. `simplify(condition)` shortens a condition without a mapping.

| For | Tests |
|-|-|
| Any value | `is_present`, `is_missing`, `equals`, `one_of` |
| Whole numbers | `between`, `at_least`, `at_most`, `above`, `below` |
| Text, byte by byte | `starts_with`, `ends_with`, `contains`, `sorts_from`, `sorts_before` |

Apart from `is_missing`, a test is false of a missing field or a value of another kind, so its negation is true.

## Screening in SQLite
`where_clause(plan, table)` writes the screen as a clause for SQLite 3.40. The package opens no database, so you run the statement yourself.

```stet
import lib/backfilter {
  Column, Condition, Mapping, Record, Table, field, rewrite, stored, where_clause,
}

fn main() {
  var mapping = Mapping {}
  mapping.rename("town", to: "city")
  mapping.define("kilos", stored("grams").scale(1, 1000, :half_up))

  // The table has the weights, but the towns are kept somewhere else.
  var table = Table()
  table.describe("grams", Column { name: "weight_g", kind: :whole, is_nullable: true })

  wanted = Condition.all_of([field("kilos").between(3, 5), field("city").starts_with("Le")])
  plan = rewrite(wanted, mapping)
  clause = where_clause(plan, table)

  // SELECT * FROM parcels WHERE `weight_g` BETWEEN 2500 AND 5499
  statement = "SELECT * FROM parcels WHERE {clause.sql}"
  Console.print(statement)
  // ["town"] false
  Console.print("{clause.fields_without_column} {clause.is_exact}")

  // Map { "city": "Leeds", "kilos": 3 }
  for record in fetch(statement) {
    if plan.select(record) is some(found) { Console.print("{found}") }
  }
}

// This stands in for your own code, which runs the statement and makes an old record of each row.
// It leaves out each NULL, and adds the fields that are kept elsewhere.
fn fetch(_statement: Str) -> List<Record> {
  [
    Map.of_pairs([("grams", :whole(2500)), ("town", :text("Leeds"))]),
    Map.of_pairs([("grams", :whole(5499)), ("town", :text("York"))]),
  ]
}
```

`table.describe` gives an old field its column, or replaces the one that it had. If the column's name is empty or has NUL, it fails with `InvalidColumnName` and changes nothing. A `:whole` or a `:flag` (0 or 1) is in an INTEGER column. A `:text` is in a TEXT column, as UTF-8 without NUL, under any collation. NULL is a missing field.

The answer has three parts:
- `sql` is one expression, with its values written in. You can append `AND …` without adding brackets.
- `fields_without_column` lists the screen's fields that have no column, sorted, each once. Each test of such a field comes out whichever way helps the row to pass.
- `is_exact` says that the clause alone decides, so you can count or page in the database. It's true when that list is empty, the screen names no field whose column has a width, and the plan has no remainder.

The clause leaves out what the description already answers, such as a test for another kind than the column's. A screen that's one equality, set, number range, text bound or nonempty prefix can search an ordinary index, given the default collation.

### Columns that hold only the start of a text
Give such a column a width, by `table.describe_narrow("town", column, width: 5)` in place of `describe`. The column holds the field's first `width` Unicode code points, or all of a shorter text. The whole text has no NUL either.

`describe_narrow` refuses a bad name as `describe` does. If the width is below 1 or the column isn't `:text`, it fails with `InvalidWidth` and changes nothing. Describing a field again replaces or removes its width. `table.widths` lists the widths, beside `table.columns`.

A text that's shorter than the width is tested as usual. One that fills the column may have been cut, so it passes each test that its whole text could. With a width of 5, a search for "Wolverhampton" fetches every row that holds "Wolve", and can still search an index. Its negation fetches those rows too, since they may be Wolverton. `ends_with` and `contains` fetch every row that fills the column. Wanted texts that the column can't tell apart become one test, so thousands of them cost SQLite what one does.

## How you can get wrong rows
None of these gives an error.
- **The table breaks your description, or the database is in UTF-16.** A clause may then lose matches or select other rows.
- **You give `select` a cut text.** It needs the whole record, and not what a narrow column holds.
- **A column's name means something else in your statement.** SQLite usually reports a column that the table lacks. But it reads `rowid`, `oid` and `_rowid_` as the row id, and it may take a name for an alias.
- **You count rows that can't be converted.** A clause may select one even if it `is_exact`, as when a field that it doesn't test would overflow.
- **You append a bound of your own.** SQLite 3.40.1 can skip `IS NOT NULL` or a range with one end, where its column follows a set's in an index. A clause makes such tests twice, so that indexes and `ANALYZE` don't change its rows. Repeat yours too, as in `AND no <= 5 AND (no <= 5) IS 1`.
- **You join a table that has an indexed VIRTUAL generated column to another table.** After `ANALYZE`, SQLite 3.40.1 can then give wrong counts. It does so for SQL that's written by hand too.
- **You translate a negation as `NOT`.** For another store, you can translate `plan.screen`, which is a plain variant, and then check `plan.remainder.matches(converted)`. A negation has to match a missing field, so in SQL it's `(…) IS NOT TRUE`.

## Limits
### Splitting joined text
Only joined text leaves a remainder. It does so when its order is tested, or when splitting the wanted text among the parts uses up `rewrite`'s `max_splits`, which is 256 unless you pass another. That's roughly a number of ways to split it. But once a join has split the text, it passes at most half to the joins inside it, so ten nested joins can use it up on one separator.

Each text of a set has its own `max_splits`, so the set only leaves a remainder if one of its texts would alone. The exception is where a part is itself a merged or recoded join.

### The depth of a clause
A clause may have 20 levels of groups, and beyond that `where_clause` fails with `NestedTooDeeply`. Only what's left in the clause counts. A group of more than 20 parts is divided into inner groups, so 5,000 alternatives take three levels.

A join, a merge or a default can add levels to your condition's. So 21 merges in a row can get a lone `between` refused as too deep. One `recode` with all their codes avoids that.

The limit leaves room for one subquery. Every accepted clause runs in `UPDATE t SET x = 1 WHERE x > 0 AND rowid IN (SELECT rowid FROM t WHERE y > 0 AND <clause>)`, and in the SELECT and the DELETE that have the same WHERE. A subquery inside a subquery may give "parser stack overflow". SQLite's parser has 100 slots, of which a clause takes at most 69, and that UPDATE leaves 8 to spare. Each further bracket around the clause takes one, and each `… AND` or `… OR` that's waiting for it takes two.

### What's slow
A large set is usually quick. On a field that's only renamed it's one test, and 100,000 values take 0.2 s. On a joined field it's one lookup, beside tests that an index can serve. If its texts share a few values of one part, as references from a few depots do, the set or its negation costs about one scan of the table at worst, whatever the indexes. For 3,000 texts and a million rows, that's about a second with two parts, and under 3 s with five.

These are slow in a clause:
- **SQLite's time to prepare alternatives grows with the square of their number.** It takes about 0.2 s for 5,000 ranges, and 5 s for 30,000.
- **A large set on a rounded field stays a list of alternatives, as many prefixes or ranges do.** SQLite may try them all on every row, or go through the same rows again for each. With 3,000 and a million rows, that takes minutes. It helps to index the column that tells the wanted values apart, and to run `ANALYZE`.
- **A few large sets on a joined field stay alternatives too.** That happens where most texts have their own merged or recoded value in two parts at once, where each can be split in hundreds of ways, or where the join has over 16 parts. A set whose texts share no part is also slow, if it matches a great many rows and no index serves it. The same advice helps, and so does indexing all the parts together, or describing a column as never NULL if it is. You can also leave a part undescribed, and let `select` decide.
- **A large set on a join of many parts that may be NULL lists every split of every text.** 1,000 addresses of nine words in five parts make 56 MB. That takes 4 s and 900 MB to write, and SQLite runs it in about 5 s.
- **`max_splits` hardly limits an order test on a join.** Fifty words on 16 parts that may be NULL make a clause of 61 MB.
- **SQLite can only search an index for the smallest parts of a large "and",** up to the one that makes 16 tests. The rest are hidden from its planner by `IS 1`, since it would take minutes over them, or fail.

These are slow in the package itself:
- **A large set on a joined or rounded field is always pushed back exactly,** and `matches` tries its alternatives in turn. With 1,000 values that's about 10 µs a record, where converting and then matching takes 0.1 µs.
- **Each of many tests of one field may visit every value of a large set or recoding.** A set of 20,000 with as many excluded prefixes takes about a second to rewrite.
- **Nested groups that turn out to be one are sorted again at each level.** Double negations cause that, as do alternatives that a table's description rules out. 4,000 levels take about a second.
- **Joins that are nested a hundred deep can take from a second to over 20.** Give one `join` all the parts where you can.
- **Each split of a text holds a copy of it.** A megabyte with 250 separators takes 750 MB.

## The proofs and tests in detail
proved.stet states the main promises, and AGENTS.md is a guide to the code. These are proved as well:
- `rewrite` succeeds exactly when the condition names only today's fields. `UnknownField` names a field that's in the condition and not in the mapping.
- `convert` gives each field its source's value, and fails exactly when some field can't be made. `ConversionError` names such a field, and a problem that it really has. For such a record, `select` fails in that way if it passes the screen, and otherwise returns none.
- Simplifying never changes the matches.
- `rewrite`, `simplify`, `matches`, `convert` and `select` always end, and only panic if they run out of stack or memory.
- Each test in the table of conditions names just its own field, and matches just the values that its name says, up to the ends of Int. Each source in the table of mappings has the value given there, and `join` does for any number of parts. `define`, `rename` and `keep` set the fields that they name, and no other.
- Describing a field sets its column, sets or removes its width, and changes no other field. It fails just for the bad names and widths given above, and then names the field and changes nothing.
- `fields_without_column` has just the screen's fields that have no column, and `is_exact` is true just when every field of the screen has a column with no width, and there's no remainder.
- By SQLite's rule for quotes, a quoted text or column name is one token, which reads back as that text.

These are proved of the condition that a clause spells out, for every row that fits your description:
- If the answer `is_exact`, every row that it passes and that can be converted is a match.
- It passes the same rows as the screen, taking each test of a field without a column whichever way helps the row to pass. The exception is a row in which a tested text fills its column's width, which may be fetched in vain.
- A row whose texts are all shorter than their columns' widths passes just as it would without the widths.

The proofs have these limits:
- They cover calls that return or fail. Nesting that exhausts the stack panics, and so does a `join` of no parts. The builders, `where_clause` and printing aren't proved to have no other panic. Nothing is proved about time or memory.
- They don't say whether a record that can't be converted passes the screen, or which error is reported if it has several.
- They go by the package's own definitions of matching and converting, so they don't cover your own translation of a screen.

These are only tested:
- The tests check how short the screen and the remainder are, how tight the screen is on joined text, when joined text leaves no remainder, the limit that `max_splits` sets, and printing.
- They check that a clause's SQL selects the right rows, which includes gathering alternatives into lookups and quoting every text and name. They also check how few rows it fetches in vain, that it uses indexes and that they don't change its rows, what it leaves out, when it's refused as too deep, that it runs in a subquery, and that `fields_without_column` is sorted and has no repeats.

To check the package's definitions, tests/modeled.tests compares it with a plain model that shares none of its logic. It draws every builder, every kind of value, numbers up to the ends of Int, and records that can't be converted.

`stet test --scripts` also has SQLite run clauses, through Python's `sqlite3` module. It compares 13,200 drawn searches with the model, half of them on tables with widths, and runs 6,000 more on drawn indexes, before and after `ANALYZE`. It also times conditions of 100,000 values, and large sets on up to a million rows.
