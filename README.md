# backfilter
Rewrites a condition on today's record shape into one on an older shape, so that old records can be screened before they're converted.

Add it with `stet add DIR lib/backfilter`, where DIR is this folder.

```stet
import lib/backfilter { Condition, Mapping, Record, field, join, rewrite, stored }

fn main() {
  var mapping = Mapping {}
  mapping.rename("town", to: "city")
  mapping.define("kilos", stored("grams").scale(1, 1000, :half_up))
  mapping.define("name", join([stored("first"), stored("last")], " "))

  wanted = Condition.all_of([field("kilos").between(3, 5), field("name").contains("Ada")])
  plan = rewrite(wanted, mapping)

  // grams in 2500..=5499 and (first contains "Ada" or last contains "Ada")
  Console.print("{plan.screen}")
  // always
  Console.print("{plan.remainder}")

  // Map { "kilos": 3, "name": "Ada" }
  record: Record = Map.of_pairs([("grams", :whole(2500)), ("first", :text("Ada"))])
  if plan.select(record) is some(found) { Console.print("{found}") }
}
```

`plan.screen` is the condition for the old shape, and `plan.remainder` is what's left to check after conversion. `plan.select` applies both, and only converts a record that passes the screen. SQLite can run the screen for you (see below). For another store, translate `plan.screen`, which is a plain variant, and then check `plan.remainder.matches(converted)`. `stet run demo/main.stet` runs a longer example.

## Mappings
A record is a Map from names to whole numbers, texts and flags. A mapping lists each of today's fields, by `keep(names)`, `rename(old_name, to: name)` or `define(name, source)`. `rewrite` fails with `UnknownField` if the condition names any other.

| Source | Its value |
|-|-|
| `stored(name)` | The old record's field |
| `Source.constant(value)` | The same for every old record |
| `source.or_default(value)` | `value` where the source is missing |
| `source.scale(multiplier, divisor, rounding)` | A number times a fraction, rounded by `:floor`, `:ceiling`, `:up`, `:down`, `:half_up`, `:half_down` or `:half_even`. "Up" is away from zero |
| `source.merge(categories, into: value)`, `source.recode(codes)` | The listed values are replaced, and others are kept |
| `join(sources, separator)` | One or more texts joined, leaving out the missing ones |

Sources nest in any order. `mapping.convert(record)` fails with `ConversionError` if it would scale what isn't a number, join what isn't text, or overflow.

## Conditions
Start with `field(name)`, and combine with `Condition.all_of`, `any_of` and `negated`. `simplify(condition)` shortens one without a mapping.

| For | Tests |
|-|-|
| Any value | `is_present`, `is_missing`, `equals`, `one_of` |
| Whole numbers | `between`, `at_least`, `at_most`, `above`, `below` |
| Text, byte by byte | `starts_with`, `ends_with`, `contains`, `sorts_from`, `sorts_before` |

Apart from `is_missing`, a test is false of a missing field or a value of another kind, so its negation is true. If you write SQL by hand, a negation is `(…) IS NOT TRUE`.

Only joined text leaves a remainder: when its order is tested, or when dividing the wanted text among the parts uses up `rewrite`'s `max_splits`, which is 256 unless you pass another. That's roughly a number of ways, but a join passes at most half to the joins inside it once it has divided the text, so ten nested joins can use it up on one separator. Each text of a set has its own allowance, so the set only leaves a remainder if one of its texts would alone. The exception is where a part is itself a merged or recoded join.

## Screening in SQLite
`where_clause(plan, table)` writes the screen as a clause for SQLite 3.40. The package opens no database.

```stet
import lib/backfilter {
  Column, Condition, Mapping, Record, Table, field, rewrite, stored, where_clause,
}

fn main() {
  var mapping = Mapping {}
  mapping.rename("town", to: "city")
  mapping.define("kilos", stored("grams").scale(1, 1000, :half_up))

  // The table has the weights, but the towns are kept somewhere else.
  var table = Table()
  table.describe("grams", Column { name: "weight_g", kind: :whole, is_nullable: true })

  wanted = Condition.all_of([field("kilos").between(3, 5), field("city").starts_with("Le")])
  plan = rewrite(wanted, mapping)
  clause = where_clause(plan, table)

  // SELECT * FROM parcels WHERE `weight_g` BETWEEN 2500 AND 5499
  statement = "SELECT * FROM parcels WHERE {clause.sql}"
  Console.print(statement)
  // ["town"] false
  Console.print("{clause.fields_without_column} {clause.is_exact}")

  // Map { "city": "Leeds", "kilos": 3 }
  for record in fetch(statement) {
    if plan.select(record) is some(found) { Console.print("{found}") }
  }
}

// This stands in for your own code, which runs the statement and makes an old record of each row.
// It leaves out each NULL, and adds the fields that are kept elsewhere.
fn fetch(_statement: Str) -> List<Record> {
  [
    Map.of_pairs([("grams", :whole(2500)), ("town", :text("Leeds"))]),
    Map.of_pairs([("grams", :whole(5499)), ("town", :text("York"))]),
  ]
}
```

`table.describe` gives an old field its column, or replaces the one that it had. It fails with `InvalidColumnName` if the name is empty or has NUL. A `:whole` or a `:flag` (0 or 1) is in an INTEGER column. A `:text` is in a TEXT column, as UTF-8 without NUL, under any collation. NULL is a missing field. Nothing is promised for a row that breaks the description, or for a database in UTF-16.

| The answer's | What it is |
|-|-|
| `sql` | One expression, with its values written in. You can append `AND …` without adding brackets |
| `fields_without_column` | The fields that the screen names and that have no column, sorted, each once |
| `is_exact` | True when that list is empty, the screen names no field whose column has a width, and the plan has no remainder. The clause alone then decides, so you can count or page in the database. It may still select a row that can't be converted |

If every field has a column with no width, the clause selects just the rows that the screen passes. Each test of a field without a column comes out whichever way helps the row to pass. What the description settles is left out, such as a test for another kind than the column's. A screen that's one equality, set, number range, text bound or nonempty prefix can search an ordinary index, given the default collation.

A clause selects the same rows whatever indexes the table has, before and after `ANALYZE`. For that it makes a test twice if it's `IS NOT NULL` or a range with one end, since SQLite 3.40.1 can skip such a test where its column follows a set's in an index. **A bound that you append yourself can still be skipped,** so repeat it too, as in `AND no <= 5 AND (no <= 5) IS 1`.

SQLite reports an error if the table lacks a column that the clause uses, unless the name means something else in your statement, as `rowid`, `oid`, `_rowid_` or an alias does.

**A clause may have 20 levels of groups,** and beyond that `where_clause` fails with `NestedTooDeeply`. Levels are counted in what's left of the screen, where a join, a merge or a default can add some to your condition's. A group of more than 20 parts is divided into inner groups, which count too, so 5,000 alternatives take three levels.

**That leaves room for one subquery.** Every accepted clause runs in `UPDATE t SET x = 1 WHERE x > 0 AND rowid IN (SELECT rowid FROM t WHERE y > 0 AND <clause>)`, and in the SELECT and the DELETE that have the same WHERE. A clause takes at most 69 of the 100 slots in SQLite's parser, and that UPDATE leaves 8 to spare. Each further bracket around the clause takes one, and each `… AND` or `… OR` that's waiting for it takes two. A subquery inside a subquery may give "parser stack overflow".

A large set on a joined field is written as one lookup, beside tests that an index can serve. If its texts share a few values of one part, as references from a few depots do, it costs about as much as one scan of the table at worst, whatever the indexes, and so does its negation. For 3,000 texts and a million rows that's about a second with two parts, and under 3 s with five.

### Columns that hold only the start of a text
Give such a column a width, by `describe_narrow` in place of `describe`:

```stet
import lib/backfilter { Column, Mapping, Table, field, rewrite, where_clause }

fn main() {
  var mapping = Mapping {}
  mapping.rename("town", to: "city")

  var table = Table()
  table.describe_narrow("town", Column { name: "town", kind: :text, is_nullable: true }, width: 5)

  clause = where_clause(rewrite(field("city").equals(:text("Wolverhampton")), mapping), table)

  // `town` COLLATE BINARY = 'Wolve'
  Console.print(clause.sql)
  // [] false
  Console.print("{clause.fields_without_column} {clause.is_exact}")
}
```

The column holds the field's first `width` Unicode code points, or all of a shorter text. The whole text has no NUL either. That clause also fetches Wolverton, so **give `plan.select` the whole texts,** and not what the column holds.

`describe_narrow` fails with `InvalidWidth` if the width is below 1 or the column isn't `:text`, and with `InvalidColumnName` as `describe` does. The field then keeps any column that it had. Describing it again replaces or removes its width. `table.widths` lists them, beside `table.columns`.

A text that's shorter than the width is tested as usual. One that fills the column may go on, so it passes each test that its whole text could. With a width of 5, a row that holds "Wolve" gives these:

| Test | Is it fetched? |
|-|-|
| `equals`, `one_of`, `starts_with` or `sorts_from`, with "Wolverhampton" | Yes, since the wanted text is cut to "Wolve". These can still search an index |
| `sorts_before("Wolverhampton")` | Yes, but not for `sorts_before("Wolve")` |
| `ends_with` or `contains`, with any text that has no NUL | Yes, as is every row that fills the column |
| The negation of `equals` "Wolverhampton", or even of `equals` "Wolve" | Yes |
| The negation of `starts_with("Wol")` or `contains("olv")` | No, since the start settles it |

Wanted texts that the column can't tell apart give the same test, and the clause has it just once. So thousands of them cost SQLite what one does.

## What's slow
- **A clause with tens of thousands of alternatives.** SQLite's time to prepare one grows with the square of their number: about 0.2 s for 5,000 ranges, and 5 s for 30,000. A set on a field that's only renamed is one test, and 100,000 values take 0.2 s.
- **A large set on a rounded field, or many prefixes or ranges, in a clause.** Each stays an alternative, so SQLite may try them all on every row, or go through one depot's rows again for each. With 3,000 and a million rows, that takes minutes.
- **A few large sets on a joined field,** for the same reason: where most texts have their own merged or recoded value in two parts at once, where each can be divided among the parts in hundreds of ways, or where the join has over 16 parts. A set whose texts share no part is slow too, if it matches a great many rows and no index serves it.
  - For both of these it helps to index the column that tells the wanted values apart, or all the parts together, and to run `ANALYZE`. Describe a column as never NULL if it is, since that leaves fewer ways to divide a text. Or leave a part undescribed, and let `plan.select` decide.
- **A large set on a join of many parts that may be NULL.** The clause lists each way to divide each text. 1,000 addresses of nine words in five parts make 56 MB, which takes 4 s and 900 MB to write, and SQLite about 5 s to run.
- **A large "and" in a clause.** SQLite can only search an index for its smallest parts, up to the one that makes 16 tests. The rest are hidden from its planner by `IS 1`, since it would take minutes over them, or fail.
- **Screening by a large set on a joined or rounded field, without SQLite.** The screen has alternatives for each value, and `matches` tries them in turn. With 1,000 values that's about 10 µs a record, where converting and then matching takes 0.1 µs.
- **Rewriting many tests of a field against a large set or recoding.** Each may visit every value. A set of 20,000 with as many excluded prefixes takes about a second.
- **Thousands of nested groups that turn out to be one,** as through double negations, or alternatives that a table's description rules out. They're sorted again at each level, and 4,000 take about a second.
- **Joins that are nested a hundred deep,** which can take from a second to over 20. Give one `join` all the parts where you can.
- **Long text with many separators,** since each split holds a copy. A megabyte with 250 takes 750 MB.

## What's proved
These hold for every condition and mapping, and every record that `mapping.convert` can convert (proved.stet):
- The screen never excludes a record that would match after conversion.
- The screen and the remainder together give exactly the condition's matches, and so does `select`.
- A condition that names no joined field leaves no remainder, whatever else the mapping holds. Wherever there's no remainder, the screen alone gives the matches. So a bound on a rounded number includes every old value that rounds into range, and no other.
- A condition that does name a joined field is still screened by its other tests: a record is excluded if it couldn't match however the tests of joined fields came out. So in the example above, no record passes unless its grams round to 3, 4 or 5 kilos.

So do these:
- **Rewriting.** `rewrite` succeeds exactly when the condition names only today's fields. `UnknownField` names a field that's in the condition and not in the mapping.
- **Converting.** `convert` gives each field its source's value, and fails exactly when some field can't be made. `ConversionError` names such a field, and a problem that it really has.
- **A record that can't be converted** is never a match. `select` fails with such an error if the record passes the screen, and otherwise returns none.
- **Simplifying** never changes the matches.
- **No hang or crash.** `rewrite`, `simplify`, `matches`, `convert` and `select` always end, and only panic if they run out of stack or memory.
- **Builders.** Each test in the table of conditions names just its own field, and matches just the values that its name says, up to the ends of Int. Each source in the table of mappings has the value given there, and `join` does for any number of parts. `define`, `rename` and `keep` set the fields that they name, and no other.

A clause is written in two steps: the screen is cut down to a condition on what the table's columns hold, and that's spelled out in SQL. **The first step is proved. That the SQL selects the same rows as that condition is only tested,** which includes gathering its alternatives into lookups. These hold of the condition, for every row that fits your description:
- It never excludes a row whose whole record would match after conversion.
- If the answer `is_exact`, every row that it passes and that can be converted is a match.
- It passes the same rows as the screen, taking each test of a field without a column whichever way helps the row to pass. The exception is a row in which a tested text fills its column's width, which may be fetched in vain.
- A row whose texts are all shorter than their columns' widths passes just as it would without the widths.

These are proved too:
- **The answer** lists just the screen's fields that have no column. It `is_exact` just when every field of the screen has a column with no width, and there's no remainder.
- **Quoting.** By SQLite's rule for quotes, a quoted text or column name is one token, which reads back as that text. That a clause quotes every text and name is only tested.
- **Describing** sets that field's column, sets or removes its width, and changes no other field. It fails just for a name that's empty or has NUL, or a width that's below 1 or isn't for text, and then names the field and changes nothing.

The proofs stop here:
- They cover calls that return or fail. Nesting that's deep enough to exhaust the stack panics, and so does a `join` of no parts. The builders, `where_clause` and printing aren't proved to have no other panic. Nothing is proved about time or memory.
- They don't say whether a record that can't be converted passes the screen, or which error is reported if it has several.
- They judge a screen by `matches`. If you translate it for your own store, that translation isn't covered.

These are only tested: how short the screen and the remainder are, how tight the screen is on joined text, when a condition on joined text leaves no remainder, the limit that `max_splits` sets, and printing. So are how few rows SQLite fetches in vain when a text fills its column, its use of indexes, that they don't change the rows, what's left out of a clause, when one is refused as too deep, that an accepted one runs in a subquery, and that the listed fields are sorted, each once.

The proofs go by the package's own definitions of matching and converting. To check those, tests/modeled.tests compares the package with a plain model that shares none of its logic. It draws every builder, every kind of value, numbers up to the ends of Int, and records that can't be converted.

tests/growing.tests limits the work on deeply nested conditions. test/large.stet runs conditions of 100,000 values and prints their times, each under a second when last measured. It fails if one takes over 30 seconds.

The other scripts in test/ have SQLite run clauses, through Python's `sqlite3` module: small examples, wide ones, the deepest ones in subqueries, and 13,200 drawn searches that are compared with the model, half of them on tables drawn with widths. Another 6,000 run on drawn compound indexes, before and after `ANALYZE`. Large sets are timed on up to a million rows, with several choices of indexes. `stet test --scripts` runs them.
