# backfilter
Rewrites a condition on today's record shape into one on an older shape, so that old records can be screened before they're converted.

Add it with `stet add DIR lib/backfilter`, where DIR is this folder.

```stet
import lib/backfilter { Condition, Mapping, Record, field, join, rewrite, stored }

fn main() {
  var mapping = Mapping {}
  mapping.rename("town", to: "city")
  mapping.define("kilos", stored("grams").scale(1, 1000, :half_up))
  mapping.define("name", join([stored("first"), stored("last")], " "))

  wanted = Condition.all_of([field("kilos").between(3, 5), field("name").contains("Ada")])
  plan = rewrite(wanted, mapping)

  // grams in 2500..=5499 and (first contains "Ada" or last contains "Ada")
  Console.print("{plan.screen}")
  // always
  Console.print("{plan.remainder}")

  // Map { "kilos": 3, "name": "Ada" }
  record: Record = Map.of_pairs([("grams", :whole(2500)), ("first", :text("Ada"))])
  if plan.select(record) is some(found) { Console.print("{found}") }
}
```

`plan.screen` is the condition for the old shape, and `plan.remainder` is what's left to check after conversion. `plan.select` applies both, and only converts a record that passes the screen. To screen in your own store, translate `plan.screen`, which is a plain variant, and then check `plan.remainder.matches(converted)`. `stet run demo/main.stet` runs a longer example.

## Mappings
A record is a Map from names to whole numbers, texts and flags. A mapping lists each of today's fields, by `keep(names)`, `rename(old_name, to: name)` or `define(name, source)`. `rewrite` fails with `UnknownField` if the condition names any other.

| Source | Its value |
|-|-|
| `stored(name)` | The old record's field |
| `Source.constant(value)` | The same for every old record |
| `source.or_default(value)` | `value` where the source is missing |
| `source.scale(multiplier, divisor, rounding)` | A number times a fraction, rounded by `:floor`, `:ceiling`, `:up`, `:down`, `:half_up`, `:half_down` or `:half_even`. "Up" is away from zero |
| `source.merge(categories, into: value)`, `source.recode(codes)` | The listed values are replaced, and others are kept |
| `join(sources, separator)` | One or more texts joined, leaving out the missing ones |

Sources nest in any order. `mapping.convert(record)` fails with `ConversionError` if it would scale what isn't a number, join what isn't text, or overflow.

## Conditions
Start with `field(name)`, and combine with `Condition.all_of`, `any_of` and `negated`. `simplify(condition)` shortens one without a mapping.

| For | Tests |
|-|-|
| Any value | `is_present`, `is_missing`, `equals`, `one_of` |
| Whole numbers | `between`, `at_least`, `at_most`, `above`, `below` |
| Text, byte by byte | `starts_with`, `ends_with`, `contains`, `sorts_from`, `sorts_before` |

Apart from `is_missing`, a test is false of a missing field or a value of another kind, so its negation is true. In SQL, write a negation as `(…) IS NOT TRUE`.

Only joined text leaves a remainder: when its order is tested, or when the wanted text can be divided among the parts in more than about 256 ways. Pass `max_splits` to `rewrite` to change that number.

## What's proved
These hold for every condition and mapping, and every record that `mapping.convert` can convert (proved.stet):
- The screen never excludes a record that would match after conversion.
- The screen and the remainder together give exactly the condition's matches, and so does `select`.
- If the mapping has no join, or `plan.is_exact()`, the screen alone gives them. So a bound on a rounded number includes every old value that rounds into range, and no other.

It's also proved that `simplify` never changes the matches, and that `convert` gives each field its source's value, and only fails for the three reasons above. A record that can't be converted may or may not pass the screen.

The proofs cover calls that return. Nesting that's deep enough to exhaust the stack panics.

These are only tested: that builders such as `above`, `merge` and `join` make the condition or source that they describe, how short the screen is, how tight it is on joined text, when the remainder is empty, printing, and speed. test/large.stet rewrites conditions of 100,000 values, each in under a second.
