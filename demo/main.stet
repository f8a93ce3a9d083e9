// Searches last year's parcels by this year's field names.

import backfilter { Condition, Mapping, Record, field, join, rewrite, stored }

fn main() {
  var mapping = Mapping {}
  mapping.rename("no", to: "id")
  mapping.define("name", join([stored("first"), stored("last")], " "))
  mapping.define("kilos", stored("grams").scale(1, 1000, :half_up))
  mapping.define("country", stored("country").or_default(:text("GB")))
  mapping.define(
    "status",
    stored("state").merge([:text("new"), :text("held")], into: :text("open")),
  )

  wanted = Condition.all_of([
    field("kilos").between(3, 5),
    field("country").equals(:text("GB")),
    field("status").equals(:text("open")),
    field("name").sorts_from("Al M"),
  ])

  plan = rewrite(wanted, mapping)
  Console.print("wanted:    {wanted}")
  Console.print("screen:    {plan.screen}")
  Console.print("remainder: {plan.remainder}")

  for record in old_parcels() {
    verdict = match plan.select(record) {
      some(parcel) => "found {parcel}"
      none if plan.screen.matches(record) => "converted, and then rejected by the remainder"
      none => "screened out, and never converted"
    }

    Console.print("\n{record}\n  {verdict}")
  }
}

fn old_parcels() -> List<Record> {
  [
    old_parcel(1, "Grace", "Hopper", 2500, "held"),
    old_parcel(2, "Grace", "Hopper", 2499, "new"),
    old_parcel(3, "Al", "Aho", 4000, "new"),
    old_parcel(4, "Edgar", "Codd", 4000, "sent"),
  ]
}

fn old_parcel(number: Int, first: Str, last: Str, grams: Int, state: Str) -> Record {
  Map.of_pairs([
    ("no", :whole(number)),
    ("first", :text(first)),
    ("last", :text(last)),
    ("grams", :whole(grams)),
    ("state", :text(state)),
  ])
}
