// The work should grow about as fast as the input. A test counts CPU time in steps, so these limits
// don't depend on the machine.

import backfilter { Condition, Mapping, Value, field, join, rewrite, stored }
import tasks

fn expect_quick_rewrite(wanted: Condition, mapping: Mapping) {
  limits = tasks.Limits { cpu: :total(100ms) }
  expect tasks.isolated(limits, () => rewrite(wanted, mapping).is_exact()) succeeds
}

test "what's deep in a condition isn't handled again at every level" {
  var mapping = Mapping {}
  mapping.keep(["id", "x"])
  mapping.define("name", join([stored("first"), stored("last")], " "))

  (bound, name) = (field("x").at_least(0), field("name").sorts_from("M"))
  groups: List<Condition> = [:all_of([bound, name]), :any_of([bound, name])]
  siblings: List<Condition> = each([bound], [name], groups, groups + groups)
  (is_first, is_negated) = (each(false, true), each(false, true))

  var wanted = field("id").one_of(List.filled_by(10_000, at => Value.text("id{at}")))
  for level in 0..500 {
    var parts = copy siblings
    parts.insert(if is_first { 0 } else { parts.size }, wanted)
    wanted = if is_negated {
      :negated(:all_of(parts))
    } else if level % 2 == 0 {
      :all_of(parts)
    } else {
      :any_of(parts)
    }
  }

  expect_quick_rewrite(wanted, mapping)
}
