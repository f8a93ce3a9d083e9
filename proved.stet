// The package's promises, stated with the calls that its users make.

import ./backfilter { Condition, Mapping, Record, rewrite }
import ./src/plan { names_no_join }

pub proof fn screen_loses_no_match(
  wanted: Condition,
  mapping: Mapping,
  limit: Size,
  record: Record,
) {
  claim if rewrite(wanted, mapping, limit) returns plan
      and mapping.convert(record) returns converted {
    if wanted.matches(converted) { plan.screen.matches(record) }
  }
}

pub proof fn matches_are_the_same(
  wanted: Condition,
  mapping: Mapping,
  limit: Size,
  record: Record,
) {
  claim if rewrite(wanted, mapping, limit) returns plan
      and mapping.convert(record) returns converted {
    wanted.matches(converted) == (plan.screen.matches(record) and plan.remainder.matches(converted))
  }
}

pub proof fn select_finds_the_matches(
  wanted: Condition,
  mapping: Mapping,
  limit: Size,
  record: Record,
) {
  claim if rewrite(wanted, mapping, limit) returns plan
      and mapping.convert(record) returns converted {
    plan.select(record) == if wanted.matches(converted) { some(converted) } else { none }
  }
}

// This covers every bound on a scaled number, however it's rounded.
pub proof fn only_a_join_loosens_the_screen(
  wanted: Condition,
  mapping: Mapping,
  limit: Size,
  record: Record,
) {
  claim if rewrite(wanted, mapping, limit) returns plan
      and mapping.convert(record) returns converted {
    if plan.is_exact() or names_no_join(wanted, mapping) {
      plan.screen.matches(record) == wanted.matches(converted)
    }
  }
}

pub proof fn only_a_join_leaves_a_remainder(wanted: Condition, mapping: Mapping, limit: Size) {
  claim if rewrite(wanted, mapping, limit) returns plan {
    if names_no_join(wanted, mapping) { plan.is_exact() }
  }
}
