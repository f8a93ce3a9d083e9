// Conditions on a record, and what it means for one to hold.

import ./value { PartialRecord, Record, Test, passes }

pub type Condition =
  | field(Text, Test)
  | negated(Condition)
  | all_of(List<Condition>)
  | any_of(List<Condition>)

// Returns the condition that every record matches, or the one that none does.
pub fn Condition.constant(answer: Bool) -> Condition {
  claim every record: Record { holds(result, record) == answer }

  if answer { :all_of([]) } else { :any_of([]) }
}

pub fn Condition.is_constant(self, answer: Bool) -> Bool {
  if answer { self is :all_of([]) } else { self is :any_of([]) }
}

pub fn both(take a: Condition, take b: Condition) -> Condition {
  claim every record: Record {
    holds(result, record) == (holds(a, record) and holds(b, record))
  }

  :all_of([a, b])
}

pub fn either(take a: Condition, take b: Condition) -> Condition {
  claim every record: Record {
    holds(result, record) == (holds(a, record) or holds(b, record))
  }

  :any_of([a, b])
}

pub fn Condition.matches(self, record: Record) -> Bool {
  claim terminates
  claim never panics except ["deep recursion"]
  claim result == holds(self, record)

  match self {
    :field(name, test) => record.get(name) is some(value) and test.accepts(value)
    :negated(inner) => not inner.matches(record)
    :all_of(parts) => parts.all(part => part.matches(record))
    :any_of(parts) => parts.any(part => part.matches(record))
  }
}

pub spec fn holds(condition: Condition, record: Record) -> Bool {
  match condition {
    :field(name, test) => passes(test, record.get(name))
    :negated(inner) => not holds(inner, record)
    :all_of(parts) => every part in parts { holds(part, record) }
    :any_of(parts) => any part in parts { holds(part, record) }
  }
}

// False if the fields that aren't hidden are enough to rule out that answer.
pub spec fn can_give(condition: Condition, answer: Bool, partial: PartialRecord) -> Bool {
  match condition {
    :field(name, test) =>
      partial.hidden.has(name) or passes(test, partial.record.get(name)) == answer
    :negated(inner) => can_give(inner, not answer, partial)
    :all_of(parts) => parts_can_give(parts, answer, not answer, partial)
    :any_of(parts) => parts_can_give(parts, answer, answer, partial)
  }
}

pub spec fn parts_can_give(
  parts: [Condition],
  answer: Bool,
  is_one_enough: Bool,
  partial: PartialRecord,
) -> Bool {
  if is_one_enough {
    any part in parts { can_give(part, answer, partial) }
  } else {
    every part in parts { can_give(part, answer, partial) }
  }
}

pub spec fn mentions(condition: Condition, name: Str) -> Bool {
  match condition {
    :field(tested, _) => tested == name
    :negated(inner) => mentions(inner, name)
    :all_of(parts) | :any_of(parts) => any part in parts { mentions(part, name) }
  }
}

pub spec fn any_mentions(parts: [Condition], name: Str) -> Bool {
  any part in parts { mentions(part, name) }
}

pub proof fn hiding_other_fields_changes_nothing(
  condition: Condition,
  answer: Bool,
  partial: PartialRecord,
) {
  require every name in partial.hidden { not mentions(condition, name) }
  claim can_give(condition, answer, partial) == (holds(condition, partial.record) == answer)

  match condition {
    :field(_, _) => {}
    :negated(inner) => hiding_other_fields_changes_nothing(inner, not answer, partial)
    :all_of(parts) | :any_of(parts) => {
      prove every part in parts {
        can_give(part, answer, partial) == (holds(part, partial.record) == answer)
      } by {
        hiding_other_fields_changes_nothing(part, answer, partial)
      }
    }
  }
}

pub proof fn hiding_keeps_the_true_answer(condition: Condition, partial: PartialRecord) {
  claim can_give(condition, holds(condition, partial.record), partial)

  match condition {
    :field(_, _) => {}
    :negated(inner) => hiding_keeps_the_true_answer(inner, partial)
    :all_of(parts) | :any_of(parts) => {
      prove every part in parts { can_give(part, holds(part, partial.record), partial) } by {
        hiding_keeps_the_true_answer(part, partial)
      }
    }
  }
}

// This needs an induction because equal sets may hold their values in different orders.
pub proof fn equal_conditions_agree(a: Condition, b: Condition, record: Record) {
  claim if a == b { holds(a, record) == holds(b, record) }

  if a != b { return }
  match (a, b) {
    (:negated(left), :negated(right)) => equal_conditions_agree(left, right, record)
    (:all_of(left), :all_of(right)) | (:any_of(left), :any_of(right)) => {
      prove every at in 0..left.size { holds(left[at], record) == holds(right[at], record) } by {
        equal_conditions_agree(left[at], right[at], record)
      }
    }
    else => {}
  }
}

pub proof fn equal_conditions_give_alike(
  a: Condition,
  b: Condition,
  answer: Bool,
  partial: PartialRecord,
) {
  claim if a == b { can_give(a, answer, partial) == can_give(b, answer, partial) }

  if a != b { return }
  match (a, b) {
    (:negated(left), :negated(right)) =>
      equal_conditions_give_alike(left, right, not answer, partial)
    (:all_of(left), :all_of(right)) | (:any_of(left), :any_of(right)) => {
      prove every at in 0..left.size {
        can_give(left[at], answer, partial) == can_give(right[at], answer, partial)
      } by {
        equal_conditions_give_alike(left[at], right[at], answer, partial)
      }
    }
    else => {}
  }
}

// The text is for people to read. Nothing parses it, and field names aren't escaped.
pub Condition is Shown {
  fn text(self) -> Text {
    match self {
      :field(name, test) => "{name} {test}"
      :negated(:field(name, :present)) => "{name} is missing"
      :negated(inner) => "not {inner.operand_text()}"
      :all_of([]) => "always"
      :any_of([]) => "never"
      :all_of(parts) => parts.map(part => part.operand_text()).join(" and ")
      :any_of(parts) => parts.map(part => part.operand_text()).join(" or ")
    }
  }
}

fn Condition.operand_text(self) -> Text {
  if self is :all_of([_, ..]) | :any_of([_, ..]) { "({self})" } else { "{self}" }
}
