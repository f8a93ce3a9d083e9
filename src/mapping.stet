// A mapping lists today's fields, each with its source in the old shape.

import ./source { Problem, Source, has_problem, is_convertible, value_of }
import ./value { Record }

// An old field that no source uses is dropped.
pub data Mapping { fields: Map<Text, Source> = Map() }

// `field` is the name in today's shape.
pub data ConversionError { field: Text, problem: Problem }

pub ConversionError is Shown {
  fn text(self) -> Text {
    reason = match @problem {
      :not_a_number => "only a whole number can be scaled"
      :not_text => "only text can be joined"
      :overflow => "the scaled number doesn't fit in 64 bits"
    }

    "can't make the field {@field}: {reason}"
  }
}

// Adds a field to today's shape, or replaces its source if it's already there.
pub fn Mapping.define(edit self, name: Str, take source: Source) {
  claim @fields.get(name) is some(defined) and identical(defined, old source)
  claim every other: Text { other == name or is_unchanged(other, old self, self) }

  @fields[name] = source
}

pub fn Mapping.rename(edit self, old_name: Str, to: Str) {
  claim @fields.get(to) is some(:stored(read_from)) and read_from == old_name
  claim every other: Text { other == to or is_unchanged(other, old self, self) }

  @define(to, :stored(old_name))
}

// Carries fields over unchanged.
pub fn Mapping.keep(edit self, names: [Str]) {
  claim every name in names {
    @fields.get(name) is some(:stored(read_from)) and read_from == name
  }

  claim every other: Text { names.has(other) or is_unchanged(other, old self, self) }

  for name in names { @rename(name, to: name) }
}

// Returns an old record in today's shape.
pub fn Mapping.convert(self, record: Record) -> Record fails ConversionError {
  claim terminates
  claim never panics except ["deep recursion"]
  claim succeeds == can_convert(self, record)
  claim if succeeds { converts_to(self, record, result) }
  claim if fails error { is_real(error, self, record) }

  var converted = Record()
  for name, source in @fields {
    found = source.evaluate(record) catch problem { fail ConversionError { field: name, problem } }
    if found is some(value) { converted[name] = value }
  }

  converted
}

pub spec fn is_unchanged(name: Str, before: Mapping, after: Mapping) -> Bool {
  identical(after.fields.get(name), before.fields.get(name))
}

pub spec fn can_convert(mapping: Mapping, record: Record) -> Bool {
  every _, source in mapping.fields { is_convertible(source, record) }
}

// The field that the error names can't be made, and for the reason that it gives.
pub spec fn is_real(error: ConversionError, mapping: Mapping, record: Record) -> Bool {
  mapping.fields.get(error.field) is some(source)
    and not is_convertible(source, record)
    and has_problem(source, record, error.problem)
}

pub spec fn converts_to(mapping: Mapping, record: Record, converted: Record) -> Bool {
  (every name, _ in converted { mapping.fields.has(name) })
    and every name, source in mapping.fields {
      is_convertible(source, record) and converted.get(name) == value_of(source, record)
    }
}
