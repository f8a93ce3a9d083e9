// Compares the package with support/model.stet.

import backfilter { Condition, Problem, Record, rewrite, simplify }
import ./support/drawing { Drawer }
import ./support/model { Query, Shape }

type Search { shape: Shape, records: List<Record>, samples: List<Record>, query: Query }

fn Search.new(seed: u32) -> Search {
  var drawer = Drawer(seed)
  shape = drawer.shape()
  records = List.filled_by(40, _ => drawer.record())
  samples = records.filter_map(record => if shape.convert(record) is :converted(converted) {
    converted
  } else {
    none
  })

  Search { query: drawer.query(samples), shape, records, samples }
}

test "conversion gives the model's record, or one of its errors" (seed: u32) {
  var drawer = Drawer(seed)
  shape = drawer.shape()
  mapping = shape.build()
  for _ in 0..40 {
    record = drawer.record()
    match shape.convert(record) {
      :converted(expected) => expect mapping.convert(record) == expected
      :failed(errors) => expect mapping.convert(record) fails error and errors.has(error)
    }
  }
}

test "a condition matches what the model's does, before and after it's simplified" (seed: u32) {
  search = Search(seed)
  wanted = search.query.build()
  simplified = simplify(wanted)
  for record in search.records + search.samples {
    expect wanted.matches(record) == search.query.is_true_of(record)
    expect simplified.matches(record) == search.query.is_true_of(record)
  }
}

test "a plan finds the model's matches, and never one that can't be converted" (seed: u32) {
  search = Search(seed)
  plan = rewrite(search.query.build(), search.shape.build(), max_splits: each(0, 2, 256))
  expect plan.is_exact() or search.query.needs_join(search.shape)
  for record in search.records {
    is_passed = plan.screen.matches(record)
    match search.shape.convert(record) {
      :converted(expected) if search.query.is_true_of(expected) => {
        expect is_passed and plan.remainder.matches(expected)
        expect plan.select(record) == expected
      }
      :converted(expected) => {
        expect not (is_passed and plan.remainder.matches(expected))
        expect plan.select(record) is none
      }
      :failed(errors) if is_passed => expect plan.select(record) fails error and errors.has(error)
      :failed(_) => expect plan.select(record) is none
    }
  }
}

fn count_tests(condition: Condition) -> Int {
  match condition {
    :field(_, _) => 1
    :negated(inner) => count_tests(inner)
    :all_of(parts) | :any_of(parts) => parts.sum(part => count_tests(part))
  }
}

fn expect_simple(condition: Condition) {
  match condition {
    :field(_, _) => {}
    :negated(inner) => expect inner is :field(_, _)
    :all_of(parts) | :any_of(parts) => {
      expect parts.size != 1
      for at, part in parts {
        expect part is not (:all_of([]) | :any_of([]))
        expect (condition, part) is not ((:all_of(_), :all_of(_)) | (:any_of(_), :any_of(_)))
        expect not parts[..at].any(earlier => earlier.text() == part.text())
        expect_simple(part)
      }
    }
  }
}

// The claims would all hold if nothing were simplified.
test "what's simplified is flat, has no constant or repeated part, and gains no test" (seed: u32) {
  search = Search(seed)
  wanted = search.query.build()
  expect count_tests(simplify(wanted)) <= count_tests(wanted)
  expect_simple(simplify(wanted))

  plan = rewrite(wanted, search.shape.build())
  expect_simple(plan.screen)
  expect_simple(plan.remainder)
}

// The tests above would still pass if a change to the drawing left them nothing to find.
test "the drawn searches reach every outcome" {
  var counts = Map<Text, Int>()
  for seed in 0..200 {
    search = Search(u32(seed))
    plan = rewrite(search.query.build(), search.shape.build())
    for record in search.records {
      counts.increment(match search.shape.convert(record) {
        :failed(errors) => errors[0].problem.name
        :converted(converted) if search.query.is_true_of(converted) => "match"
        :converted(_) if plan.screen.matches(record) => "rejected by the remainder"
        :converted(_) => "screened out"
      })
    }
  }

  expect counts.size == Problem.all.size + 3
  expect counts.all((_, count) => count >= 20)
}
