// Compares the package with model.tests.

import ./drawing { Drawer }
import ./model

test "conversion gives the model's record, or one of its errors" (seed: u32) {
  var drawer = Drawer(seed)
  shape = drawer.shape()
  mapping = shape.build()
  for _ in 0..40 {
    record = drawer.record()
    match shape.convert(record) {
      :converted(expected) => expect mapping.convert(record) == expected
      :failed(errors) => expect mapping.convert(record) fails error and errors.has(error)
    }
  }
}
