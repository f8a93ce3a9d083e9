test "a batch passes other rows unless it has every pick of its values" {
  rows: List<Row> = [[:text("D"), :text("1")], [:text("D"), :text("2")], [:text("E"), :text("1")]]
  other: Row = [:text("E"), :text("2")]
  expect Batch(rows).passes_other_rows()
  expect not Batch(rows + [other]).passes_other_rows()
  expect not Batch(rows[..each(1, 2)]).passes_other_rows()
}

test "a batch may pass more rows than an Int can count" {
  rows = List.filled_by(30, at => List.filled(16, some(Value.whole(at))))
  expect Batch(rows).passes_other_rows()
}
