// A slip here couldn't change a match, but `simplify` would keep a repeated group.

test "a repeat shares its rank, and no other condition does" (parts: List<Condition>) {
  ranks = ranks_of(parts + parts)
  expect ranks[..parts.size] == ranks[parts.size..]
  for at, part in parts {
    for before in 0..at { expect ranks[before] != ranks[at] or parts[before] == part }
  }
}

test "tests that differ in one detail don't tie" {
  pair: (Test, Test) = each(
    (:between(1, 2), :between(1, 3)),
    (:contains("a"), :contains("b")),
    (:starts_with("a"), :ends_with("a")),
    (Test.equal_to(:flag(false)), Test.equal_to(:flag(true))),
    (Test.equal_to(:whole(0)), Test.equal_to(:text(""))),
    (Test.impossible(), Test.equal_to(:whole(0))),
  )
  expect compare_tests(pair.0, pair.1) == -1 and compare_tests(pair.1, pair.0) == 1
}
