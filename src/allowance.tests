import /backfilter { join, stored }

const pair = join([stored("a"), stored("b")], " ")

fn set_of(texts: [Str]) -> Set<Value> { Set.of(texts.map(text => Value.text(text))) }

const wanted = set_of(["x y z", "x y", "u v w"])

test "a set goes back in subsets that split alike, and each pays for one text" {
  source = join([pair, stored("c").merge([:text("v w")], into: :text("x"))], " ")
  allowance = Allowance(source, 60)
  (short, long) = (set_of(["x y"]), set_of(["x y z", "u v w"]))
  expect allowance.needs_subsets(wanted) and not allowance.needs_subsets(short)
  expect subsets_that_split_alike(source, wanted) == [:one_of(short), :one_of(long)]
  expect allowance.share_after(JoinSplits.of(:one_of(long), " ", 60)) == 20
}

test "a set stays whole and pays for every split if a part is a recoded join" {
  source = join([pair.merge([:text("v w")], into: :text("x")), stored("c")], " ")
  allowance = Allowance(source, 60)
  expect not allowance.needs_subsets(wanted)
  expect allowance.share_after(JoinSplits.of(:one_of(wanted), " ", 60)) == 10
}
