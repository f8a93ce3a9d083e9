import /backfilter { join, stored }

const pair = join([stored("a"), stored("b")], " ")

fn one_of(texts: [Str]) -> Test { :one_of(Set.of(texts.map(text => Value.text(text)))) }

test "a set goes back in subsets that split alike, and each pays for one text" {
  source = join([pair, stored("c").merge([:text("v w")], into: :text("x"))], " ")
  allowance = Allowance(source, 60)
  (short, long) = (one_of(["x y"]), one_of(["x y z", "u v w"]))
  expect allowance.subsets(source, one_of(["x y z", "x y", "u v w"])) is some(subsets)
    and subsets == [short, long]
  expect allowance.subsets(source, short) is none
  expect allowance.share_after(JoinSplits.of(long, " ", 60)) == 20
}

test "a set stays whole and pays for every split if a part is a recoded join" {
  source = join([pair.merge([:text("v w")], into: :text("x")), stored("c")], " ")
  allowance = Allowance(source, 60)
  texts = one_of(["x y z", "x y", "u v w"])
  expect allowance.subsets(source, texts) is none
  expect allowance.share_after(JoinSplits.of(texts, " ", 60)) == 10
}
