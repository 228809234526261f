fn group(links: [(Str, Str, Percent)], head: Str, threshold: Percent) -> List<Text> {
  var holdings = Map<Text, List<Stake>>()
  for (owner, company, percent) in links {
    holdings.get_or_insert(owner, []).push(Stake { company, percent })
  }

  group_of(holdings, head, threshold)
}

test "exactly the threshold is control" {
  expect group([("a", "b", 50), ("a", "c", 49.9999)], "a", 50) == ["a", "b"]
  expect group([("a", "b", 50)], "a", 50.0001) == ["a"]
}

test "control passes down a chain undiluted, and never up" {
  links: List<(Str, Str, Percent)> = [("a", "b", 60), ("b", "c", 60), ("c", "d", 60)]
  expect group(links, "b", 50) == ["b", "c", "d"]
}

test "the group's stakes add up, and an outsider's don't" {
  expect group([("a", "b", 100), ("a", "c", 30), ("b", "c", 20)], "a", 50) == ["a", "b", "c"]
  expect group([("a", "b", 49), ("a", "c", 30), ("b", "c", 70)], "a", 50) == ["a"]
  expect group([("a", "b", 25), ("a", "b", 25)], "a", 50) == ["a", "b"]
}

test "a ring neither counts a stake twice nor brings itself in" {
  expect group([("a", "b", 60), ("b", "a", 60), ("a", "c", 30)], "a", 50) == ["a", "b"]
  expect group([("a", "b", 10), ("b", "c", 90), ("c", "b", 90)], "a", 50) == ["a"]
}
