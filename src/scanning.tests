test "findings of one category that overlap become one" {
  var findings = List<Finding>()
  for (category, from, to) in [("a", 1, 3), ("a", 3, 5), ("b", 3, 5), ("a", 2, 6), ("a", 6, 7)] {
    add_finding(edit findings, Finding { category, from, to })
  }

  expect findings.map(it => "{it.category} {it.from} {it.to}") == ["b 3 5", "a 1 6", "a 6 7"]
}
