fn showing(categories: [Str]) -> Settings {
  var settings = Settings()
  for category in categories { settings.set_blocked(category, false) }
  settings
}

test "each reader's copy masks the categories that they block" {
  findings = [
    Finding { category: "rude", from: 0, to: 5 },
    Finding { category: "mean", from: 7, to: 11 },
  ]
  scanned = Scanned("da rn, nööb!".char_list(), findings, List.filled(12, false))

  expect scanned.text_for(Settings()) == "** **, ****!"
  expect scanned.text_for(showing(["mean"])) == "** **, nööb!"
  expect scanned.text_for(showing(["rude"])) == "da rn, ****!"
  expect scanned.text_for(showing(["rude", "mean"])) == "da rn, nööb!"
}

test "a word in two categories is masked if either is blocked" {
  findings = [
    Finding { category: "rude", from: 0, to: 4 },
    Finding { category: "mean", from: 0, to: 4 },
  ]
  scanned = Scanned("noob".char_list(), findings, List.filled(4, false))
  expect scanned.text_for(showing([each("rude", "mean")])) == "****"
}

test "an innocent word is masked, and explained, only for the category that overrules it" {
  longer = Finding { category: "mean", from: 0, to: 4, began_earlier: true }
  findings = [longer, Finding { category: "rude", from: 1, to: 4 }]
  scanned = Scanned("bass".char_list(), findings, List.filled(4, true), [longer])

  expect scanned.text_for(showing(["mean"])) == "bass"
  expect scanned.text_for(showing(["rude"])) == "****"
  expect scanned.withheld_from([Settings()]) == [longer]
}

test "the same choices make the same settings, in any order" {
  expect showing(["a", "b"]) == showing(["b", "a", "b"])
}
