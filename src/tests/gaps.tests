// Words with spaces or punctuation in them, and the endings that may follow those.
import random
import server/scenarios
import ./comparing { expect_agreement }
import ./drawing { pick }
import ./model { Words }
import ./reading { sample_lists, seen }
import ./scenes { chat, moderate, usual_lists, with_server, withheld }

test "spaces and punctuation may be inserted" {
  lists = sample_lists()
  expect seen(lists, "you n o o b") == "you * * * *"
  expect seen(lists, "no   ob!") == "**   **!"
  expect seen(lists, "n.o_o🎉b") == "*******"
  expect seen(lists, "n 0 0 0 0 b") == "* * * * * *"
  expect seen(lists, "n o o bs, cr ap1ng") == "* * * *s, ** **1ng"
}

test "a word isn't pieced together from parts of other words" {
  text = each("was sad", "as sure as", "no objection", "piano ob", "she'll", "shut upstairs")
  expect seen(sample_lists(), text) == text
}

test "a stretched ending doesn't let a split word through" with scenarios {
  (line, seen, what) = each(
    ("n o o bsss", "* * * *sss", "mean 1-7"),
    ("fu ckinggg", "** **inggg", "swear 1-5"),
    ("fu ckiiing", "** **iiing", "swear 1-5"),
  )
  with_server(() => {
    moderate(usual_lists)
    expect chat("bo", [line]) == "MSG bo {seen}\n" + withheld(what)
  })
}

test "a split word isn't masked if more is joined on after its ending" with scenarios {
  with_server(() => {
    moderate(usual_lists)
    expect chat("bo", ["n o o bssx"]) == "MSG bo n o o bssx\n"
  })
}

test "holding down any keys of an ending never hides the split word before it" (seed: u64) {
  var rng = random.new(seed)
  lists = sample_lists()
  for ending in ["s", "es", "ed", "ER", "3r5", "ing", "1n9", "in", "ÿ", "e$", "e®s"] {
    held = ending.char_list().map(key => "{key}".repeat(rng.between(1, 4))).join("")
    expect seen(lists, "cr ap{held}!") == "** **{held}!"
  }
}

test "the model agrees on whatever is joined on to a split word" (seed: u64) {
  var rng = random.new(seed)
  words = Words { blocked: [("rude", "ab"), ("mean", "as"), ("mean", "ali")] }
  parts = ["e", "e", "s", "5", "$", "$", "r", "d", "i", "1", "|", "n", "g", "y", "x", " "]
  for _ in 0..30 {
    var text: Text = pick(edit rng, ["a b", "a s", "a\nli"])
    for _ in 0..rng.below(5) { text.add(pick(edit rng, parts).repeat(rng.between(1, 3))) }
    expect_agreement(words, text)
  }
}
