// The end of a contraction, at which a word with gaps never starts.
import random
import server/scenarios
import ./drawing { pick }
import ./reading { blocking, lists_of, seen }
import ./scenes { chat, moderate, with_server, withheld, withheld_as_last_piece }

const after_contractions: List<Str> = [
  "BLOCK swear shit", "BLOCK sexual tit", "BLOCK sexual sex", "BLOCK mean noob",
]

test "a contraction isn't joined to the next word" with scenarios {
  line = each("he's hit", "HE’S HIT", "nice, isn't it?", "Sam's ex", "he's h i t", "hes h i t")
  with_server(() => {
    moderate(after_contractions)
    expect chat("bo", [line]) == "MSG bo {line}\n"
  })
}

test "a contraction isn't joined to the next line" with scenarios {
  (first, second) = each(("that isn't", "it"), ("he's", "hit"))
  with_server(() => {
    moderate(after_contractions)
    expect chat("bo", [first, second]) == "MSG bo {first}\nMSG bo {second}\n"
  })
}

test "a contraction and the next word stay intact when both are listed as innocent" with scenarios {
  with_server(() => {
    moderate(after_contractions + ["ALLOW isn't", "ALLOW it"])
    expect chat("bo", ["nice, isn't it?"]) == "MSG bo nice, isn't it?\n"
  })
}

test "a blocked word after a contraction is masked, and nothing else is" with scenarios {
  (line, seen, places) =
    each(("he's hit, shit", "he's hit, ****", "11-14"), ("he's s h i t", "he's * * * *", "6-12"))
  with_server(() => {
    moderate(after_contractions)
    expect chat("bo", [line]) == "MSG bo {seen}\n" + withheld("swear {places}")
  })
}

test "a blocked word on the lines after a contraction is masked" with scenarios {
  with_server(() => {
    moderate(after_contractions)
    expect chat("bo", ["he's", "s", "hit"])
      == "MSG bo he's\nMSG bo s\nMSG bo ***\n" + withheld_as_last_piece("swear 1-3")
  })
}

test "an apostrophe that's not in a contraction is a gap" with scenarios {
  (line, seen, what) = each(
    ("s'h'i't", "*******", "swear 1-7"),
    ("'s h i t'", "'* * * *'", "swear 2-8"),
    ("n o o b's", "* * * *'s", "mean 1-7"),
    ("he'sh it", "he'** **", "swear 4-8"),
    ("he'shit", "he'****", "swear 4-7"),
  )
  with_server(() => {
    moderate(after_contractions)
    expect chat("bo", [line]) == "MSG bo {seen}\n" + withheld(what)
  })
}

// Returns any contraction with a gap after it, and a word that its last letters would begin.
fn draw_contraction(edit rng: random.Rng) -> (Text, Text) {
  ending = pick(edit rng, ["s", "t", "d", "m", "ll", "re", "ve"])

  // A capital I passes for an l, so the word would begin there, and not at the "ll".
  pronoun = if ending == "ll" { "oh, i" } else { "oh, I" }
  var text: Text =
    pick(edit rng, ["he", pronoun, "Chris", "90", "Zoë", "Zoe\u{308}", "Юля", "who'd"])
  text.add(pick(edit rng, ["'", "’"]))
  for letter in ending.chars {
    text.add(pick(edit rng, ["{letter}", "{letter}".upper_ascii()]))
  }

  text.add(pick(edit rng, [" ", "  ", ", ", "-", "🎉", " '", "\n", "?\n\n"]))
  (text, "{ending}unk")
}

test "clean words after any contraction arrive as typed" (seed: u64) {
  var rng = random.new(seed)
  (contraction, word) = draw_contraction(edit rng)
  text = contraction + pick(edit rng, ["unk", "UNKS", "u n k", "un\nk"])
  expect seen(blocking(word), text) == text
}

test "a blocked word after any contraction is masked, however it's disguised" (seed: u64) {
  var rng = random.new(seed), disguised = ""
  (contraction, word) = draw_contraction(edit rng)
  for letter in word.chars {
    if not disguised.is_empty() { disguised.add(pick(edit rng, ["", "", " ", ".", "'", "\n"])) }
    plain: Text = "{letter}"
    disguised.add(pick(edit rng, [plain, plain.upper_ascii(), plain.repeat(3), "{plain}\u{301}"]))
  }

  last_line = (disguised.find_last('\n') else -1) + 1
  masked = disguised[last_line..].char_list().map(char => if char == ' ' { ' ' } else { '*' })
  expect seen(blocking(word), contraction + disguised)
    == contraction + disguised[..last_line] + Text.from_chars(masked)
}

test "what only looks like a contraction can still start a word with gaps" {
  start =
    each("'s", "he 's", "he''s", "he`s", "he'5", "he'$", "he'ѕ", "he'ś", "he's\u{301}", "he'ss")
  expect seen(blocking("shit"), "{start} hit").ends_with("* ***")
  expect seen(blocking("shit"), "he\n's hit") == "he\n'* ***"
  expect seen(blocking("lunk"), "he'l unk") == "he'* ***"
}

test "invisible characters make no difference to a contraction" {
  text = each("he\u{200b}'s hit", "he'\u{200b}s hit", "he's\u{200b} hit")
  expect seen(blocking("shit"), text) == text
  expect seen(blocking("shit"), "he's\u{200b}h it") == "he'*** **"
}

test "a first letter doesn't stretch into the end of a contraction" {
  expect seen(blocking("shit"), "S's hit") == "S's hit"
}

test "a word in one piece can start at the end of a contraction" {
  expect seen(blocking("shit"), "he's#it") == "he'****"
}

test "a word that starts earlier can run through the end of a contraction" {
  expect seen(blocking("bastard"), "b'a's't'a'r'd") == "*************"
  expect seen(blocking("idiot"), "i'd iot") == "*** ***"
  expect seen(blocking("llunk"), "oh, I'lL, unk") == "oh, ***** ***"
  expect seen(blocking("lice"), "I'll ice it, we'll ice it") == "**** *** it, we'll ice it"
}

test "a contraction that spells a blocked word is masked until it's allowed" {
  blocked: List<Str> = ["BLOCK rude hell", "BLOCK rude whore"]
  text = "he'll, who're"
  expect seen(lists_of(blocked), text) == "*****, ******"
  expect seen(lists_of(blocked + ["ALLOW he'll", "ALLOW who're"]), text) == text
}

test "a standalone entry doesn't start at the end of a contraction, even with no gaps" {
  lists = lists_of(["BLOCKWORD rude shit", "BLOCKWORD rude re"])
  expect seen(lists, "he's#it we're he'shit re") == "he's#it we're he'**** **"
}
