import random
import ./masking { Settings }
import ./tests/drawing { pick }
import ./tests/reading { apply, blocking, few_words, seen }

test "the piece that finishes a word is masked" {
  lists = few_words()
  expect seen(lists, "you no\nob lol") == "you no\n** lol"
  expect seen(lists, "N\n0\nö\nb") == "N\n0\nö\n*"
  expect seen(lists, "no\n\n...\no bs") == "no\n\n...\n* *s"
}

test "no number of lines stretches a word out of memory" {
  expect seen(few_words(), "n\n{"o\n".repeat(1000)}b").ends_with("\n*")
}

test "a line that only looks like a continuation is left alone" {
  lists = few_words()
  expect seen(lists, "no\nobjection") == "no\nobjection"
  expect seen(lists, "piano\nob") == "piano\nob"
  expect seen(lists, "no\nway\nob") == "no\nway\nob"
  expect seen(lists, "noob\nb") == "****\nb"
}

test "an innocent word doesn't carry over to the next line" {
  expect seen(few_words(), "cl\nass") == "cl\n***"
}

test "innocent words can't spell out a blocked one" {
  lists = few_words()
  expect seen(lists, "dum\nbass\nbass") == "dum\n****\nbass"
  expect seen(lists, "dum bass\ndumb bass") == "*** bass\n**** ****"
}

test "fragments are remembered for a minute" {
  lists = few_words()
  expect seen(lists, "no\nob", pause: 60s) == "no\n**"
  expect seen(lists, "no\nob", pause: 61s) == "no\nob"
}

test "a message can't finish a word that its sender's name began" {
  expect seen(few_words(), "ob\nhi\nob", name: "dr_no") == "**\nhi\n**"
}

test "a letter that the word itself doubles counts twice in a name" {
  var lists = Lists(), sender = Sender("kit_ee")
  expect lists.apply(:block("mean", "eejit")) is none
  expect sender.say(lists, "jit", Clock.monotonic()).line_for(Settings()) == "MSG kit_ee ***\n"
}

fn draw_pieces(edit rng: random.Rng) -> Text {
  pieces = ["n", "no", "o", "oob", "ob", "b", "a", "s", "ss", "d", "um", "dum", "bass", "n oob"]
  List.filled_by(6, _ => pick(edit rng, pieces)).join("\n")
}

test "a name that ends with an initial changes nothing in its player's lines" (seed: u64) {
  lists = few_words()
  var rng = random.new(seed)
  lines = draw_pieces(edit rng)
  for initial in ["N", "nN", "A", "4", "44", "a4A", "D", "d_", "n_n"] {
    expect (initial, seen(lists, lines, name: "kit_{initial}")) == (initial, seen(lists, lines))
  }
}

test "no name uncovers anything that its player's own lines spell out" (seed: u64) {
  lists = few_words()
  var rng = random.new(seed)
  lines = draw_pieces(edit rng)
  unnamed = seen(lists, lines)
  for end in ["N", "no", "n_o", "noob", "A", "44", "as", "D", "dum", "dumb", "cl"] {
    named = seen(lists, lines, name: "kit_{end}")
    for at, byte in unnamed.bytes {
      if byte == '*' { expect (end, lines, named[at]) == (end, lines, byte) }
    }
  }
}

// ## Edits between lines

// The lists hold one word as "no" is said, and are edited before "ob" is.
test "a split word goes by the lists at its last piece, if its first began some blocked word" {
  (at_first, edits, wanted): (Str, List<Str>, Str) = each(
    // It was blocked all along.
    ("noob", ["ALLOW no", "ALLOW ob"], "**"),
    ("noob", ["BLOCK rude noob", "UNBLOCK mean noob"], "**"),
    ("noob", ["BLOCK mean nope", "UNBLOCK mean nope"], "**"),
    // It's unblocked between its pieces.
    ("noob", ["UNBLOCK mean noob"], "ob"),
    // It's blocked between its pieces, and another word did or didn't begin the same way.
    ("nope", ["BLOCK mean noob"], "**"),
    ("loser", ["BLOCK mean noob"], "ob"),
  )
  var lists = blocking(at_first), sender = Sender("kit")
  _ = sender.say(lists, "no", Clock.monotonic())
  apply(edit lists, edits)
  expect sender.say(lists, "ob", Clock.monotonic()).line_for(Settings()) == "MSG kit {wanted}\n"
}

// ## Contractions

// Returns any contraction with a gap after it, and a word that its last letters would begin.
fn draw_contraction(edit rng: random.Rng) -> (Text, Text) {
  ending = pick(edit rng, ["s", "t", "d", "m", "ll", "re", "ve"])

  // A capital I passes for an l, so the word would begin there, and not at the "ll".
  pronoun = if ending == "ll" { "oh, i" } else { "oh, I" }
  var text: Text =
    pick(edit rng, ["he", pronoun, "Chris", "90", "Zoë", "Zoe\u{308}", "Юля", "who'd"])
  text.add(pick(edit rng, ["'", "’"]))
  for letter in ending.chars {
    text.add(pick(edit rng, ["{letter}", "{letter}".upper_ascii()]))
  }

  text.add(pick(edit rng, [" ", "  ", ", ", "-", "🎉", " '", "\n", "?\n\n"]))
  (text, "{ending}unk")
}

test "clean words after any contraction arrive as typed" (seed: u64) {
  var rng = random.new(seed)
  (contraction, word) = draw_contraction(edit rng)
  text = contraction + pick(edit rng, ["unk", "UNKS", "u n k", "un\nk"])
  expect seen(blocking(word), text) == text
}

test "a blocked word after any contraction is masked, however it's disguised" (seed: u64) {
  var rng = random.new(seed), disguised = ""
  (contraction, word) = draw_contraction(edit rng)
  for letter in word.chars {
    if not disguised.is_empty() { disguised.add(pick(edit rng, ["", "", " ", ".", "'", "\n"])) }
    plain: Text = "{letter}"
    disguised.add(pick(edit rng, [plain, plain.upper_ascii(), plain.repeat(3), "{plain}\u{301}"]))
  }

  last_line = (disguised.find_last('\n') else -1) + 1
  masked = disguised[last_line..].char_list().map(char => if char == ' ' { ' ' } else { '*' })
  expect seen(blocking(word), contraction + disguised)
    == contraction + disguised[..last_line] + Text.from_chars(masked)
}

test "what only looks like a contraction can still start a word with gaps" {
  start =
    each("'s", "he 's", "he''s", "he`s", "he'5", "he'$", "he'ѕ", "he'ś", "he's\u{301}", "he'ss")
  expect seen(blocking("shit"), "{start} hit").ends_with("* ***")
  expect seen(blocking("shit"), "he\n's hit") == "he\n'* ***"
  expect seen(blocking("lunk"), "he'l unk") == "he'* ***"
}

test "invisible characters make no difference to a contraction" {
  text = each("he\u{200b}'s hit", "he'\u{200b}s hit", "he's\u{200b} hit")
  expect seen(blocking("shit"), text) == text
  expect seen(blocking("shit"), "he's\u{200b}h it") == "he'*** **"
}

test "a first letter doesn't stretch into the end of a contraction" {
  expect seen(blocking("shit"), "S's hit") == "S's hit"
}

test "a word in one piece can start at the end of a contraction" {
  expect seen(blocking("shit"), "he's#it") == "he'****"
}

test "a word that starts earlier can run through the end of a contraction" {
  expect seen(blocking("bastard"), "b'a's't'a'r'd") == "*************"
  expect seen(blocking("idiot"), "i'd iot") == "*** ***"
  expect seen(blocking("llunk"), "oh, I'lL, unk") == "oh, ***** ***"
  expect seen(blocking("lice"), "I'll ice it, we'll ice it") == "**** *** it, we'll ice it"
}

// ## After a word that's complete

table lookalikes_of(letter: Char) -> Text {
  'a'  => "aA4@"
  'b'  => "bB8"
  'i'  => "iI1!|l"
  'l'  => "lLI1|"
  's'  => "sS5$"
  'x'  => "xX×"
  else => "{letter}"
}

fn draw_lookalike(edit rng: random.Rng, letter: Char) -> Text {
  forms = lookalikes_of(letter).char_list()
  "{forms[rng.below(forms.size)]}"
}

// This doesn't go by the rules. It types a complete word, and then its last letter as the next
// word.
test "however a complete word is disguised, what follows a gap isn't more of its last letter" (
  seed: u64,
) {
  var rng = random.new(seed)
  for _ in 0..20 {
    word = pick(edit rng, ["kill", "hell", "fail", "kiss", "mess", "noob", "nazi", "sexxx"])
    var text = ""
    for letter in word.chars {
      if not text.is_empty() { text.add(pick(edit rng, ["", "", "", " ", ".", "\n"])) }
      text.add(draw_lookalike(edit rng, letter).repeat(rng.between(1, 2)))
    }

    var rest = ""
    for _ in 0..rng.between(1, 3) {
      rest.add(pick(edit rng, [" ", "? ", "'", "🎉", "\n", "\n\n"]))
      rest.add(draw_lookalike(edit rng, Char(word[word.size - 1])).repeat(rng.between(1, 3)))
    }

    alone = seen(blocking(word), text)
    expect alone.has('*')
    expect (word, text, seen(blocking(word), text + rest)) == (word, text, alone + rest)
  }
}

test "symbols in a complete word don't leave it an i and an l short" {
  expect seen(blocking("fail"), "fa!| 1 I") == "**** 1 I"
}

test "a word can still begin with the last letter of one that's complete" {
  expect seen(blocking("tit"), "t i t i t") == "* * * * *"
}

test "a word that a name makes complete doesn't cut short one that the lines spell out" {
  expect seen(few_words(), "a\n$ ss", name: each("kit", "kit_as")) == "a\n* **"
}
