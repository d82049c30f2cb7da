import random
import tasks
import ./masking { Settings }
import ./protocol { ListEdit }

// What a reader who blocks everything sees of lines that are sent `pause` apart.
fn seen(lines: [Str], name: Name = "kit", pause: Duration = 1s) -> List<Text> {
  var lists = Lists(), sender = Sender(name), messages = List<Text>()
  for word in ["noob", "ass", "dumbass"] { expect lists.apply(:block("mean", word)) is none }
  for word in ["class", "bass", "dumb"] { expect lists.apply(:allow(word)) is none }

  for line in lines {
    :said(message) = sender.say(lists, line, Clock.monotonic()).event else panic("not a message")
    messages.push(message.text_for(Settings()))
    _ = tasks.sleep(pause)
  }

  messages
}

test "the piece that finishes a word is masked" {
  expect seen(["you no", "ob lol"]) == ["you no", "** lol"]
  expect seen(["N", "0", "ö", "b"]) == ["N", "0", "ö", "*"]
  expect seen(["no", "", "...", "o bs"]) == ["no", "", "...", "* *s"]
}

test "no number of lines stretches a word out of memory" {
  expect seen(["n"] + List.filled(1000, "o") + ["b"]).last() == "*"
}

test "a line that only looks like a continuation is left alone" {
  expect seen(["no", "objection"]) == ["no", "objection"]
  expect seen(["piano", "ob"]) == ["piano", "ob"]
  expect seen(["no", "way", "ob"]) == ["no", "way", "ob"]
  expect seen(["noob", "b"]) == ["****", "b"]
}

test "an innocent word doesn't carry over to the next line" {
  expect seen(["cl", "ass"]) == ["cl", "***"]
}

test "innocent words can't spell out a blocked one" {
  expect seen(["dum", "bass", "bass"]) == ["dum", "****", "bass"]
  expect seen(["dum bass", "dumb bass"]) == ["*** bass", "**** ****"]
}

test "fragments are remembered for a minute" {
  expect seen(["no", "ob"], pause: 60s) == ["no", "**"]
  expect seen(["no", "ob"], pause: 61s) == ["no", "ob"]
}

test "a message can't finish a word that its sender's name began" {
  expect seen(["ob", "hi", "ob"], name: "dr_no") == ["**", "hi", "**"]
}

test "a letter that the word itself doubles counts twice in a name" {
  var lists = Lists(), sender = Sender("kit_ee")
  expect lists.apply(:block("mean", "eejit")) is none
  expect sender.say(lists, "jit", Clock.monotonic()).line_for(Settings()) == "MSG kit_ee ***\n"
}

fn draw_lines(edit rng: random.Rng) -> List<Text> {
  pieces = ["n", "no", "o", "oob", "ob", "b", "a", "s", "ss", "d", "um", "dum", "bass", "n oob"]
  List.filled_by(6, _ => pick(edit rng, pieces))
}

test "a name that ends with an initial changes nothing in its player's lines" (seed: u64) {
  var rng = random.new(seed)
  lines = draw_lines(edit rng)
  for initial in ["N", "nN", "A", "4", "44", "a4A", "D", "d_", "n_n"] {
    expect (initial, seen(lines, name: "kit_{initial}")) == (initial, seen(lines))
  }
}

test "no name uncovers anything that its player's own lines spell out" (seed: u64) {
  var rng = random.new(seed)
  lines = draw_lines(edit rng)
  unnamed = seen(lines).join("\n")
  for end in ["N", "no", "n_o", "noob", "A", "44", "as", "D", "dum", "dumb", "cl"] {
    named = seen(lines, name: "kit_{end}").join("\n")
    for at, byte in unnamed.bytes {
      if byte == '*' { expect (end, lines, named[at]) == (end, lines, byte) }
    }
  }
}

// ## Edits between lines

// What a reader sees of "ob", if it follows "no" and these edits.
fn seen_after_edits(blocked_at_first: Str, edits: [ListEdit]) -> Text {
  var lists = Lists(), sender = Sender("kit")
  expect lists.apply(:block("mean", blocked_at_first)) is none
  _ = sender.say(lists, "no", Clock.monotonic())
  for list_edit in edits { expect lists.apply(list_edit) is none }
  sender.say(lists, "ob", Clock.monotonic()).line_for(Settings())
}

test "an edit between two pieces doesn't let a word through that was blocked all along" {
  edits: List<ListEdit> = each(
    [:allow("no"), :allow("ob")],
    [:block("rude", "noob"), :unblock("mean", "noob")],
    [:block("mean", "nope"), :unblock("mean", "nope")],
  )
  expect seen_after_edits("noob", edits) == "MSG kit **\n"
}

test "a word that's unblocked between its pieces is shown" {
  expect seen_after_edits("noob", [:unblock("mean", "noob")]) == "MSG kit ob\n"
}

test "a word that's blocked between its pieces is caught if another word began the same way" {
  expect seen_after_edits("nope", [:block("mean", "noob")]) == "MSG kit **\n"
  expect seen_after_edits("loser", [:block("mean", "noob")]) == "MSG kit ob\n"
}

// ## Contractions

fn pick(edit rng: random.Rng, choices: [Str]) -> Text { choices[rng.below(choices.size)] }

// Returns any contraction with a gap after it, and a word that its last letters would begin.
fn draw_contraction(edit rng: random.Rng) -> (Text, Text) {
  ending = pick(edit rng, ["s", "t", "d", "m", "ll", "re", "ve"])

  // A capital I passes for an l, so the word would begin there, and not at the "ll".
  pronoun = if ending == "ll" { "oh, i" } else { "oh, I" }
  var text = pick(edit rng, ["he", pronoun, "Chris", "90", "Zoë", "Zoe\u{308}", "Юля", "who'd"])
  text.add(pick(edit rng, ["'", "’"]))
  for letter in ending.chars {
    text.add(pick(edit rng, ["{letter}", "{letter}".upper_ascii()]))
  }

  text.add(pick(edit rng, [" ", "  ", ", ", "-", "🎉", " '", "\n", "?\n\n"]))
  (text, "{ending}unk")
}

// What a reader who blocks just this word sees of the text's lines.
fn seen_blocking(word: Str, text: Str) -> Text {
  var lists = Lists(), sender = Sender("kit"), messages = List<Text>()
  expect lists.apply(:block("mean", word)) is none
  for line in text.split('\n') {
    :said(message) = sender.say(lists, line, Clock.monotonic()).event else panic("not a message")
    messages.push(message.text_for(Settings()))
  }

  messages.join("\n")
}

test "clean words after any contraction arrive as typed" (seed: u64) {
  var rng = random.new(seed)
  (contraction, word) = draw_contraction(edit rng)
  text = contraction + pick(edit rng, ["unk", "UNKS", "u n k", "un\nk"])
  expect seen_blocking(word, text) == text
}

test "a blocked word after any contraction is masked, however it's disguised" (seed: u64) {
  var rng = random.new(seed), disguised = ""
  (contraction, word) = draw_contraction(edit rng)
  for letter in word.chars {
    if not disguised.is_empty() { disguised.add(pick(edit rng, ["", "", " ", ".", "'", "\n"])) }
    plain: Text = "{letter}"
    disguised.add(pick(edit rng, [plain, plain.upper_ascii(), plain.repeat(3), "{plain}\u{301}"]))
  }

  last_line = (disguised.find_last('\n') else -1) + 1
  masked = disguised[last_line..].char_list().map(char => if char == ' ' { ' ' } else { '*' })
  expect seen_blocking(word, contraction + disguised)
    == contraction + disguised[..last_line] + Text.from_chars(masked)
}

test "what only looks like a contraction can still start a word with gaps" {
  start =
    each("'s", "he 's", "he''s", "he`s", "he'5", "he'$", "he'ѕ", "he'ś", "he's\u{301}", "he'ss")
  expect seen_blocking("shit", "{start} hit").ends_with("* ***")
  expect seen_blocking("shit", "he\n's hit") == "he\n'* ***"
  expect seen_blocking("lunk", "he'l unk") == "he'* ***"
}

test "invisible characters make no difference to a contraction" {
  text = each("he\u{200b}'s hit", "he'\u{200b}s hit", "he's\u{200b} hit")
  expect seen_blocking("shit", text) == text
  expect seen_blocking("shit", "he's\u{200b}h it") == "he'*** **"
}

test "a first letter doesn't stretch into the end of a contraction" {
  expect seen_blocking("shit", "S's hit") == "S's hit"
}

test "a word in one piece can start at the end of a contraction" {
  expect seen_blocking("shit", "he's#it") == "he'****"
}

test "a word that starts earlier can run through the end of a contraction" {
  expect seen_blocking("bastard", "b'a's't'a'r'd") == "*************"
  expect seen_blocking("idiot", "i'd iot") == "*** ***"
  expect seen_blocking("llunk", "oh, I'lL, unk") == "oh, ***** ***"
  expect seen_blocking("lice", "I'll ice it, we'll ice it") == "**** *** it, we'll ice it"
}

// ## After a word that's complete

table lookalikes_of(letter: Char) -> Text {
  'a'  => "aA4@"
  'b'  => "bB8"
  'i'  => "iI1!|l"
  'l'  => "lLI1|"
  's'  => "sS5$"
  'x'  => "xX×"
  else => "{letter}"
}

fn draw_lookalike(edit rng: random.Rng, letter: Char) -> Text {
  forms = lookalikes_of(letter).char_list()
  "{forms[rng.below(forms.size)]}"
}

// This doesn't go by the rules. It types a complete word, and then its last letter as the next
// word.
test "however a complete word is disguised, what follows a gap isn't more of its last letter" (
  seed: u64,
) {
  var rng = random.new(seed)
  for _ in 0..20 {
    word = pick(edit rng, ["kill", "hell", "fail", "kiss", "mess", "noob", "nazi", "sexxx"])
    var text = ""
    for letter in word.chars {
      if not text.is_empty() { text.add(pick(edit rng, ["", "", "", " ", ".", "\n"])) }
      text.add(draw_lookalike(edit rng, letter).repeat(rng.between(1, 2)))
    }

    var rest = ""
    for _ in 0..rng.between(1, 3) {
      rest.add(pick(edit rng, [" ", "? ", "'", "🎉", "\n", "\n\n"]))
      rest.add(draw_lookalike(edit rng, Char(word[word.size - 1])).repeat(rng.between(1, 3)))
    }

    alone = seen_blocking(word, text)
    expect alone.has('*')
    expect (word, text, seen_blocking(word, text + rest)) == (word, text, alone + rest)
  }
}

test "symbols in a complete word don't leave it an i and an l short" {
  expect seen_blocking("fail", "fa!| 1 I") == "**** 1 I"
}

test "a word can still begin with the last letter of one that's complete" {
  expect seen_blocking("tit", "t i t i t") == "* * * * *"
}

test "a word that a name makes complete doesn't cut short one that the lines spell out" {
  expect seen(["a", "$ ss"], name: each("kit", "kit_as")) == ["a", "* **"]
}
