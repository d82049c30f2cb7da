import random
import ./tests/drawing { pick }
import ./tests/reading { blocking, few_words, seen }

test "an innocent word doesn't carry over to the next line" {
  expect seen(few_words(), "cl\nass") == "cl\n***"
}

test "innocent words can't spell out a blocked one" {
  lists = few_words()
  expect seen(lists, "dum\nbass\nbass") == "dum\n****\nbass"
  expect seen(lists, "dum bass\ndumb bass") == "*** bass\n**** ****"
}

// ## After a word that's complete

table lookalikes_of(letter: Char) -> Text {
  'a'  => "aA4@"
  'b'  => "bB8"
  'i'  => "iI1!|l"
  'l'  => "lLI1|"
  's'  => "sS5$"
  'x'  => "xX×"
  else => "{letter}"
}

fn draw_lookalike(edit rng: random.Rng, letter: Char) -> Text {
  forms = lookalikes_of(letter).char_list()
  "{forms[rng.below(forms.size)]}"
}

// This doesn't go by the rules. It types a complete word, and then its last letter as the next
// word.
test "however a complete word is disguised, what follows a gap isn't more of its last letter" (
  seed: u64,
) {
  var rng = random.new(seed)
  for _ in 0..20 {
    word = pick(edit rng, ["kill", "hell", "fail", "kiss", "mess", "noob", "nazi", "sexxx"])
    var text = ""
    for letter in word.chars {
      if not text.is_empty() { text.add(pick(edit rng, ["", "", "", " ", ".", "\n"])) }
      text.add(draw_lookalike(edit rng, letter).repeat(rng.between(1, 2)))
    }

    var rest = ""
    for _ in 0..rng.between(1, 3) {
      rest.add(pick(edit rng, [" ", "? ", "'", "🎉", "\n", "\n\n"]))
      rest.add(draw_lookalike(edit rng, Char(word[word.size - 1])).repeat(rng.between(1, 3)))
    }

    alone = seen(blocking(word), text)
    expect alone.has('*')
    expect (word, text, seen(blocking(word), text + rest)) == (word, text, alone + rest)
  }
}

test "symbols in a complete word don't leave it an i and an l short" {
  expect seen(blocking("fail"), "fa!| 1 I") == "**** 1 I"
}

test "a word can still begin with the last letter of one that's complete" {
  expect seen(blocking("tit"), "t i t i t") == "* * * * *"
}

test "a word that a name makes complete doesn't cut short one that the lines spell out" {
  expect seen(few_words(), "a\n$ ss", name: each("kit", "kit_as")) == "a\n* **"
}
