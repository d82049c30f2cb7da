// Checks what a reader sees against the model, on drawn lists and lines. A comparison that's about
// one rule is with that rule's other tests.
import random
import ../lists { Lists }
import ../masking { Settings }
import ../protocol { Name }
import ../senders { Explainer, Sender }
import ./drawing {
  draw_edit, draw_lines, draw_text, fixed_words, lists_for, pick, vocabulary, with_drawn_kinds,
}
import ./model {
  Line, Words, copy_of, entry_key, expected, explanation_of, pieces_in_last, pieces_in_message,
}
import ./reading { seen }

pub fn expect_agreement(words: Words, text: Str) {
  for shown in ["neither", "rude", "mean"] {
    expect (words, text, seen(lists_for(words), text, shown))
      == (words, text, expected(words, text, shown))
  }
}

const pieces: List<Text> = ["a", "a", "s", "s", "ss", "b", "y", "4", "5", "$", " ", " ", ".", "\n"]

const pieces_with_apostrophes: List<Text> = [
  "a", "s", "ab", "ab", "5", "$", " ", "\n", "'", "'s", "'s ", "a's",
]

const pieces_with_flags: List<Text> = [
  "a",
  "s",
  "b",
  "🇦",
  "🇸",
  "🇸",
  "🇧",
  "🇽",
  "🇦🇸",
  " ",
  "\u{200b}",
  "\u{308}",
  "\n",
]

test "a reader sees what the model says" (seed: u64) {
  var rng = random.new(seed)
  for choices in [pieces, pieces_with_apostrophes, pieces_with_flags] {
    for _ in 0..10 {
      var text = ""
      for _ in 0..1 + rng.below(14) { text.add(choices[rng.below(choices.size)]) }
      expect_agreement(fixed_words, text)
      expect_agreement(with_drawn_kinds(edit rng, fixed_words), text)
    }
  }
}

test "the model agrees on drawn lists, with accents, ligatures and invisible characters" (
  seed: u64,
) {
  var rng = random.new(seed)
  for _ in 0..30 {
    var words = Words {}
    chosen = Set.of(rng.sample(vocabulary, 8).map(word => entry_key(word))).keys()
    for word in chosen {
      if rng.chance(0.5) {
        words.innocent.push(word)
      } else {
        words.blocked.push((pick(edit rng, ["rude", "mean"]), word))
      }
    }

    text = draw_text(edit rng, chosen)
    expect_agreement(words, text)
    expect_agreement(with_drawn_kinds(edit rng, words), text)
  }
}

const names: List<Name> = [
  "kit", "a", "4", "x_As", "xa", "b4ss", "bass", "s_a_", "L", "a_b", "x_S", "x_55", "aa",
]

test "the model agrees on whole chats, with names, pauses and edits between lines" (seed: u64) {
  var rng = random.new(seed)
  for _ in 0..10 {
    name = pick(edit rng, names)
    chosen = rng.sample(vocabulary, 6).map(word => entry_key(word))
    var lists = Lists(), sender = Sender(name), now = Clock.monotonic()
    var words = Words {}, run = List<Line>(), explainer = Explainer()
    for word in chosen { draw_edit(edit rng, word, edit lists, edit words) }

    for text in draw_lines(edit rng, chosen) {
      while rng.chance(0.3) {
        draw_edit(edit rng, pick(edit rng, chosen), edit lists, edit words)
      }

      pause = pick(edit rng, [0s, 1s, 40s, 60s, 60_001ms])
      now += pause
      if pause > 60s { run.clear() }

      (name_line, line) = (Line { text: name, words }, Line { text, words })
      run.push(line)
      (in_name, found) = (pieces_in_last([name_line]), pieces_in_message(name, run))
      post = sender.say(lists, text, now)
      for shown in ["neither", "rude", "mean"] {
        var settings = Settings()
        settings.set_blocked(shown, false)
        wanted: Text = "MSG {copy_of(name_line, in_name, shown)} {copy_of(line, found, shown)}\n"
        expect (run, post.line_for(settings)) == (run, wanted)

        told = explainer.explain(post, [settings]).filter(it => not it.contains("Your name"))
        hidden = ["mean", "rude"].filter(category => category != shown)
        expect (name, run, told.sorted())
          == (name, run, hidden.filter_map(category => explanation_of(line, found, category)))
      }
    }
  }
}

expect seen(lists_for(fixed_words), "s$a b", shown: "mean") == "**a b"
