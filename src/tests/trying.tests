// TRY, which shows a moderator what the lists do to a line.
import random
import ../trying
import ./drawing { draw_text, lists_for, vocabulary, with_drawn_kinds }
import ./model { Words, entry_key, report_of }
import ./reading { seen }

// Drawn lists, where a word may be in both categories, and a line that's made of their words.
fn draw_trial(edit rng: random.Rng) -> (Words, Text) {
  chosen = Set.of(rng.sample(vocabulary, 8).map(word => entry_key(word))).keys()
  var words = Words { innocent: chosen[..3] }
  phrase = chosen[..2].join(" ")
  for word in Set.of(chosen[3..] + [phrase]).keys() {
    if words.innocent.has(word) { continue }
    for category in rng.sample(["rude", "mean"], rng.between(1, 2)) {
      words.blocked.push((category, word))
    }
  }

  text = draw_text(edit rng, chosen + [phrase]).replace("\n", " ")
  (with_drawn_kinds(edit rng, words), text)
}

test "TRY says what the model says of each entry by itself" (seed: u64) {
  var rng = random.new(seed)
  for _ in 0..20 {
    (words, text) = draw_trial(edit rng)
    expect (words, text, trying.report(lists_for(words), text))
      == (words, text, report_of(words, text))
  }
}

// This doesn't go by the rules. It acts on the reply, as a moderator would.
test "TRY's copy is a player's, and its BY lines account for all that's masked" (seed: u64) {
  var rng = random.new(seed)
  for _ in 0..20 {
    (words, text) = draw_trial(edit rng)
    var lists = lists_for(words), unexplained = seen(lists_for(words), text).char_list()
    report = trying.report(lists, text)
    expect report[0] == "COPY {Text.from_chars(unexplained)}"

    for line in report[1..] {
      parts = line.words().list()
      expect lists.apply(:unblock(parts[3], parts[4..].join(" "))) is none
      for range in parts[1].split(',') {
        [from, to] = range.split('-').filter_map(end => end.to_int()) else panic("not a range")
        unexplained[from - 1..to].fill('_')
      }
    }

    expect (words, text, unexplained.has('*')) == (words, text, false)
    expect (words, trying.report(lists, text)) == (words, ["COPY {text}"])
  }
}

test "TRY and LIST give entries in the same order" {
  var words = Words {}
  for category in ["b", "a_", "a1", "a"] {
    for word in ["äs", "as s", "as", "a-s", "ass", "a's", "a s", "\u{430}s"] {
      words.blocked.push((category, word))
    }
  }

  lists = lists_for(words)
  commands = trying.report(lists, "ass")[1..].map(line => line.words().list()[2..].join(" "))
  expect commands == lists.as_commands()
}
