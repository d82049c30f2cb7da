// Innocent words, and when a mask wins over one.
import random
import ./comparing { expect_agreement }
import ./drawing { disguises, draw_text, lists_for, pick, vocabulary }
import ./model { Words, entry_key }
import ./reading { seen }

// This doesn't go by the rules. It cuts a word into innocent pieces, and stretches letters into the
// gaps.
test "innocent pieces never leave every letter of a blocked word to be read" (seed: u64) {
  var rng = random.new(seed)
  for _ in 0..20 {
    parts: List<Text> = pick(edit rng, [["ba", "sil"], ["b", "as", "il"], ["ba", "s", "il"]])
    var text = copy parts[0]
    for i in 1..parts.size {
      for letter in [parts[i - 1].last_bytes(1), parts[i].first_bytes(1)] {
        if letter == "b" or rng.chance(0.4) { continue }
        text.add(pick(edit rng, [" ", ".", "\n"]))
        text.add("{pick(edit rng, disguises(Char(letter[0])).char_list())}")
      }

      text.add(pick(edit rng, [" ", "-", "\n"]) + parts[i])
    }

    sent = seen(lists_for(Words { blocked: [("rude", "basil")], innocent: parts }), text)
    expect (text, sent.ends_with("il")) == (text, false)
  }
}

// This blocks a phrase of innocent words, and compares showing it with never having listed it.
test "the words of a category that a reader shows make no difference to their copy" (seed: u64) {
  var rng = random.new(seed)
  for _ in 0..30 {
    parts = rng.sample(vocabulary, 2).map(word => entry_key(word))
    if parts.has("as") { continue }

    hidden: List<(Text, Text)> = [("rude", "as")]
    both = Words { blocked: hidden + [("mean", parts.join(" "))], innocent: parts }
    text = parts.join(pick(edit rng, [" ", "-", "\n"])) + " " + draw_text(edit rng, parts)
    expect (text, seen(lists_for(both), text, shown: "mean"))
      == (text, seen(lists_for(Words { ..both, blocked: hidden }), text, shown: "mean"))
    expect_agreement(both, text)
  }
}
