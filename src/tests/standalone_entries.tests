// BLOCKWORD entries, which count only as words of their own.
import random
import ./drawing { disguises, draw_lines, lists_for, pick, vocabulary, with_drawn_kinds }
import ./model { Words, entry_key }
import ./reading { seen }

// These two don't go by the rules. They compare the two kinds of entry with each other.
test "making entries standalone never masks a character that wasn't masked before" (seed: u64) {
  var rng = random.new(seed)
  for _ in 0..30 {
    chosen = Set.of(rng.sample(vocabulary, 6).map(word => entry_key(word))).keys()
    words = Words { blocked: chosen[2..].map(word => ("rude", word)), innocent: chosen[..2] }
    narrowed = with_drawn_kinds(edit rng, words)
    text = draw_lines(edit rng, chosen).join("\n")
    before = seen(lists_for(words), text).char_list()
    for at, char in seen(lists_for(narrowed), text).char_list() {
      if char == '*' {
        expect (narrowed, text, before[at]) == (narrowed, text, char)
      }
    }
  }
}

test "a disguised word that stands alone is hidden alike by both kinds of entry" (seed: u64) {
  var rng = random.new(seed)
  words = Words { blocked: [("rude", "basil")], innocent: ["ba", "il"] }
  for _ in 0..30 {
    var text: Text = pick(edit rng, ["", "oh ", "he's ", "x-", "(", "🎉", "no\n"])
    for at, letter in "basil".char_list() {
      if at > 0 and rng.chance(0.2) { text.add(pick(edit rng, [" ", ".", "\u{200b}", "\n"])) }
      form = if rng.chance(0.5) { pick(edit rng, disguises(letter).char_list()) } else { letter }
      text.add("{form}".repeat(rng.between(1, 3)))
    }

    text.add(pick(edit rng, ["", "s", "ing", "y"]) + pick(edit rng, ["", " ok", "!", "'s", "™"]))
    sent = seen(lists_for(Words { ..words, standalone: words.blocked }), text)
    expect (text, sent) == (text, seen(lists_for(words), text))
    expect (text, sent.has('*')) == (text, true)
  }
}
