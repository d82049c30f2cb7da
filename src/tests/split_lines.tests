// Words that are split across a sender's lines.
import random
import ./drawing { fixed_words, lists_for }
import ./reading { seen }

// This doesn't go by the rules. It disguises a word as a player might, and looks at the harm.
test "however a word is disguised, its last line is masked and the rest is untouched" (seed: u64) {
  var rng = random.new(seed), disguised = ""
  for position, forms in ["bB8вʙｂ", "aA4@ä𝐚", "sS5$ѕ", "sS5$ѕ", "aA@ä𝐚"] {
    if position > 0 {
      disguised.add(["", "", " ", "  ", ".", "\u{200b}", "\n", "\n\n"][rng.below(8)])
    }

    form = forms.char_list()[rng.below(forms.char_count())]
    disguised.add("{form}".repeat(1 + rng.below(3)))
  }

  sent = seen(lists_for(fixed_words), "oh, {disguised} 🎉 ok", shown: "rude")
  word = sent.strip_prefix("oh, ")?.strip_suffix(" 🎉 ok") else panic("changed the rest: {sent}")
  last_line = word.split('\n').last() else panic("split gives at least one part")
  expect word.char_count() == disguised.char_count()
  expect last_line.has('*')

  // A piece that happens to be an innocent word, as in "bass a", has to stay.
  expect last_line.replace("*", " ")
    .words()
    .all(left => fixed_words.innocent.has(left.lower_ascii()))
}
