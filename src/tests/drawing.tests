// Draws lists and lines at random, for the tests that take a seed.
import random
import ../lists { Lists }
import ../protocol { ListEdit }
import ./model { Words }

pub const fixed_words = Words {
  blocked: [("rude", "ass"), ("rude", "sab"), ("mean", "ab"), ("mean", "bassa"), ("mean", "45")],
  innocent: ["bass", "sa", "a b"],
}

// These overlap in every way: one inside another, end to end, and differing only by an accent.
pub const vocabulary: List<Text> = [
  "a", "s", "as", "ab", "sa", "ss", "ass", "äs", "aß", "a b", "a's", "sab", "ssa", "bass", "bäss",
  "bassa", "ab as", "st", "aﬆ", "45", "li", "ill", "lib", "ta",
]

pub const clutter: List<Text> = [
  " ",
  " ",
  " ",
  "\n",
  "\n",
  ".",
  "…",
  "🎉",
  "🇦🇸",
  "🇸",
  "\u{a0}",
  "\u{200b}",
  "\u{308}",
  "'",
  "’S",
  "'t",
  "'ll",
  "℁",
  "⒜",
  "ﬆ",
  "ß",
  "$",
  "|",
  "a",
  "s",
  "x",
  "es",
  "ed",
  "er",
  "er5",
  "1ng",
  "in",
  "y",
  "eeS5",
  "i1ngg",
  "yy",
]

pub table disguises(letter: Char) -> Text {
  'a'  => "A4@äÄ\u{430}"
  'b'  => "B𝐛"
  'i'  => "I1|l"
  'l'  => "I1|"
  's'  => "S5$ß"
  'ä'  => "aÄ"
  '\'' => "’"
  else => "{letter}"
}

pub fn pick<T: Copy>(edit rng: random.Rng, choices: [T]) -> T { choices[rng.below(choices.size)] }

pub fn draw_disguise(edit rng: random.Rng, word: Str) -> Text {
  var text = ""
  for letter in word.chars {
    form = if rng.chance(0.3) { pick(edit rng, disguises(letter).char_list()) } else { letter }
    text.add("{form}".repeat(if rng.chance(0.15) { 2 } else { 1 }))
    if rng.chance(0.3) { text.add(pick(edit rng, clutter)) }
  }

  text
}

pub fn draw_text(edit rng: random.Rng, words: [Text]) -> Text {
  var text = ""
  for _ in 0..rng.between(1, 5) {
    word = pick(edit rng, words)
    text.add(match rng.below(4) {
      0 => word
      1 => word.replace("ä", "a\u{308}")
      else => draw_disguise(edit rng, word)
    })

    for _ in 0..rng.below(3) {
      text.add(if rng.chance(0.5) { " " } else { pick(edit rng, clutter) })
    }
  }

  text
}

// Breaks drawn text anywhere, even between a letter and its accent.
pub fn draw_lines(edit rng: random.Rng, words: [Text]) -> List<Text> {
  var text = ""
  for char in draw_text(edit rng, words).chars {
    text.push_char(char)
    if rng.chance(0.2) { text.push('\n') }
  }

  text.split('\n').map(line => copy line)
}

pub fn with_drawn_kinds(edit rng: random.Rng, words: Words) -> Words {
  Words { ..words, standalone: rng.sample(words.blocked, rng.between(0, words.blocked.size)) }
}

// ## The real lists that match the model's

fn Words.block_edit(self, category: Str, word: Str) -> ListEdit {
  if @standalone.has((category, word)) {
    :block_word(category, word)
  } else {
    :block(category, word)
  }
}

pub fn lists_for(words: Words) -> Lists {
  var lists = Lists()
  for (category, word) in words.blocked {
    expect lists.apply(words.block_edit(category, word)) is none
  }

  for word in words.innocent { expect lists.apply(:allow(word)) is none }
  lists
}

// Puts a word on a list, switches its kind or takes it off, in both the real lists and the model's.
pub fn draw_edit(edit rng: random.Rng, word: Str, edit lists: Lists, edit words: Words) {
  category: Text = pick(edit rng, ["rude", "mean"])
  if words.innocent.has(word) {
    words.innocent.retain(entry => entry != word)
    expect lists.apply(:disallow(word)) is none
  } else if words.blocked.has((category, word)) and rng.chance(0.3) {
    was_standalone = words.standalone.has((category, word))
    words.standalone.retain(entry => entry != (category, word))
    if not was_standalone { words.standalone.push((category, word)) }
    expect lists.apply(words.block_edit(category, word)) is none
  } else if words.blocked.has((category, word)) {
    words.blocked.retain(entry => entry != (category, word))
    words.standalone.retain(entry => entry != (category, word))
    expect lists.apply(:unblock(category, word)) is none
  } else if words.blocked.any(entry => entry.1 == word) or rng.chance(0.6) {
    words.blocked.push((category, word))
    if rng.chance(0.3) { words.standalone.push((category, word)) }
    expect lists.apply(words.block_edit(category, word)) is none
  } else {
    words.innocent.push(word)
    expect lists.apply(:allow(word)) is none
  }
}
