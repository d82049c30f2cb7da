// Checks what a reader sees against a slow model of README.md's rules, which tries every word at
// every place. It shares no code with the scanner, and has its own table of characters.
import random
import ./lists { Lists }
import ./masking { Settings }
import ./senders { Sender }

const blocked: List<(Text, Text)> = [
  ("rude", "ass"),
  ("rude", "sab"),
  ("mean", "ab"),
  ("mean", "bassa"),
  ("mean", "45"),
]

const innocent: List<Text> = ["bass", "sa", "a b"]
const fixed_words = Words { blocked, innocent }
const pieces: List<Text> = ["a", "a", "s", "s", "ss", "b", "y", "4", "5", "$", " ", " ", ".", "\n"]

const pieces_with_apostrophes: List<Text> = [
  "a", "s", "ab", "ab", "5", "$", " ", "\n", "'", "'s", "'s ", "a's",
]

// What a reader is sent, with a line break between messages.
fn seen(words: Words, text: Str, shown: Str) -> Text {
  var lists = Lists(), sender = Sender("kit"), settings = Settings()
  for (category, word) in words.blocked { expect lists.apply(:block(category, word)) is none }
  for word in words.innocent { expect lists.apply(:allow(word)) is none }
  settings.set_blocked(shown, false)

  var messages = List<Text>()
  for line in text.split('\n') {
    sent = sender.say(lists, line, Clock.monotonic()).line_for(settings)
    messages.push(sent.trim_prefix("MSG kit ").trim_suffix("\n"))
  }

  messages.join("\n")
}

// ## The model's characters

const invisible = '\u{200b}'

// The plain characters that a person sees in one that was typed.
table looks(char: Char) -> Text {
  '\u{200b}' or '\u{308}'        => ""
  'A' or 'ä' or 'Ä' or '\u{430}' => "a"
  'B' or '𝐛'                     => "b"
  'S'                            => "s"
  'ß'                            => "ss"
  'ﬆ'                            => "st"
  '℁'                            => "a/s"
  '…'                            => "..."
  else                           => "{char}"
}

fn reads_as(look: Char, letter: Char) -> Bool {
  look == letter
    or (look, letter) is ('4' | '@', 'a')
      | ('5' | '$', 's')
      | ('1' | 'I' | '|', 'i' | 'l')
      | ('l', 'i')
}

// Texts that have the same key are the same entry in a list.
fn entry_key(text: Str) -> Text {
  var key = text.lower_ascii()
  for (form, plain) in [("Ä", "ä"), ("a\u{308}", "ä"), ("ß", "ss"), ("ﬆ", "st"), ("’", "'")] {
    key = key.replace(form, plain)
  }

  key
}

// Something visible, which was typed as the characters `from..to`.
data Sign { look: Char, from: Int, to: Int }

fn signs_of(typed: [Char]) -> List<Sign> {
  var signs = List<Sign>()
  for from, char in typed {
    var to = from + 1
    while char != '\n' and to < typed.size and looks(typed[to]) == "" { to += 1 }

    parts = looks(char).char_list()
    for i, look in parts {
      signs.push(Sign { look, from, to: if i == parts.size - 1 { to } else { from + 1 } })
    }
  }

  signs
}

fn is_alphanumeric(look: Char) -> Bool { look is 'a'..='z' | 'I' | '0'..='9' }

fn is_in_word(signs: [Sign], at: Int) -> Bool {
  signs.get(at) is some(sign) and is_alphanumeric(sign.look)
}

fn letters_of(word: Str) -> List<Char> {
  signs_of(word.char_list()).map(sign => sign.look).filter(look => is_alphanumeric(look))
}

// The signs from `from` to the end of the word there.
fn rest_of_word(signs: [Sign], from: Int) -> [Sign] {
  var to = from
  while is_in_word(signs, to) { to += 1 }
  signs[from..to]
}

// ## The model's rules

data Words { blocked: List<(Text, Text)> = [], innocent: List<Text> = [] }

fn is_contraction_end(typed: [Char], signs: [Sign], at: Int) -> Bool {
  last = rest_of_word(signs, at).last() else return false
  if not is_in_word(signs, at - 2) { return false }
  visible = typed[signs[at - 1].from..last.to].filter(char => char != invisible)
  end = Text.from_chars(visible).lower_ascii().replace("’", "'")
  ["'s", "'t", "'d", "'m", "'ll", "'re", "'ve"].has(end)
}

type Role = next_letter | repeat | gap

// Every way to read the signs from `from` on as the word, as a role for each.
fn readings(signs: [Sign], from: Int, word: [Char], roles: List<Role>) -> List<List<Role>> {
  done = roles.count(role => role is :next_letter)
  at = from + roles.size
  var found: List<List<Role>> = if done == word.size { [roles] } else { [] }
  sign = signs.get(at) else return found

  var choices = List<Role>()
  if done < word.size and reads_as(sign.look, word[done]) { choices.push(:next_letter) }
  if done > 0 and done < word.size and not is_in_word(signs, at) { choices.push(:gap) }
  if done > 0 and is_in_word(signs, at) and reads_as(sign.look, word[done - 1]) {
    if done > 1 or is_in_word(signs, at - 1) { choices.push(:repeat) }
  }

  for role in choices { found.append(readings(signs, from, word, roles + [role])) }
  found
}

fn counts(typed: [Char], signs: [Sign], from: Int, word: [Char], roles: [Role]) -> Bool {
  var has_non_digit = false
  for offset, role in roles {
    if role is not :gap and not signs[from + offset].look.is_digit() { has_non_digit = true }
  }

  rest = rest_of_word(signs, from + roles.size)
  ends_word = ["", "s", "es", "ed", "er", "ers", "ing", "in", "y"].any(end => spells(rest, end))
  starts_word = not is_in_word(signs, from - 1) and not is_contraction_end(typed, signs, from)
  (has_non_digit or word.all(letter => letter.is_digit()))
    and ((starts_word and ends_word) or not roles.has(:gap))
}

fn spells(signs: [Sign], letters: Str) -> Bool {
  signs.size == letters.size and every i, sign in signs { reads_as(sign.look, Char(letters[i])) }
}

data Place { from: Int, to: Int }

fn Place.covers(self, at: Int) -> Bool { @from <= at < @to }

fn innocent_places(words: Words, typed: [Char], signs: [Sign]) -> List<Place> {
  var places = List<Place>()
  for first in 0..signs.size {
    if not is_in_word(signs, first) or is_in_word(signs, first - 1) { continue }
    for last in first..signs.size {
      if not is_in_word(signs, last) or is_in_word(signs, last + 1) { continue }
      place = Place { from: signs[first].from, to: signs[last].to }
      var to = place.to
      while typed[to - 1] == invisible { to -= 1 }
      if words.innocent.has(entry_key(Text.from_chars(typed[place.from..to]))) {
        places.push(place)
      }
    }
  }

  places
}

fn expected(words: Words, text: Str, shown: Str) -> Text {
  typed = text.char_list()
  signs = signs_of(typed)
  innocents = innocent_places(words, typed, signs)
  var blocked_at = Set<Int>(), overruled_at = Set<Int>()
  for (category, entry) in words.blocked {
    word = letters_of(entry)
    for start in 0..signs.size {
      for roles in readings(signs, start, word, []) {
        if not counts(typed, signs, start, word, roles) { continue }
        used = signs[start..start + roles.size]
        (first, last) = (used[0], used[used.size - 1])
        from = max(first.from, (typed[..last.to].find_last_where(char => char == '\n') else -1) + 1)
        piece = List.filled_by(last.to - from, i => from + i)
        if category != shown { blocked_at.extend(piece) }

        is_excused = innocents.any(place => place.covers(first.from) and place.covers(last.to - 1))
        letters = used.filter(sign => is_alphanumeric(sign.look)) + [first, last]
        would_show =
          letters.all(sign => sign.from < from or innocents.any(place => place.covers(sign.from)))
        if would_show and not is_excused { overruled_at.extend(piece) }
      }
    }
  }

  var output = copy typed
  for at in blocked_at {
    is_innocent = innocents.any(place => place.covers(at)) and not overruled_at.has(at)
    if typed[at] != ' ' and not is_innocent { output[at] = '*' }
  }

  Text.from_chars(output)
}

// ## Drawn words and lines

// These overlap in every way: one inside another, end to end, and differing only by an accent.
const vocabulary: List<Text> = [
  "a", "s", "as", "ab", "sa", "ss", "ass", "äs", "aß", "a b", "a's", "sab", "ssa", "bass", "bäss",
  "bassa", "ab as", "st", "aﬆ", "45", "li", "ill", "lib", "ta",
]

const clutter: List<Text> = [
  " ",
  " ",
  " ",
  "\n",
  "\n",
  ".",
  "…",
  "🎉",
  "\u{a0}",
  "\u{200b}",
  "\u{308}",
  "'",
  "’S",
  "'t",
  "'ll",
  "℁",
  "ﬆ",
  "ß",
  "$",
  "|",
  "a",
  "s",
  "x",
  "es",
  "ed",
  "er",
  "er5",
  "1ng",
  "in",
  "y",
]

table disguises(letter: Char) -> Text {
  'a'  => "A4@äÄ\u{430}"
  'b'  => "B𝐛"
  'i'  => "I1|l"
  'l'  => "I1|"
  's'  => "S5$ß"
  'ä'  => "aÄ"
  '\'' => "’"
  else => "{letter}"
}

fn pick<T: Copy>(edit rng: random.Rng, choices: [T]) -> T { choices[rng.below(choices.size)] }

fn draw_disguise(edit rng: random.Rng, word: Str) -> Text {
  var text = ""
  for letter in word.chars {
    form = if rng.chance(0.3) { pick(edit rng, disguises(letter).char_list()) } else { letter }
    text.add("{form}".repeat(if rng.chance(0.15) { 2 } else { 1 }))
    if rng.chance(0.3) { text.add(pick(edit rng, clutter)) }
  }

  text
}

fn draw_text(edit rng: random.Rng, words: [Text]) -> Text {
  var text = ""
  for _ in 0..rng.between(1, 5) {
    word = pick(edit rng, words)
    text.add(match rng.below(4) {
      0 => word
      1 => word.replace("ä", "a\u{308}")
      else => draw_disguise(edit rng, word)
    })

    for _ in 0..rng.below(3) {
      text.add(if rng.chance(0.5) { " " } else { pick(edit rng, clutter) })
    }
  }

  text
}

// ## The tests

test "a reader sees what the model says" (seed: u64) {
  var rng = random.new(seed)
  for choices in [pieces, pieces_with_apostrophes] {
    for _ in 0..10 {
      var text = ""
      for _ in 0..1 + rng.below(14) { text.add(choices[rng.below(choices.size)]) }
      expect_agreement(fixed_words, text)
    }
  }
}

test "the model agrees on drawn lists, with accents, ligatures and invisible characters" (
  seed: u64,
) {
  var rng = random.new(seed)
  for _ in 0..30 {
    var words = Words {}
    chosen = Set.of(rng.sample(vocabulary, 8).map(word => entry_key(word))).keys()
    for word in chosen {
      if rng.chance(0.5) {
        words.innocent.push(word)
      } else {
        words.blocked.push((pick(edit rng, ["rude", "mean"]), word))
      }
    }

    expect_agreement(words, draw_text(edit rng, chosen))
  }
}

fn expect_agreement(words: Words, text: Str) {
  for shown in ["neither", "rude", "mean"] {
    expect (words, text, seen(words, text, shown)) == (words, text, expected(words, text, shown))
  }
}

expect seen(fixed_words, "s$a b", "mean") == "**a b"

// This one doesn't go by the rules. It disguises a word as a player might, and looks at the harm.
test "however a word is disguised, its last line is masked and the rest is untouched" (seed: u64) {
  var rng = random.new(seed), disguised = ""
  for position, forms in ["bB8вʙｂ", "aA4@ä𝐚", "sS5$ѕ", "sS5$ѕ", "aA@ä𝐚"] {
    if position > 0 {
      disguised.add(["", "", " ", "  ", ".", "\u{200b}", "\n", "\n\n"][rng.below(8)])
    }

    form = forms.char_list()[rng.below(forms.char_count())]
    disguised.add("{form}".repeat(1 + rng.below(3)))
  }

  sent = seen(fixed_words, "oh, {disguised} 🎉 ok", "rude")
  word = sent.strip_prefix("oh, ")?.strip_suffix(" 🎉 ok") else panic("changed the rest: {sent}")
  last_line = word.split('\n').last() else panic("split gives at least one part")
  expect word.char_count() == disguised.char_count()
  expect last_line.has('*')

  // A piece that happens to be an innocent word, as in "bass a", has to stay.
  expect last_line.replace("*", " ").words().all(left => innocent.has(left.lower_ascii()))
}
