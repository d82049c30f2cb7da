// Checks what a reader sees against a slow model of README.md's rules, which tries every word at
// every place. It shares no code with the scanner, and knows only a few characters.
import random
import ./lists { Lists }
import ./masking { Settings }
import ./senders { Sender }

const blocked: List<(Text, Text)> = [
  ("rude", "ass"),
  ("rude", "sab"),
  ("mean", "ab"),
  ("mean", "bassa"),
  ("mean", "45"),
]

const innocent: List<Text> = ["bass", "sa", "a b"]
const pieces: List<Text> = ["a", "a", "s", "s", "ss", "b", "y", "4", "5", "$", " ", " ", ".", "\n"]

const pieces_with_apostrophes: List<Text> = [
  "a", "s", "ab", "ab", "5", "$", " ", "\n", "'", "'s", "'s ", "a's",
]

// What a reader is sent, with a line break between messages.
fn seen(text: Str, shown: Str) -> Text {
  var lists = Lists(), sender = Sender("kit"), settings = Settings()
  for (category, word) in blocked { expect lists.apply(:block(category, word)) is none }
  for word in innocent { expect lists.apply(:allow(word)) is none }
  settings.set_blocked(shown, false)

  var messages = List<Text>()
  for line in text.split('\n') {
    sent = sender.say(lists, line, Clock.monotonic()).line_for(settings)
    messages.push(sent.trim_prefix("MSG kit ").trim_suffix("\n"))
  }

  messages.join("\n")
}

// ## The model

fn reads_as(typed: u8, letter: u8) -> Bool {
  typed == letter or (typed, letter) is ('4', 'a') | ('5', 's') | ('$', 's')
}

fn is_in_word(text: Str, at: Int) -> Bool {
  text.get(at) is some(byte) and (byte.is_letter() or byte.is_digit())
}

// Of the letters that can end a contraction, the model knows only "s".
fn is_contraction_end(text: Str, at: Int) -> Bool {
  is_in_word(text, at - 2) and text[at - 1..].starts_with("'s") and not is_in_word(text, at + 1)
}

type Role = next_letter | repeat | gap

// Every way to read the characters from `from` on as the word, as a role for each.
fn readings(text: Str, from: Int, word: Str, roles: List<Role>) -> List<List<Role>> {
  done = roles.count(role => role is :next_letter)
  at = from + roles.size
  var found: List<List<Role>> = if done == word.size { [roles] } else { [] }
  typed = text.get(at) else return found

  var choices = List<Role>()
  if done < word.size and reads_as(typed, word[done]) { choices.push(:next_letter) }
  if done > 0 and done < word.size and not is_in_word(text, at) { choices.push(:gap) }
  if done > 0 and is_in_word(text, at) and reads_as(typed, word[done - 1]) {
    if done > 1 or is_in_word(text, at - 1) { choices.push(:repeat) }
  }

  for role in choices { found.append(readings(text, from, word, roles + [role])) }
  found
}

fn counts(text: Str, from: Int, word: Str, roles: [Role]) -> Bool {
  to = from + roles.size
  var has_non_digit = false
  for offset, role in roles {
    if role is not :gap and not text[from + offset].is_digit() { has_non_digit = true }
  }

  has_ending = text.get(to) is some(next)
    and (reads_as(next, 's') or next == 'y')
    and not is_in_word(text, to + 1)
  starts_word = not is_in_word(text, from - 1) and not is_contraction_end(text, from)
  stands_alone = starts_word and (not is_in_word(text, to) or has_ending)
  (has_non_digit or word == "45") and (stands_alone or not roles.has(:gap))
}

data Place { from: Int, to: Int }

fn Place.covers(self, at: Int) -> Bool { @from <= at < @to }

fn innocent_places(text: Str) -> List<Place> {
  var places = List<Place>()
  for from in 0..text.size {
    for word in innocent {
      to = from + word.size
      is_whole = not is_in_word(text, from - 1) and not is_in_word(text, to)
      if text[from..].starts_with(word) and is_whole { places.push(Place { from, to }) }
    }
  }

  places
}

fn expected(text: Str, shown: Str) -> Text {
  innocents = innocent_places(text)
  var blocked_at = Set<Int>(), overruled_at = Set<Int>()
  for from in 0..text.size {
    for (category, word) in blocked {
      for roles in readings(text, from, word, []) {
        if not counts(text, from, word, roles) { continue }
        to = from + roles.size
        last_line = (text[..to].find_last('\n') else -1) + 1
        piece = List.filled_by(to - max(from, last_line), back => to - 1 - back)
        if category != shown { blocked_at.extend(piece) }

        is_excused = innocents.any(place => place.covers(from) and place.covers(to - 1))
        letters = piece.filter(at => is_in_word(text, at) or at == from or at == to - 1)
        would_show = letters.all(at => innocents.any(place => place.covers(at)))
        if would_show and not is_excused { overruled_at.extend(piece) }
      }
    }
  }

  var output = copy text.bytes
  for at in blocked_at {
    is_innocent = innocents.any(place => place.covers(at)) and not overruled_at.has(at)
    if text[at] != ' ' and not is_innocent { output[at] = '*' }
  }

  output.utf8_lossy()
}

// ## The tests

test "a reader sees what the model says" (seed: u64) {
  var rng = random.new(seed)
  for choices in [pieces, pieces_with_apostrophes] {
    for _ in 0..10 {
      var text = ""
      for _ in 0..1 + rng.below(14) { text.add(choices[rng.below(choices.size)]) }
      for shown in ["neither", "rude", "mean"] {
        expect (text, seen(text, shown)) == (text, expected(text, shown))
      }
    }
  }
}

expect seen("s$a b", "mean") == "**a b"

// This one doesn't go by the rules. It disguises a word as a player might, and looks at the harm.
test "however a word is disguised, its last line is masked and the rest is untouched" (seed: u64) {
  var rng = random.new(seed), disguised = ""
  for position, forms in ["bB8вʙｂ", "aA4@ä𝐚", "sS5$ѕ", "sS5$ѕ", "aA@ä𝐚"] {
    if position > 0 {
      disguised.add(["", "", " ", "  ", ".", "\u{200b}", "\n", "\n\n"][rng.below(8)])
    }

    form = forms.char_list()[rng.below(forms.char_count())]
    disguised.add("{form}".repeat(1 + rng.below(3)))
  }

  sent = seen("oh, {disguised} 🎉 ok", "rude")
  word = sent.strip_prefix("oh, ")?.strip_suffix(" 🎉 ok") else panic("changed the rest: {sent}")
  last_line = word.split('\n').last() else panic("split gives at least one part")
  expect word.char_count() == disguised.char_count()
  expect last_line.has('*')

  // A piece that happens to be an innocent word, as in "bass a", has to stay.
  expect last_line.replace("*", " ").words().all(left => innocent.has(left.lower_ascii()))
}
