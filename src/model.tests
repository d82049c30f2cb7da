// Checks what a reader sees against a slow model of README.md's rules, which tries every word at
// every place. It shares no code with the scanner, and has its own table of characters.
import random
import ./lists { Lists }
import ./masking { Settings }
import ./protocol { ListEdit, Name }
import ./senders { Explainer, Sender }
import ./trying
import ./tests/reading { seen }

const blocked: List<(Text, Text)> = [
  ("rude", "ass"),
  ("rude", "sab"),
  ("mean", "ab"),
  ("mean", "bassa"),
  ("mean", "45"),
]

const innocent: List<Text> = ["bass", "sa", "a b"]
const fixed_words = Words { blocked, innocent }
const pieces: List<Text> = ["a", "a", "s", "s", "ss", "b", "y", "4", "5", "$", " ", " ", ".", "\n"]

const pieces_with_apostrophes: List<Text> = [
  "a", "s", "ab", "ab", "5", "$", " ", "\n", "'", "'s", "'s ", "a's",
]

const pieces_with_flags: List<Text> = [
  "a",
  "s",
  "b",
  "🇦",
  "🇸",
  "🇸",
  "🇧",
  "🇽",
  "🇦🇸",
  " ",
  "\u{200b}",
  "\u{308}",
  "\n",
]

fn Words.block_edit(self, category: Str, word: Str) -> ListEdit {
  if @standalone.has((category, word)) {
    :block_word(category, word)
  } else {
    :block(category, word)
  }
}

fn lists_for(words: Words) -> Lists {
  var lists = Lists()
  for (category, word) in words.blocked {
    expect lists.apply(words.block_edit(category, word)) is none
  }

  for word in words.innocent { expect lists.apply(:allow(word)) is none }
  lists
}

// ## The model's characters

const invisible = '\u{200b}'

// The plain characters that a person sees in one that was typed.
table looks(char: Char) -> Text {
  '\u{200b}' or '\u{308}'        => ""
  'A' or 'ä' or 'Ä' or '\u{430}' => "a"
  'B' or '𝐛'                     => "b"
  'L'                            => "l"
  'S'                            => "s"
  '🇦'                            => "a"
  '🇧'                            => "b"
  '🇸'                            => "s"
  '🇽'                            => "x"
  'ß'                            => "ss"
  'ﬆ'                            => "st"
  '℁'                            => "@/$"  // A sign's letters are symbols.
  '⒜'                            => "(a)"
  '…'                            => "..."
  else                           => "{char}"
}

fn reads_as(look: Char, letter: Char) -> Bool {
  look == letter
    or (look, letter) is ('4' | '@', 'a')
      | ('5' | '$', 's')
      | ('1' | 'I' | '|', 'i' | 'l')
      | ('l', 'i')
}

// Texts that have the same key are the same entry in a list.
fn entry_key(text: Str) -> Text {
  var key = text.lower_ascii()
  for (form, plain) in [("Ä", "ä"), ("a\u{308}", "ä"), ("ß", "ss"), ("ﬆ", "st"), ("’", "'")] {
    key = key.replace(form, plain)
  }

  key
}

// Something visible, which was typed as the characters `from..to`.
data Sign { look: Char, from: Int, to: Int }

// Flag letters pair up from the left, and a pair is like any other emoji.
fn without_flags(typed: [Char]) -> List<Char> {
  var chars = copy typed
  for at in 1..chars.size {
    if chars[at - 1..at + 1].all(char => char is '🇦'..='🇿') { chars[at - 1..at + 1].fill('🎉') }
  }

  chars
}

fn signs_of(typed: [Char]) -> List<Sign> {
  var signs = List<Sign>()
  for from, char in without_flags(typed) {
    var to = from + 1
    while char != '\n' and to < typed.size and looks(typed[to]) == "" { to += 1 }

    parts = looks(char).char_list()
    for i, look in parts {
      signs.push(Sign { look, from, to: if i == parts.size - 1 { to } else { from + 1 } })
    }
  }

  signs
}

fn is_alphanumeric(look: Char) -> Bool { look is 'a'..='z' | 'I' | '0'..='9' }

fn is_in_word(signs: [Sign], at: Int) -> Bool {
  signs.get(at) is some(sign) and is_alphanumeric(sign.look)
}

fn letters_of(word: Str) -> List<Char> {
  signs_of(word.char_list()).map(sign => sign.look).filter(look => is_alphanumeric(look))
}

// The signs from `from` to the end of the word there.
fn rest_of_word(signs: [Sign], from: Int) -> [Sign] {
  var to = from
  while is_in_word(signs, to) { to += 1 }
  signs[from..to]
}

// ## The model's rules

data Words {
  blocked: List<(Text, Text)> = [],
  // Those of the blocked that count only as words of their own.
  standalone: List<(Text, Text)> = [],
  innocent: List<Text> = [],
}

fn is_contraction_end(typed: [Char], signs: [Sign], at: Int) -> Bool {
  last = rest_of_word(signs, at).last() else return false
  if not is_in_word(signs, at - 2) { return false }
  visible = typed[signs[at - 1].from..last.to].filter(char => char != invisible)
  end = Text.from_chars(visible).lower_ascii().replace("’", "'")
  ["'s", "'t", "'d", "'m", "'ll", "'re", "'ve"].has(end)
}

type Role = next_letter | repeat | gap

// Every way to read the signs from `from` on as the word, as a role for each.
fn readings(signs: [Sign], from: Int, word: [Char], roles: List<Role>) -> List<List<Role>> {
  done = roles.count(role => role is :next_letter)
  at = from + roles.size
  var found: List<List<Role>> = if done == word.size { [roles] } else { [] }
  sign = signs.get(at) else return found

  var choices = List<Role>()
  if done < word.size and reads_as(sign.look, word[done]) { choices.push(:next_letter) }
  if done > 0 and done < word.size and not is_in_word(signs, at) { choices.push(:gap) }
  is_run_of_symbols = not is_in_word(signs, at - 1) and roles.last() != :gap
  if done > 0
      and (is_in_word(signs, at) or is_run_of_symbols)
      and reads_as(sign.look, word[done - 1]) {
    if done > 1 or is_in_word(signs, at - 1) { choices.push(:repeat) }
  }

  for role in choices { found.append(readings(signs, from, word, roles + [role])) }
  found
}

fn counts(
  typed: [Char],
  signs: [Sign],
  from: Int,
  word: [Char],
  roles: [Role],
  is_standalone: Bool,
) -> Bool {
  var has_non_digit = false
  for offset, role in roles {
    if role is not :gap and not signs[from + offset].look.is_digit() { has_non_digit = true }
  }

  endings = ["", "s", "es", "ed", "er", "ers", "ing", "in", "y"]
  ends_word = endings.any(ending => is_ending_at(signs, from + roles.size, ending))
  starts_word = not is_in_word(signs, from - 1) and not is_contraction_end(typed, signs, from)
  is_number = word.all(letter => letter.is_digit())
  (if is_number { is_number_by_itself(signs, from, roles) } else { has_non_digit })
    and ((starts_word and ends_word) or not (is_standalone or roles.has(:gap)))
}

// A digit, or a point or a comma directly between two.
fn is_in_number(signs: [Sign], at: Int) -> Bool {
  sign = signs.get(at) else return false
  sign.look.is_digit()
    or (sign.look is '.' | ',' and [at - 1, at + 1].all(i => signs.get(i)?.look.is_digit() == true))
}

// Its digits aren't stretched, and no part of a number is beside it or in its gaps.
fn is_number_by_itself(signs: [Sign], from: Int, roles: [Role]) -> Bool {
  not is_in_number(signs, from - 1)
    and not is_in_number(signs, from + roles.size)
    and every i, role in roles {
      role is :next_letter or (role is :gap and not is_in_number(signs, from + i))
    }
}

// An ending is read like a word with no gaps, and nothing may be joined on after it.
fn is_ending_at(signs: [Sign], from: Int, ending: Str) -> Bool {
  readings(signs, from, ending.char_list(), [])
    .any(roles => not roles.has(:gap) and not is_in_word(signs, from + roles.size))
}

data Place { from: Int, to: Int }

fn Place.covers(self, at: Int) -> Bool { @from <= at < @to }

fn innocent_places(words: Words, typed: [Char], signs: [Sign]) -> List<Place> {
  var places = List<Place>()
  for first in 0..signs.size {
    if not is_in_word(signs, first) or is_in_word(signs, first - 1) { continue }
    for last in first..signs.size {
      if not is_in_word(signs, last) or is_in_word(signs, last + 1) { continue }
      place = Place { from: signs[first].from, to: signs[last].to }
      var to = place.to
      while typed[to - 1] == invisible { to -= 1 }
      if words.innocent.has(entry_key(Text.from_chars(typed[place.from..to]))) {
        places.push(place)
      }
    }
  }

  places
}

// A name or a message, and the lists as they were when it was sent.
data Line { text: Text, words: Words }

// The part of a blocked word that's in the line that finishes it.
data Piece { category: Text, place: Place, began_earlier: Bool, overrules: Bool }

// A fragment is remembered only if it began some word that was blocked when it was sent.
fn is_remembered(lines: [Line], used: [Sign], word: [Char], roles: [Role]) -> Bool {
  every i, role in roles {
    so_far = word[..roles[..i + 1].count(earlier => earlier is :next_letter)]
    line = lines[lines.size - 1 - used[i..].count(sign => sign.look == '\n')]
    role is not :next_letter
      or line.words.blocked.any(
        ((_, entry)) => letters_of(entry).first_items(so_far.size) == so_far
      )
  }
}

// Whether each letter of a word is still there at least once, if only some of its signs are left.
fn has_every_letter(roles: [Role], is_left: [Bool]) -> Bool {
  var letters = List<Bool>()
  for i, role in roles {
    if role is :next_letter { letters.push(false) }
    if role is not :gap and is_left[i] { letters[letters.size - 1] = true }
  }

  not letters.has(false)
}

// Where a sign is, counted back from the end of the last line. A name comes before each line of a
// run in turn, so a spot in it also says how many lines follow.
data Spot { signs_left: Int, lines_after_name: Int? }

// One way to read some signs as a word that was blocked when the last of them was sent.
data Sighting {
  word: List<Char>,
  began_in_name: Bool,
  stands_alone: Bool,
  end: Spot,
  last_gaps: List<Spot>,  // The gaps after which it has nothing to read but its last letter.
  piece: Piece?,          // This is none if it ends in an earlier line.
}

// If these lines follow a name, it's the first.
fn sightings_in(lines: [Line], name_size: Int = 0) -> List<Sighting> {
  Line { text, words } = lines[lines.size - 1]
  typed = lines.map(line => line.text).join("\n").char_list()
  line_start = typed.size - text.char_count()
  signs = signs_of(typed)
  spots = List.filled_by(signs.size + 1, at => Spot {
    signs_left: signs.size - at,
    lines_after_name: if name_size > 0 and at <= name_size { lines.size - 1 } else { none },
  })

  innocents = innocent_places(words, typed, signs)
  var found = List<Sighting>()
  for (category, entry) in Set.of(lines.flat_map(line => line.words.blocked)) {
    (word, is_standalone) = (letters_of(entry), words.standalone.has((category, entry)))
    for start in 0..signs.size {
      for roles in readings(signs, start, word, []) {
        end = start + roles.size
        used = signs[start..end]
        sent = lines[..lines.size - signs[end..].count(sign => sign.look == '\n')]
        if not sent[sent.size - 1].words.blocked.has((category, entry)) { continue }
        if not is_remembered(sent, used, word, roles) { continue }

        in_name = roles[..used.count(sign => sign.from < name_size)]
        if in_name.count(role => role is :next_letter) == 1 { continue }

        (first, last) = (used[0], used[used.size - 1])
        is_excused = innocents.any(place => place.covers(first.from) and place.covers(last.to - 1))
        is_left = used.map(
          sign => sign.from < line_start or innocents.any(place => place.covers(sign.from))
        )
        piece = Piece {
          category,
          place: Place { from: max(first.from - line_start, 0), to: last.to - line_start },
          began_earlier: first.from < line_start,
          overrules: has_every_letter(roles, is_left) and not is_excused,
        }

        is_piece =
          last.from >= line_start and counts(typed, signs, start, word, roles, is_standalone)
        found.push(Sighting {
          word,
          began_in_name: not in_name.is_empty(),
          stands_alone: counts(typed, signs, start, word, roles, true),
          end: spots[end],
          last_gaps: last_gaps(word, roles).map(offset => spots[start + offset]),
          piece: if is_piece { piece } else { none },
        })
      }
    }
  }

  found
}

fn last_gaps(word: [Char], roles: [Role]) -> List<Int> {
  List.filled_by(roles.size, offset => offset).filter(offset => {
    done = roles[..offset].count(role => role is :next_letter)
    rest = word[done..]
    is_one_letter = Set.of(rest).size == 1 or rest.all(letter => reads_as('1', letter))
    roles[offset] is :gap and is_one_letter
  })
}

// Once a word is complete, what's past the next gap isn't more of its last letter. A word that a
// name began is kept apart, since it mustn't uncover one that the lines spell out by themselves.
fn pieces_of(sightings: [Sighting]) -> List<Piece> {
  var complete = Set<(List<Char>, Bool, Spot)>(), found = List<Piece>()
  for it in sightings.sorted_by(sighting => -sighting.end.signs_left) {
    if it.last_gaps.any(gap => complete.has((it.word, it.began_in_name, gap))) { continue }
    if it.stands_alone { complete.add((it.word, it.began_in_name, it.end)) }
    if it.piece is some(piece) { found.push(piece) }
  }

  found
}

// The blocked words that the last of these lines finishes.
fn pieces_in_last(lines: [Line]) -> List<Piece> { pieces_of(sightings_in(lines)) }

// Each message in a run continues both the one before it and its sender's name.
fn pieces_in_message(name: Str, run: [Line]) -> List<Piece> {
  var found = List<Sighting>()
  for first, line in run {
    found.append(sightings_in([Line { text: name, words: line.words }] + run[first..], name.size))
  }

  pieces_of(found)
}

// The characters of a piece that are masked for a reader who blocks it.
fn masked_at(line: Line, found: [Piece], category: Str, piece: Place) -> List<Int> {
  typed = line.text.char_list()
  innocents = innocent_places(line.words, typed, signs_of(typed))
  List.filled_by(piece.to - piece.from, i => piece.from + i).filter(at => {
    is_overruled =
      found.any(other => other.category == category and other.overrules and other.place.covers(at))
    typed[at] != ' ' and (is_overruled or not innocents.any(place => place.covers(at)))
  })
}

fn copy_of(line: Line, found: [Piece], shown: Str) -> Text {
  var output = line.text.char_list()
  for piece in found.filter(it => it.category != shown) {
    for at in masked_at(line, found, piece.category, piece.place) { output[at] = '*' }
  }

  Text.from_chars(output)
}

// What the sender is told of a category that someone blocks. Pieces that overlap are one range.
fn explanation_of(line: Line, found: [Piece], category: Str) -> Text? {
  own = found.filter(piece => piece.category == category)
  var ranges = List<Place>()
  for piece in own.sorted_by(it => it.place.from) {
    if edit ranges.last() is some(range) and piece.place.from < range.to {
      range.to = max(range.to, piece.place.to)
    } else {
      ranges.push(piece.place)
    }
  }

  ranges.retain(range => not masked_at(line, found, category, range).is_empty())
  began_earlier = (try ranges.first()).from == 0 and own.any(piece => piece.began_earlier)
  places = ranges.map(range => "{range.from + 1}-{range.to}").join(",")
  more = if began_earlier {
    " It finishes a word that your last line or your name began."
  } else {
    ""
  }

  "WITHHELD {category} {places} Masked for players who hide this category.{more}\n"
}

// What TRY says, after its count. Each entry is tried by itself.
fn report_of(words: Words, text: Str) -> List<Text> {
  var lines: List<Text> = ["COPY {expected(words, text, "neither")}"]
  for (category, word) in words.blocked.sorted() {
    alone = Line { text, words: Words { ..words, blocked: [(category, word)] } }
    told = explanation_of(alone, pieces_in_last([alone]), category) else continue
    command = if words.standalone.has((category, word)) { "BLOCKWORD" } else { "BLOCK" }
    lines.push("BY {told.words().list()[2]} {command} {category} {word}")
  }

  lines
}

fn expected(words: Words, text: Str, shown: Str) -> Text {
  lines = text.split('\n').map(message => Line { text: message, words })
  List
    .filled_by(lines.size, i => copy_of(lines[i], pieces_in_last(lines[..i + 1]), shown))
    .join("\n")
}

// ## Drawn words and lines

// These overlap in every way: one inside another, end to end, and differing only by an accent.
const vocabulary: List<Text> = [
  "a", "s", "as", "ab", "sa", "ss", "ass", "äs", "aß", "a b", "a's", "sab", "ssa", "bass", "bäss",
  "bassa", "ab as", "st", "aﬆ", "45", "li", "ill", "lib", "ta",
]

const clutter: List<Text> = [
  " ",
  " ",
  " ",
  "\n",
  "\n",
  ".",
  "…",
  "🎉",
  "🇦🇸",
  "🇸",
  "\u{a0}",
  "\u{200b}",
  "\u{308}",
  "'",
  "’S",
  "'t",
  "'ll",
  "℁",
  "⒜",
  "ﬆ",
  "ß",
  "$",
  "|",
  "a",
  "s",
  "x",
  "es",
  "ed",
  "er",
  "er5",
  "1ng",
  "in",
  "y",
  "eeS5",
  "i1ngg",
  "yy",
]

table disguises(letter: Char) -> Text {
  'a'  => "A4@äÄ\u{430}"
  'b'  => "B𝐛"
  'i'  => "I1|l"
  'l'  => "I1|"
  's'  => "S5$ß"
  'ä'  => "aÄ"
  '\'' => "’"
  else => "{letter}"
}

fn pick<T: Copy>(edit rng: random.Rng, choices: [T]) -> T { choices[rng.below(choices.size)] }

fn draw_disguise(edit rng: random.Rng, word: Str) -> Text {
  var text = ""
  for letter in word.chars {
    form = if rng.chance(0.3) { pick(edit rng, disguises(letter).char_list()) } else { letter }
    text.add("{form}".repeat(if rng.chance(0.15) { 2 } else { 1 }))
    if rng.chance(0.3) { text.add(pick(edit rng, clutter)) }
  }

  text
}

fn draw_text(edit rng: random.Rng, words: [Text]) -> Text {
  var text = ""
  for _ in 0..rng.between(1, 5) {
    word = pick(edit rng, words)
    text.add(match rng.below(4) {
      0 => word
      1 => word.replace("ä", "a\u{308}")
      else => draw_disguise(edit rng, word)
    })

    for _ in 0..rng.below(3) {
      text.add(if rng.chance(0.5) { " " } else { pick(edit rng, clutter) })
    }
  }

  text
}

// Breaks drawn text anywhere, even between a letter and its accent.
fn draw_lines(edit rng: random.Rng, words: [Text]) -> List<Text> {
  var text = ""
  for char in draw_text(edit rng, words).chars {
    text.push_char(char)
    if rng.chance(0.2) { text.push('\n') }
  }

  text.split('\n').map(line => copy line)
}

fn with_drawn_kinds(edit rng: random.Rng, words: Words) -> Words {
  Words { ..words, standalone: rng.sample(words.blocked, rng.between(0, words.blocked.size)) }
}

// ## The tests

test "a reader sees what the model says" (seed: u64) {
  var rng = random.new(seed)
  for choices in [pieces, pieces_with_apostrophes, pieces_with_flags] {
    for _ in 0..10 {
      var text = ""
      for _ in 0..1 + rng.below(14) { text.add(choices[rng.below(choices.size)]) }
      expect_agreement(fixed_words, text)
      expect_agreement(with_drawn_kinds(edit rng, fixed_words), text)
    }
  }
}

test "the model agrees on drawn lists, with accents, ligatures and invisible characters" (
  seed: u64,
) {
  var rng = random.new(seed)
  for _ in 0..30 {
    var words = Words {}
    chosen = Set.of(rng.sample(vocabulary, 8).map(word => entry_key(word))).keys()
    for word in chosen {
      if rng.chance(0.5) {
        words.innocent.push(word)
      } else {
        words.blocked.push((pick(edit rng, ["rude", "mean"]), word))
      }
    }

    text = draw_text(edit rng, chosen)
    expect_agreement(words, text)
    expect_agreement(with_drawn_kinds(edit rng, words), text)
  }
}

// A word with a doubled first letter can start in several places, which drawn lines seldom try.
test "the model agrees on every short run of innocent words and lookalikes" {
  words = Words { blocked: [("rude", "ssa")], innocent: ["s", "ss", "a", each("sa", "s s a")] }
  parts = ["s ", "ss ", "5 ", "$", "\n"]
  text = [parts[each(0..5)], parts[each(0..5)], parts[each(0..5)], parts[each(0..5)], "a"].join("")
  expect (text, seen(lists_for(words), text)) == (text, expected(words, text, "neither"))
}

test "the model agrees on whatever is joined on to a split word" (seed: u64) {
  var rng = random.new(seed)
  words = Words { blocked: [("rude", "ab"), ("mean", "as"), ("mean", "ali")] }
  parts = ["e", "e", "s", "5", "$", "$", "r", "d", "i", "1", "|", "n", "g", "y", "x", " "]
  for _ in 0..30 {
    var text: Text = pick(edit rng, ["a b", "a s", "a\nli"])
    for _ in 0..rng.below(5) { text.add(pick(edit rng, parts).repeat(rng.between(1, 3))) }
    expect_agreement(words, text)
  }
}

test "the model agrees on whatever is joined on to a standalone entry" (seed: u64) {
  var rng = random.new(seed)
  entries: List<(Text, Text)> = [("rude", "ab"), ("mean", "as"), ("mean", "sa"), ("rude", "s")]
  words = Words { blocked: entries, standalone: entries }
  for _ in 0..30 {
    var text = ""
    for _ in 0..rng.below(3) {
      text.add(pick(edit rng, ["x", "a", "4", "$", "'", "x'", " "]))
    }

    text.add(draw_disguise(edit rng, pick(edit rng, entries).1))
    for _ in 0..rng.below(3) { text.add(pick(edit rng, clutter)) }
    expect_agreement(words, text)
  }
}

test "the model agrees on listed numbers, and on entries that begin like them" (seed: u64) {
  var rng = random.new(seed)
  parts = ["4", "4", "5", "5", "45", "1", ".", ",", " ", "/", "…", "\u{200b}", "a", "s", "\n"]
  for _ in 0..30 {
    entries = rng.sample(["4", "45", "44", "4 5", "455", "45a", "44s", "a45"], 3)
    words = Words { blocked: entries.map(entry => (pick(edit rng, ["rude", "mean"]), entry)) }
    var text = ""
    for _ in 0..rng.between(1, 9) { text.add(pick(edit rng, parts)) }
    expect_agreement(with_drawn_kinds(edit rng, words), text)
  }
}

fn expect_agreement(words: Words, text: Str) {
  for shown in ["neither", "rude", "mean"] {
    expect (words, text, seen(lists_for(words), text, shown))
      == (words, text, expected(words, text, shown))
  }
}

// Puts a word on a list, switches its kind or takes it off, in both the real lists and the model's.
fn draw_edit(edit rng: random.Rng, word: Str, edit lists: Lists, edit words: Words) {
  category: Text = pick(edit rng, ["rude", "mean"])
  if words.innocent.has(word) {
    words.innocent.retain(entry => entry != word)
    expect lists.apply(:disallow(word)) is none
  } else if words.blocked.has((category, word)) and rng.chance(0.3) {
    was_standalone = words.standalone.has((category, word))
    words.standalone.retain(entry => entry != (category, word))
    if not was_standalone { words.standalone.push((category, word)) }
    expect lists.apply(words.block_edit(category, word)) is none
  } else if words.blocked.has((category, word)) {
    words.blocked.retain(entry => entry != (category, word))
    words.standalone.retain(entry => entry != (category, word))
    expect lists.apply(:unblock(category, word)) is none
  } else if words.blocked.any(entry => entry.1 == word) or rng.chance(0.6) {
    words.blocked.push((category, word))
    if rng.chance(0.3) { words.standalone.push((category, word)) }
    expect lists.apply(words.block_edit(category, word)) is none
  } else {
    words.innocent.push(word)
    expect lists.apply(:allow(word)) is none
  }
}

const names: List<Name> = [
  "kit", "a", "4", "x_As", "xa", "b4ss", "bass", "s_a_", "L", "a_b", "x_S", "x_55", "aa",
]

test "the model agrees on whole chats, with names, pauses and edits between lines" (seed: u64) {
  var rng = random.new(seed)
  for _ in 0..10 {
    name = pick(edit rng, names)
    chosen = rng.sample(vocabulary, 6).map(word => entry_key(word))
    var lists = Lists(), sender = Sender(name), now = Clock.monotonic()
    var words = Words {}, run = List<Line>(), explainer = Explainer()
    for word in chosen { draw_edit(edit rng, word, edit lists, edit words) }

    for text in draw_lines(edit rng, chosen) {
      while rng.chance(0.3) {
        draw_edit(edit rng, pick(edit rng, chosen), edit lists, edit words)
      }

      pause = pick(edit rng, [0s, 1s, 40s, 60s, 60_001ms])
      now += pause
      if pause > 60s { run.clear() }

      (name_line, line) = (Line { text: name, words }, Line { text, words })
      run.push(line)
      (in_name, found) = (pieces_in_last([name_line]), pieces_in_message(name, run))
      post = sender.say(lists, text, now)
      for shown in ["neither", "rude", "mean"] {
        var settings = Settings()
        settings.set_blocked(shown, false)
        wanted: Text = "MSG {copy_of(name_line, in_name, shown)} {copy_of(line, found, shown)}\n"
        expect (run, post.line_for(settings)) == (run, wanted)

        told = explainer.explain(post, [settings]).filter(it => not it.contains("Your name"))
        hidden = ["mean", "rude"].filter(category => category != shown)
        expect (name, run, told.sorted())
          == (name, run, hidden.filter_map(category => explanation_of(line, found, category)))
      }
    }
  }
}

expect seen(lists_for(fixed_words), "s$a b", shown: "mean") == "**a b"

// This one doesn't go by the rules. It disguises a word as a player might, and looks at the harm.
test "however a word is disguised, its last line is masked and the rest is untouched" (seed: u64) {
  var rng = random.new(seed), disguised = ""
  for position, forms in ["bB8вʙｂ", "aA4@ä𝐚", "sS5$ѕ", "sS5$ѕ", "aA@ä𝐚"] {
    if position > 0 {
      disguised.add(["", "", " ", "  ", ".", "\u{200b}", "\n", "\n\n"][rng.below(8)])
    }

    form = forms.char_list()[rng.below(forms.char_count())]
    disguised.add("{form}".repeat(1 + rng.below(3)))
  }

  sent = seen(lists_for(fixed_words), "oh, {disguised} 🎉 ok", shown: "rude")
  word = sent.strip_prefix("oh, ")?.strip_suffix(" 🎉 ok") else panic("changed the rest: {sent}")
  last_line = word.split('\n').last() else panic("split gives at least one part")
  expect word.char_count() == disguised.char_count()
  expect last_line.has('*')

  // A piece that happens to be an innocent word, as in "bass a", has to stay.
  expect last_line.replace("*", " ").words().all(left => innocent.has(left.lower_ascii()))
}

// Nor does this one. It cuts a word into innocent pieces, and stretches letters into the gaps.
test "innocent pieces never leave every letter of a blocked word to be read" (seed: u64) {
  var rng = random.new(seed)
  for _ in 0..20 {
    parts: List<Text> = pick(edit rng, [["ba", "sil"], ["b", "as", "il"], ["ba", "s", "il"]])
    var text = copy parts[0]
    for i in 1..parts.size {
      for letter in [parts[i - 1].last_bytes(1), parts[i].first_bytes(1)] {
        if letter == "b" or rng.chance(0.4) { continue }
        text.add(pick(edit rng, [" ", ".", "\n"]))
        text.add("{pick(edit rng, disguises(Char(letter[0])).char_list())}")
      }

      text.add(pick(edit rng, [" ", "-", "\n"]) + parts[i])
    }

    sent = seen(lists_for(Words { blocked: [("rude", "basil")], innocent: parts }), text)
    expect (text, sent.ends_with("il")) == (text, false)
  }
}

// This one blocks a phrase of innocent words, and compares showing it with never having listed it.
test "the words of a category that a reader shows make no difference to their copy" (seed: u64) {
  var rng = random.new(seed)
  for _ in 0..30 {
    parts = rng.sample(vocabulary, 2).map(word => entry_key(word))
    if parts.has("as") { continue }

    hidden: List<(Text, Text)> = [("rude", "as")]
    both = Words { blocked: hidden + [("mean", parts.join(" "))], innocent: parts }
    text = parts.join(pick(edit rng, [" ", "-", "\n"])) + " " + draw_text(edit rng, parts)
    expect (text, seen(lists_for(both), text, shown: "mean"))
      == (text, seen(lists_for(Words { ..both, blocked: hidden }), text, shown: "mean"))
    expect_agreement(both, text)
  }
}

// A word with no gaps is found anywhere, so holding a key down can't be a way to hide it.
test "a word inside another is masked, however often each of its lookalikes is typed" (seed: u64) {
  var rng = random.new(seed), disguised = ""
  for letter in "basil".chars {
    form = pick(edit rng, disguises(letter).char_list())
    disguised.add("{form}".repeat(1 + rng.below(3)))
  }

  expect (disguised, seen(lists_for(Words { blocked: [("rude", "basil")] }), "x{disguised}x"))
    == (disguised, "x{"*".repeat(disguised.char_count())}x")
}

// These two don't go by the rules either. They compare the two kinds of entry with each other.
test "making entries standalone never masks a character that wasn't masked before" (seed: u64) {
  var rng = random.new(seed)
  for _ in 0..30 {
    chosen = Set.of(rng.sample(vocabulary, 6).map(word => entry_key(word))).keys()
    words = Words { blocked: chosen[2..].map(word => ("rude", word)), innocent: chosen[..2] }
    narrowed = with_drawn_kinds(edit rng, words)
    text = draw_lines(edit rng, chosen).join("\n")
    before = seen(lists_for(words), text).char_list()
    for at, char in seen(lists_for(narrowed), text).char_list() {
      if char == '*' {
        expect (narrowed, text, before[at]) == (narrowed, text, char)
      }
    }
  }
}

test "a disguised word that stands alone is hidden alike by both kinds of entry" (seed: u64) {
  var rng = random.new(seed)
  words = Words { blocked: [("rude", "basil")], innocent: ["ba", "il"] }
  for _ in 0..30 {
    var text: Text = pick(edit rng, ["", "oh ", "he's ", "x-", "(", "🎉", "no\n"])
    for at, letter in "basil".char_list() {
      if at > 0 and rng.chance(0.2) { text.add(pick(edit rng, [" ", ".", "\u{200b}", "\n"])) }
      form = if rng.chance(0.5) { pick(edit rng, disguises(letter).char_list()) } else { letter }
      text.add("{form}".repeat(rng.between(1, 3)))
    }

    text.add(pick(edit rng, ["", "s", "ing", "y"]) + pick(edit rng, ["", " ok", "!", "'s", "™"]))
    sent = seen(lists_for(Words { ..words, standalone: words.blocked }), text)
    expect (text, sent) == (text, seen(lists_for(words), text))
    expect (text, sent.has('*')) == (text, true)
  }
}

// ## Trying a line

// Drawn lists, where a word may be in both categories, and a line that's made of their words.
fn draw_trial(edit rng: random.Rng) -> (Words, Text) {
  chosen = Set.of(rng.sample(vocabulary, 8).map(word => entry_key(word))).keys()
  var words = Words { innocent: chosen[..3] }
  phrase = chosen[..2].join(" ")
  for word in Set.of(chosen[3..] + [phrase]).keys() {
    if words.innocent.has(word) { continue }
    for category in rng.sample(["rude", "mean"], rng.between(1, 2)) {
      words.blocked.push((category, word))
    }
  }

  text = draw_text(edit rng, chosen + [phrase]).replace("\n", " ")
  (with_drawn_kinds(edit rng, words), text)
}

test "TRY says what the model says of each entry by itself" (seed: u64) {
  var rng = random.new(seed)
  for _ in 0..20 {
    (words, text) = draw_trial(edit rng)
    expect (words, text, trying.report(lists_for(words), text))
      == (words, text, report_of(words, text))
  }
}

// This one doesn't go by the rules. It acts on the reply, as a moderator would.
test "TRY's copy is a player's, and its BY lines account for all that's masked" (seed: u64) {
  var rng = random.new(seed)
  for _ in 0..20 {
    (words, text) = draw_trial(edit rng)
    var lists = lists_for(words), unexplained = seen(lists_for(words), text).char_list()
    report = trying.report(lists, text)
    expect report[0] == "COPY {Text.from_chars(unexplained)}"

    for line in report[1..] {
      parts = line.words().list()
      expect lists.apply(:unblock(parts[3], parts[4..].join(" "))) is none
      for range in parts[1].split(',') {
        [from, to] = range.split('-').filter_map(end => end.to_int()) else panic("not a range")
        unexplained[from - 1..to].fill('_')
      }
    }

    expect (words, text, unexplained.has('*')) == (words, text, false)
    expect (words, trying.report(lists, text)) == (words, ["COPY {text}"])
  }
}

test "TRY and LIST give entries in the same order" {
  var words = Words {}
  for category in ["b", "a_", "a1", "a"] {
    for word in ["äs", "as s", "as", "a-s", "ass", "a's", "a s", "\u{430}s"] {
      words.blocked.push((category, word))
    }
  }

  lists = lists_for(words)
  commands = trying.report(lists, "ass")[1..].map(line => line.words().list()[2..].join(" "))
  expect commands == lists.as_commands()
}
