// A slow model of README.md's rules, which tries every word at every place. It shares no code with
// the scanner, and has its own table of characters.

// ## The model's characters

const invisible = '\u{200b}'

// The plain characters that a person sees in one that was typed.
table looks(char: Char) -> Text {
  '\u{200b}' or '\u{308}'        => ""
  'A' or 'ä' or 'Ä' or '\u{430}' => "a"
  'B' or '𝐛'                     => "b"
  'L'                            => "l"
  'S'                            => "s"
  '🇦'                            => "a"
  '🇧'                            => "b"
  '🇸'                            => "s"
  '🇽'                            => "x"
  'ß'                            => "ss"
  'ﬆ'                            => "st"
  '℁'                            => "@/$"  // A sign's letters are symbols.
  '⒜'                            => "(a)"
  '…'                            => "..."
  else                           => "{char}"
}

fn reads_as(look: Char, letter: Char) -> Bool {
  look == letter
    or (look, letter) is ('4' | '@', 'a')
      | ('5' | '$', 's')
      | ('1' | 'I' | '|', 'i' | 'l')
      | ('l', 'i')
}

// Texts that have the same key are the same entry in a list.
pub fn entry_key(text: Str) -> Text {
  var key = text.lower_ascii()
  for (form, plain) in [("Ä", "ä"), ("a\u{308}", "ä"), ("ß", "ss"), ("ﬆ", "st"), ("’", "'")] {
    key = key.replace(form, plain)
  }

  key
}

// Something visible, which was typed as the characters `from..to`.
data Sign { look: Char, from: Int, to: Int }

// Flag letters pair up from the left, and a pair is like any other emoji.
fn without_flags(typed: [Char]) -> List<Char> {
  var chars = copy typed
  for at in 1..chars.size {
    if chars[at - 1..at + 1].all(char => char is '🇦'..='🇿') { chars[at - 1..at + 1].fill('🎉') }
  }

  chars
}

fn signs_of(typed: [Char]) -> List<Sign> {
  var signs = List<Sign>()
  for from, char in without_flags(typed) {
    var to = from + 1
    while char != '\n' and to < typed.size and looks(typed[to]) == "" { to += 1 }

    parts = looks(char).char_list()
    for i, look in parts {
      signs.push(Sign { look, from, to: if i == parts.size - 1 { to } else { from + 1 } })
    }
  }

  signs
}

fn is_alphanumeric(look: Char) -> Bool { look is 'a'..='z' | 'I' | '0'..='9' }

fn is_in_word(signs: [Sign], at: Int) -> Bool {
  signs.get(at) is some(sign) and is_alphanumeric(sign.look)
}

fn letters_of(word: Str) -> List<Char> {
  signs_of(word.char_list()).map(sign => sign.look).filter(look => is_alphanumeric(look))
}

// The signs from `from` to the end of the word there.
fn rest_of_word(signs: [Sign], from: Int) -> [Sign] {
  var to = from
  while is_in_word(signs, to) { to += 1 }
  signs[from..to]
}

// ## The model's rules

pub data Words {
  blocked: List<(Text, Text)> = [],
  // Those of the blocked that count only as words of their own.
  standalone: List<(Text, Text)> = [],
  innocent: List<Text> = [],
}

fn is_contraction_end(typed: [Char], signs: [Sign], at: Int) -> Bool {
  last = rest_of_word(signs, at).last() else return false
  if not is_in_word(signs, at - 2) { return false }
  visible = typed[signs[at - 1].from..last.to].filter(char => char != invisible)
  end = Text.from_chars(visible).lower_ascii().replace("’", "'")
  ["'s", "'t", "'d", "'m", "'ll", "'re", "'ve"].has(end)
}

type Role = next_letter | repeat | gap

// Every way to read the signs from `from` on as the word, as a role for each.
fn readings(signs: [Sign], from: Int, word: [Char], roles: List<Role>) -> List<List<Role>> {
  done = roles.count(role => role is :next_letter)
  at = from + roles.size
  var found: List<List<Role>> = if done == word.size { [roles] } else { [] }
  sign = signs.get(at) else return found

  var choices = List<Role>()
  if done < word.size and reads_as(sign.look, word[done]) { choices.push(:next_letter) }
  if done > 0 and done < word.size and not is_in_word(signs, at) { choices.push(:gap) }
  is_run_of_symbols = not is_in_word(signs, at - 1) and roles.last() != :gap
  if done > 0
      and (is_in_word(signs, at) or is_run_of_symbols)
      and reads_as(sign.look, word[done - 1]) {
    if done > 1 or is_in_word(signs, at - 1) { choices.push(:repeat) }
  }

  for role in choices { found.append(readings(signs, from, word, roles + [role])) }
  found
}

fn counts(
  typed: [Char],
  signs: [Sign],
  from: Int,
  word: [Char],
  roles: [Role],
  is_standalone: Bool,
) -> Bool {
  var has_non_digit = false
  for offset, role in roles {
    if role is not :gap and not signs[from + offset].look.is_digit() { has_non_digit = true }
  }

  endings = ["", "s", "es", "ed", "er", "ers", "ing", "in", "y"]
  ends_word = endings.any(ending => is_ending_at(signs, from + roles.size, ending))
  starts_word = not is_in_word(signs, from - 1) and not is_contraction_end(typed, signs, from)
  is_number = word.all(letter => letter.is_digit())
  (if is_number { is_number_by_itself(signs, from, roles) } else { has_non_digit })
    and ((starts_word and ends_word) or not (is_standalone or roles.has(:gap)))
}

// A digit, or a point or a comma directly between two.
fn is_in_number(signs: [Sign], at: Int) -> Bool {
  sign = signs.get(at) else return false
  sign.look.is_digit()
    or (sign.look is '.' | ',' and [at - 1, at + 1].all(i => signs.get(i)?.look.is_digit() == true))
}

// Its digits aren't stretched, and no part of a number is beside it or in its gaps.
fn is_number_by_itself(signs: [Sign], from: Int, roles: [Role]) -> Bool {
  not is_in_number(signs, from - 1)
    and not is_in_number(signs, from + roles.size)
    and every i, role in roles {
      role is :next_letter or (role is :gap and not is_in_number(signs, from + i))
    }
}

// An ending is read like a word with no gaps, and nothing may be joined on after it.
fn is_ending_at(signs: [Sign], from: Int, ending: Str) -> Bool {
  readings(signs, from, ending.char_list(), [])
    .any(roles => not roles.has(:gap) and not is_in_word(signs, from + roles.size))
}

pub data Place { from: Int, to: Int }

fn Place.covers(self, at: Int) -> Bool { @from <= at < @to }

fn innocent_places(words: Words, typed: [Char], signs: [Sign]) -> List<Place> {
  var places = List<Place>()
  for first in 0..signs.size {
    if not is_in_word(signs, first) or is_in_word(signs, first - 1) { continue }
    for last in first..signs.size {
      if not is_in_word(signs, last) or is_in_word(signs, last + 1) { continue }
      place = Place { from: signs[first].from, to: signs[last].to }
      var to = place.to
      while typed[to - 1] == invisible { to -= 1 }
      if words.innocent.has(entry_key(Text.from_chars(typed[place.from..to]))) {
        places.push(place)
      }
    }
  }

  places
}

// A name or a message, and the lists as they were when it was sent.
pub data Line { text: Text, words: Words }

// The part of a blocked word that's in the line that finishes it.
pub data Piece { category: Text, place: Place, began_earlier: Bool, overrules: Bool }

// A fragment is remembered only if it began some word that was blocked when it was sent.
fn is_remembered(lines: [Line], used: [Sign], word: [Char], roles: [Role]) -> Bool {
  every i, role in roles {
    so_far = word[..roles[..i + 1].count(earlier => earlier is :next_letter)]
    line = lines[lines.size - 1 - used[i..].count(sign => sign.look == '\n')]
    role is not :next_letter
      or line.words.blocked.any(
        ((_, entry)) => letters_of(entry).first_items(so_far.size) == so_far
      )
  }
}

// Whether each letter of a word is still there at least once, if only some of its signs are left.
fn has_every_letter(roles: [Role], is_left: [Bool]) -> Bool {
  var letters = List<Bool>()
  for i, role in roles {
    if role is :next_letter { letters.push(false) }
    if role is not :gap and is_left[i] { letters[letters.size - 1] = true }
  }

  not letters.has(false)
}

// Where a sign is, counted back from the end of the last line. A name comes before each line of a
// run in turn, so a spot in it also says how many lines follow.
data Spot { signs_left: Int, lines_after_name: Int? }

// One way to read some signs as a word that was blocked when the last of them was sent.
data Sighting {
  word: List<Char>,
  began_in_name: Bool,
  stands_alone: Bool,
  end: Spot,
  last_gaps: List<Spot>,  // The gaps after which it has nothing to read but its last letter.
  piece: Piece?,          // This is none if it ends in an earlier line.
}

// If these lines follow a name, it's the first.
fn sightings_in(lines: [Line], name_size: Int = 0) -> List<Sighting> {
  Line { text, words } = lines[lines.size - 1]
  typed = lines.map(line => line.text).join("\n").char_list()
  line_start = typed.size - text.char_count()
  signs = signs_of(typed)
  spots = List.filled_by(signs.size + 1, at => Spot {
    signs_left: signs.size - at,
    lines_after_name: if name_size > 0 and at <= name_size { lines.size - 1 } else { none },
  })

  innocents = innocent_places(words, typed, signs)
  var found = List<Sighting>()
  for (category, entry) in Set.of(lines.flat_map(line => line.words.blocked)) {
    (word, is_standalone) = (letters_of(entry), words.standalone.has((category, entry)))
    for start in 0..signs.size {
      for roles in readings(signs, start, word, []) {
        end = start + roles.size
        used = signs[start..end]
        sent = lines[..lines.size - signs[end..].count(sign => sign.look == '\n')]
        if not sent[sent.size - 1].words.blocked.has((category, entry)) { continue }
        if not is_remembered(sent, used, word, roles) { continue }

        in_name = roles[..used.count(sign => sign.from < name_size)]
        if in_name.count(role => role is :next_letter) == 1 { continue }

        (first, last) = (used[0], used[used.size - 1])
        is_excused = innocents.any(place => place.covers(first.from) and place.covers(last.to - 1))
        is_left = used.map(
          sign => sign.from < line_start or innocents.any(place => place.covers(sign.from))
        )
        piece = Piece {
          category,
          place: Place { from: max(first.from - line_start, 0), to: last.to - line_start },
          began_earlier: first.from < line_start,
          overrules: has_every_letter(roles, is_left) and not is_excused,
        }

        is_piece =
          last.from >= line_start and counts(typed, signs, start, word, roles, is_standalone)
        found.push(Sighting {
          word,
          began_in_name: not in_name.is_empty(),
          stands_alone: counts(typed, signs, start, word, roles, true),
          end: spots[end],
          last_gaps: last_gaps(word, roles).map(offset => spots[start + offset]),
          piece: if is_piece { piece } else { none },
        })
      }
    }
  }

  found
}

fn last_gaps(word: [Char], roles: [Role]) -> List<Int> {
  List.filled_by(roles.size, offset => offset).filter(offset => {
    done = roles[..offset].count(role => role is :next_letter)
    rest = word[done..]
    is_one_letter = Set.of(rest).size == 1 or rest.all(letter => reads_as('1', letter))
    roles[offset] is :gap and is_one_letter
  })
}

// Once a word is complete, what's past the next gap isn't more of its last letter. A word that a
// name began is kept apart, since it mustn't uncover one that the lines spell out by themselves.
fn pieces_of(sightings: [Sighting]) -> List<Piece> {
  var complete = Set<(List<Char>, Bool, Spot)>(), found = List<Piece>()
  for it in sightings.sorted_by(sighting => -sighting.end.signs_left) {
    if it.last_gaps.any(gap => complete.has((it.word, it.began_in_name, gap))) { continue }
    if it.stands_alone { complete.add((it.word, it.began_in_name, it.end)) }
    if it.piece is some(piece) { found.push(piece) }
  }

  found
}

// The blocked words that the last of these lines finishes.
pub fn pieces_in_last(lines: [Line]) -> List<Piece> { pieces_of(sightings_in(lines)) }

// Each message in a run continues both the one before it and its sender's name.
pub fn pieces_in_message(name: Str, run: [Line]) -> List<Piece> {
  var found = List<Sighting>()
  for first, line in run {
    found.append(sightings_in([Line { text: name, words: line.words }] + run[first..], name.size))
  }

  pieces_of(found)
}

// The characters of a piece that are masked for a reader who blocks it.
fn masked_at(line: Line, found: [Piece], category: Str, piece: Place) -> List<Int> {
  typed = line.text.char_list()
  innocents = innocent_places(line.words, typed, signs_of(typed))
  List.filled_by(piece.to - piece.from, i => piece.from + i).filter(at => {
    is_overruled =
      found.any(other => other.category == category and other.overrules and other.place.covers(at))
    typed[at] != ' ' and (is_overruled or not innocents.any(place => place.covers(at)))
  })
}

pub fn copy_of(line: Line, found: [Piece], shown: Str) -> Text {
  var output = line.text.char_list()
  for piece in found.filter(it => it.category != shown) {
    for at in masked_at(line, found, piece.category, piece.place) { output[at] = '*' }
  }

  Text.from_chars(output)
}

// What the sender is told of a category that someone blocks. Pieces that overlap are one range.
pub fn explanation_of(line: Line, found: [Piece], category: Str) -> Text? {
  own = found.filter(piece => piece.category == category)
  var ranges = List<Place>()
  for piece in own.sorted_by(it => it.place.from) {
    if edit ranges.last() is some(range) and piece.place.from < range.to {
      range.to = max(range.to, piece.place.to)
    } else {
      ranges.push(piece.place)
    }
  }

  ranges.retain(range => not masked_at(line, found, category, range).is_empty())
  began_earlier = (try ranges.first()).from == 0 and own.any(piece => piece.began_earlier)
  places = ranges.map(range => "{range.from + 1}-{range.to}").join(",")
  more = if began_earlier {
    " It finishes a word that your last line or your name began."
  } else {
    ""
  }

  "WITHHELD {category} {places} Masked for players who hide this category.{more}\n"
}

// What TRY says, after its count. Each entry is tried by itself.
pub fn report_of(words: Words, text: Str) -> List<Text> {
  var lines: List<Text> = ["COPY {expected(words, text, "neither")}"]
  for (category, word) in words.blocked.sorted() {
    alone = Line { text, words: Words { ..words, blocked: [(category, word)] } }
    told = explanation_of(alone, pieces_in_last([alone]), category) else continue
    command = if words.standalone.has((category, word)) { "BLOCKWORD" } else { "BLOCK" }
    lines.push("BY {told.words().list()[2]} {command} {category} {word}")
  }

  lines
}

pub fn expected(words: Words, text: Str, shown: Str) -> Text {
  lines = text.split('\n').map(message => Line { text: message, words })
  List
    .filled_by(lines.size, i => copy_of(lines[i], pieces_in_last(lines[..i + 1]), shown))
    .join("\n")
}
