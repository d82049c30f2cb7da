// Reads text as a person would see it, whichever characters were used to type it.
import unicode
import ./lookalikes

// A symbol is anything but a letter or a digit, including a space.
pub type Kind = letter | digit | symbol

// One visible letter, digit or symbol. It was typed as the characters `from..to`, which include its
// accents and any invisible characters after it. The glyphs of a ligature share a character.
pub data Glyph {
  kind: Kind,
  readings: List<Char>,  // What it can stand for in a listed word, likeliest first.
  from: Size,
  to: Size,
  continues_number: Bool = false,  // Whether it's in one number with the glyph before it.
}

// Whether each glyph has some of the first `size` characters, and none goes back before an earlier
// one.
pub spec fn are_in_order(glyphs: [Glyph], size: Int) -> Bool {
  every j, glyph in glyphs {
    glyph.from < glyph.to <= size
      and every i in 0..j { glyphs[i].from <= glyph.from and glyphs[i].to <= glyph.to }
  }
}

// No glyph is read as a letter of the `ignored` alphabets.
pub fn of(typed: [Char], ignored: [unicode.Script] = []) -> List<Glyph> {
  claim are_in_order(result, typed.size)

  var glyphs = List<Glyph>(), follows_point = false
  for at, char in typed {
    invariant are_in_order(glyphs, at)

    // A flag is left as it is, which makes it a symbol that stands for nothing.
    parts: List<Char> = if is_half_of_flag(typed, at) { [char] } else { plain_parts(char) }
    if parts.is_empty() and not glyphs.is_empty() { glyphs[glyphs.size - 1].to = at + 1 }

    is_sign = is_abbreviation(char, parts)
    for part in parts {
      kind: Kind = if is_sign { :symbol } else { kind_of(part) }
      var readings = readings_of(part)
      readings.retain(reading => not ignored.has(unicode.script(reading)))
      glyphs.push(Glyph { kind, readings, from: at, to: at + 1 })
      if kind is :digit { join_number(edit glyphs, follows_point) }
      follows_point = part is '.' | ','
    }
  }

  glyphs
}

// The last glyph is a digit. It's in one number with a digit that comes directly before it, or with
// just a point or a comma in between.
fn join_number(edit glyphs: [Glyph], follows_point: Bool) {
  before = glyphs.size - if follows_point { 3 } else { 2 }
  if glyphs.get(before)?.kind != :digit { return }
  for edit glyph in glyphs[before + 1..] { glyph.continues_number = true }
}

// The form in which a word is looked up: all but its gaps, each as it's likeliest to be read.
pub fn spelling(word: Str) -> Text {
  var letters = ""
  for glyph in of(word.char_list()) {
    if glyph.readings.first() is some(letter) { letters.push_char(letter) }
  }

  letters
}

// Whether a word can begin at this glyph.
pub fn starts_word(glyphs: [Glyph], at: Size) -> Bool { at == 0 or glyphs[at - 1].kind is :symbol }

// Whether a word can end just before this glyph, which may be one past the last.
pub fn is_word_end(glyphs: [Glyph], at: Size) -> Bool {
  at == glyphs.size or glyphs[at].kind is :symbol
}

const contraction_ends: List<Text> = ["s", "t", "d", "m", "ll", "re", "ve"]

// Whether the end of a contraction begins at this glyph, as it does at the "s" of "he's". Only the
// plain letters count, in any case, and not their lookalikes.
pub fn starts_contraction_end(typed: [Char], glyphs: [Glyph], at: Size) -> Bool {
  if at < 2 or glyphs[at - 2].kind is :symbol { return false }
  apostrophe = glyphs[at - 1].from
  if typed[apostrophe] is not '\'' | '’' { return false }

  var end = at
  while not is_word_end(glyphs, end) { end += 1 }
  rest = typed[apostrophe + 1..glyphs[end - 1].to]
  visible = rest.filter(char => not unicode.is_default_ignorable(char))
  contraction_ends.has(Text.from_chars(visible).lower_ascii())
}

// Flag letters that directly follow each other pair up from the left, and each pair is a flag.
fn is_half_of_flag(typed: [Char], at: Size) -> Bool {
  if not is_flag_letter(typed[at]) { return false }
  first = (typed[..at].find_last_where(char => not is_flag_letter(char)) else -1) + 1
  is_second_half = (at - first) % 2 == 1
  is_second_half or (typed.get(at + 1) is some(next) and is_flag_letter(next))
}

fn is_flag_letter(char: Char) -> Bool { char is '🇦'..='🇿' }

// What's left of a character without its styling and its accents. It keeps its case, which decides
// what it looks like, unless it folds to several letters, as ß does.
fn plain_parts(char: Char) -> List<Char> {
  if Int(char) < 128 { return [char] }
  if unicode.is_default_ignorable(char) { return [] }
  if lookalikes.boxed_letter(char) is some(letter) { return [letter.upper_ascii()] }
  if char == '\u{3f9}' { return ['ς'] }  // This sigma looks like a C, and would become a Σ.

  // Accents go first, since folding turns one of them into a letter.
  unaccented = unicode.nfkd("{char}").char_list().filter(part => not is_accent(part))
  unaccented.flat_map(part => {
    folded = unicode.fold_full("{part}").char_list()
    if folded.size > 1 { folded } else { [part] }
  })
}

// A sign such as ™ can pass for its letters, but isn't part of the word that it follows.
fn is_abbreviation(char: Char, parts: [Char]) -> Bool {
  unicode.is_punctuation_or_symbol(char) and parts.count(part => kind_of(part) is not :symbol) > 1
}

fn is_accent(char: Char) -> Bool { unicode.category(char) is :nonspacing_mark | :enclosing_mark }

fn kind_of(part: Char) -> Kind {
  if unicode.is_digit(part) { return :digit }
  if unicode.is_letter(part) or unicode.category(part) is :spacing_mark { :letter } else { :symbol }
}

// A letter or a digit is likeliest to be itself.
fn readings_of(part: Char) -> List<Char> {
  var readings: List<Char> = if kind_of(part) is :symbol { [] } else { [lookalikes.spelled(part)] }
  for letter in lookalikes.letters_like(part) { readings.push_unique(letter) }
  readings
}
