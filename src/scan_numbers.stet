// The scan's two rules about numbers.
//
// A mere number isn't a word. Digits pass for letters, but a score of 455 isn't "ass".
//
// A listed number, which is an entry with no letters, doesn't count inside a longer one. So its
// digits don't stretch, and 420 isn't found in 4200, 1420 or 4.20.
part of scanning

// What an attempt knows for each of those rules.
data Digits {
  is_mere_number: Bool,       // Nothing but digits was typed, whatever they spell.
  is_in_longer_number: Bool,  // It spells nothing but digits, and the typed number has more.
}

// For an attempt that's about to read its first glyph.
fn Digits.before(first: Glyph) -> Digits {
  Digits { is_mere_number: true, is_in_longer_number: first.continues_number }
}

// Here and below, `letters` is the attempt's spelling once it has read the glyph.
fn Digits.with_new_letter(self, glyph: Glyph, letters: Str) -> Digits {
  Digits {
    is_mere_number: @is_mere_number and glyph.kind is :digit,
    is_in_longer_number: @is_in_longer_number and is_digits(letters),
  }
}

fn Digits.with_repeat(self, glyph: Glyph, letters: Str) -> Digits {
  Digits {
    is_mere_number: @is_mere_number and glyph.kind is :digit,
    is_in_longer_number: is_digits(letters),
  }
}

// The point in 6.9 is a gap in a word, but not in a number.
fn Digits.with_gap(self, glyph: Glyph, letters: Str) -> Digits {
  is_in_longer_number = @is_in_longer_number or (glyph.continues_number and is_digits(letters))
  Digits { ..self, is_in_longer_number }
}

// Whether both rules let these letters count as an entry, if they stop just before the glyph `end`.
fn Digits.allow_entry(self, letters: Str, line: [Glyph], end: Size) -> Bool {
  if not is_digits(letters) { return not @is_mere_number }
  not @is_in_longer_number and line.get(end)?.continues_number != true
}

fn is_digits(letters: Str) -> Bool {
  for letter in letters.chars {
    if not unicode.is_digit(letter) { return false }
  }

  true
}
