// Which characters can pass for a Latin letter.
//
// Case, accents, and the wide, bold and circled alphabets aren't listed, because Unicode's own
// tables reduce those to plain letters first.

// Each letter, and its lookalikes: digits and symbols, Cyrillic, Greek, and then other Latin forms.
const lookalikes_by_letter: List<(Char, Text)> = [
  ('a', "4@∆ а αδλ ᴀɑ"),
  ('b', "8 вьъб β ʙƀɓ"),
  ('c', "(<¢© с σ ᴄƈ"),
  ('d', "ԁ ᴅđðɗ"),
  ('e', "3€ еєэ ε ᴇəɛ"),
  ('f', "ϝ ꜰƒ"),
  ('g', "69 ԍ ɢɡǥ"),
  ('h', "# нһ η ʜħ"),
  ('i', "1!|¡ іӏ ι ɪı lI"),
  ('j', "ј ϳ ᴊȷ"),
  ('k', "к κ ᴋƙ"),
  ('l', "1|£ ӏ ʟł I"),
  ('m', "м μ ᴍ"),
  ('n', "пи ηνπ ɴŋ"),
  ('o', "0°⭕ о οσθ ᴏø"),
  ('p', "р ρ ᴘþ"),
  ('q', "ԛ ꞯ"),
  ('r', "® гя ʀ"),
  ('s', "5$§ ѕ ꜱʂ"),
  ('t', "7+† т τ ᴛŧ"),
  ('u', "ц υμ ᴜʉ v"),
  ('v', "ѵ ν ᴠ"),
  ('w', "шԝ ω ᴡ"),
  ('x', "× х χ"),
  ('y', "¥ уү υγ ʏ"),
  ('z', "2 ζ ᴢƶ"),
]

const letters_by_lookalike: Map<Char, List<Char>> = inverted(lookalikes_by_letter)

fn inverted(rows: [(Char, Text)]) -> Map<Char, List<Char>> {
  var letters = Map<Char, List<Char>>()
  for (letter, lookalikes) in rows {
    for char in lookalikes.chars {
      if char != ' ' { letters.get_or_insert(char, []).push(letter) }
    }
  }

  letters
}

// The Latin letters that a case-folded character, or a capital I, can pass for.
pub fn latin_letters(char: Char) -> List<Char> { letters_by_lookalike.get(char) else [] }

// Unicode doesn't decompose these alphabets: white on a circle, white on a square, and the letters
// that flags are made of.
pub fn boxed_letter(char: Char) -> Char? {
  letter_in('🅐', char) else letter_in('🅰', char) else letter_in('🇦', char)
}

// Which letter this is, if it's in the alphabet that starts at `a`.
fn letter_in(a: Char, char: Char) -> Char? {
  position = Int(char) - Int(a)
  if 0 <= position < 26 { Char(u8(Int('a') + position)) } else { none }
}

expect latin_letters('1') == ['i', 'l']
expect boxed_letter('🇿') == 'z'
expect boxed_letter('🆉') == 'z'
expect latin_letters('.') == []
