// Which characters can pass for a Latin, Greek or Cyrillic letter.
//
// Accents, and the wide, bold and circled alphabets aren't listed, because Unicode's own tables
// reduce those to plain letters first.
//
// Which table a new lookalike belongs in depends on the entries that it should match:
// - `lookalikes_by_letter` is for a character that passes for a Latin letter, however loosely. List
//   it in lower case. It works one way, so `я` passes for `r`, but `r` doesn't for `я`. Digits and
//   symbols go only here, and `twins` works out their Greek and Cyrillic letters from it.
// - `shapes` is for a letter that should match a Greek or Cyrillic one. It works both ways, and
//   only in the case that's listed, so a loose likeness there would mask clean words.
import unicode

// Each Latin letter, and its lookalikes in either case: digits and symbols, Cyrillic, Greek, and
// then other Latin forms.
const lookalikes_by_letter: List<(Char, Text)> = [
  ('a', "4@∆ а αδλ ᴀɑ"),
  ('b', "8 вьъб β ʙƀɓƅꞵ"),
  ('c', "(<¢© с σ ᴄƈ"),
  ('d', "ԁ ᴅđðɗ"),
  ('e', "3€ еєэ ε ᴇəɛ"),
  ('f', "ϝ ꜰƒ"),
  ('g', "69 ԍ ɢɡǥ"),
  ('h', "# нһ η ʜħ"),
  ('i', "1!|¡ іӏ ι ɪıɩǀ l"),
  ('j', "ј ϳ ᴊȷ"),
  ('k', "к κ ᴋƙĸ"),
  ('l', "1|£ ӏ ʟł"),
  ('m', "м μ ᴍ"),
  ('n', "пи ηνπ ɴŋ"),
  ('o', "0°⭕ о οσθ ᴏø"),
  ('p', "р ρ ᴘþ"),
  ('q', "ԛ ꞯ"),
  ('r', "® гя ʀꭇ"),
  ('s', "5$§ ѕ ꜱʂ"),
  ('t', "7+† т τ ᴛŧ"),
  ('u', "ц υμ ᴜʉʋ v"),
  ('v', "ѵ ν ᴠ"),
  ('w', "шԝ ω ᴡꞷ"),
  ('x', "× х χ ꭓ"),
  ('y', "¥ уү υγ ʏ"),
  ('z', "2 ζ ᴢƶ"),
]

// The Latin, Greek and Cyrillic letters that have one shape. Case matters here, since an H looks
// like a Cyrillic Н and an h doesn't.
const shapes: List<(Text, Text, Text)> = [
  ("Aᴀ", "Α", "А"),
  ("aɑ", "α", "а"),
  ("Bʙꞵ", "Ββ", "Вв"),
  ("bƄƅ", "", "Ььъ"),
  ("Ƃƃ", "", "Бб"),
  ("", "δ", "б"),
  ("Ccᴄ", "ς", "Сс"),
  ("Ɔɔᴐ", "Ͻͻ", ""),
  ("d", "", "ԁ"),
  ("Eᴇ", "Ε", "Е"),
  ("e", "ε", "еєҽ"),
  ("ƐɛꞒꞓ", "ε", "ЄєԐԑ"),
  ("Əəǝ", "", "Әә"),
  ("Fꜰ", "Ϝϝ", ""),
  ("Gɢ", "", "Ԍԍ"),
  ("Hʜ", "Η", "Нн"),
  ("h", "", "Һһ"),
  ("ħ", "", "ћ"),
  ("IlƖǀ", "Ι", "ІӀӏ"),
  ("iıɪɩ", "ι", "іӏ"),
  ("Jjᴊȷ", "Ϳϳ", "Јј"),
  ("Kkᴋĸ", "Κκ", "Кк"),
  ("Mᴍ", "ΜϺϻ", "Мм"),
  ("m", "", "м"),
  ("Nɴ", "Ν", ""),
  ("n", "η", ""),
  ("n", "π", "п"),
  ("ᴎ", "Ͷͷ", "Ии"),
  ("OoᴏØø", "Οο", "Оо"),
  ("Ɵɵ", "Θθ", "ӨөѲѳ"),
  ("Ppᴘ", "Ρρᴩ", "Рр"),
  ("Þþ", "Ϸϸ", ""),
  ("Qq", "", "Ԛԛ"),
  ("rꭇ", "ᴦ", "г"),
  ("ᴙ", "", "Яя"),
  ("Ssꜱ", "", "Ѕѕ"),
  ("Ttᴛ", "Ττ", "Тт"),
  ("Uuᴜʋ", "υ", ""),
  ("u", "", "ц"),
  ("Vvᴠ", "ν", "Ѵѵ"),
  ("Wwᴡꞷ", "ω", "ԜԝѠѡШш"),
  ("Ɯɯ", "", "Шш"),
  ("XxꞳꭓ", "Χχ", "Хх"),
  ("Yʏ", "Υ", "УҮ"),
  ("y", "γ", "уү"),
  ("ɣ", "γ", ""),
  ("Zzᴢ", "Ζζ", ""),
  ("Ææ", "", "Ӕӕ"),
  ("ꞫɜᴈƷʒ", "", "ЗзӠӡ"),
  ("", "Γᴦ", "Гг"),
  ("", "Δ", "Дд"),
  ("Ʌʌ", "Λᴧ", "Ллᴫ"),
  ("", "Ππᴨ", "Пп"),
  ("Ʃ", "Σ", ""),
  ("ɸ", "Φφ", "Фф"),
  ("", "Ψψᴪ", "Ѱѱ"),
]

const letters_by_lookalike: Map<Char, List<Char>> = inverted(lookalikes_by_letter)

fn inverted(rows: [(Char, Text)]) -> Map<Char, List<Char>> {
  var letters = Map<Char, List<Char>>()
  for (letter, lookalikes) in rows {
    for char in lookalikes.chars {
      if char != ' ' { letters.get_or_insert(char, []).push(letter) }
    }
  }

  letters
}

fn latin_letters(folded: Char) -> List<Char> { letters_by_lookalike.get(folded) else [] }

fn is_latin(letter: Char) -> Bool { unicode.script(letter) is :latin }

// The letter that stands for this one in a word's spelling. That's itself without its case, except
// that the other Latin forms, such as ø, are spelled as plain letters.
pub fn spelled(letter: Char) -> Char {
  folded = unicode.fold_char(letter)
  if folded is 'a'..='z' or not is_latin(folded) { return folded }
  latin_letters(folded).first() else folded
}

const twins_by_char: Map<Char, List<Char>> = twins()

// What each character passes for beyond `lookalikes_by_letter`.
fn twins() -> Map<Char, List<Char>> {
  var letters = Map<Char, List<Char>>()
  for (latin, greek, cyrillic) in shapes {
    // A Greek or Cyrillic letter never passes for another of its own alphabet.
    for (own, others) in [
      (latin, latin + greek + cyrillic),
      (greek, latin + cyrillic),
      (cyrillic, latin + greek),
    ] {
      for char in own.chars {
        edit found = letters.get_or_insert(char, [])
        for other in others.chars { found.push_unique(spelled(other)) }
      }
    }
  }

  // A digit or a symbol passes for those that are likeliest to be read as its Latin letter.
  for (letter, lookalikes) in lookalikes_by_letter {
    chars = lookalikes.char_list().filter(char => char != ' ')
    foreign = chars.filter(char => {
      unicode.is_letter(char) and not is_latin(char) and latin_letters(char).first() == letter
    })

    for sign in chars.filter(char => not unicode.is_letter(char)) {
      letters.get_or_insert(sign, []).extend(foreign)
    }
  }

  letters
}

// The letters that a plain character, in the case that it was typed in, can pass for.
pub fn letters_like(char: Char) -> List<Char> {
  var letters = latin_letters(unicode.fold_char(char))
  if twins_by_char.get(char) is some(others) {
    for other in others { letters.push_unique(other) }
  }

  letters
}

// Unicode doesn't decompose these alphabets: white on a circle, white on a square, and the letters
// that flags are made of.
pub fn boxed_letter(char: Char) -> Char? {
  letter_in('🅐', char) else letter_in('🅰', char) else letter_in('🇦', char)
}

// Which letter this is, if it's in the alphabet that starts at `a`.
fn letter_in(a: Char, char: Char) -> Char? {
  position = Int(char) - Int(a)
  if 0 <= position < 26 { Char(u8(Int('a') + position)) } else { none }
}

expect latin_letters('1') == ['i', 'l']
expect boxed_letter('🇿') == 'z'
expect boxed_letter('🆉') == 'z'
expect latin_letters('.') == []

test "each shape's letters are in the right columns" {
  for (latin, greek, cyrillic) in shapes {
    expect latin.char_list().all(letter => unicode.script(letter) is :latin)
    expect greek.char_list().all(letter => unicode.script(letter) is :greek)
    expect cyrillic.char_list().all(letter => unicode.script(letter) is :cyrillic)
  }
}
