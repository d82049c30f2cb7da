test "case, accents and styled alphabets all spell the same word" {
  disguised = each(
    "NoOb",
    "ñöób",
    "n\u{303}oo\u{336}b",
    "ｎｏｏｂ",
    "𝐧𝓸𝕠𝔟",
    "ⓝⓞⓞⓑ",
    "ɴᴏᴏʙ",
    "no\u{200b}o\u{ad}b",
    "n o-o'b",
  )
  expect spelling(disguised) == "noob"
}

expect spelling("Scheiße") == "scheisse"
expect spelling("ﬁsh 420") == "fish420"
expect spelling("ДУРАЧЁК Μαλάκας") == "дурачекμαλακασ"

test "a symbol or a digit may stand for a letter" {
  expect of("$1I.".char_list()).map(glyph => glyph.readings)
    == [['s', 'ѕ'], ['1', 'i', 'l', 'і', 'ӏ', 'ι'], ['i', 'l', 'ι', 'і', 'ӏ'], []]
}

test "a glyph covers its accents and the invisible characters after it" {
  expect of("\u{200b}e\u{301}\u{200b}ﬁ".char_list()).map(glyph => (glyph.from, glyph.to))
    == [(1, 4), (4, 5), (4, 5)]
}

test "glyphs are in order, and inside the text" (typed: List<Char>) {
  glyphs = of(typed)
  expect glyphs.all(glyph => glyph.from < glyph.to <= typed.size)
  expect glyphs.map(glyph => glyph.from).is_sorted()
  expect glyphs.map(glyph => glyph.to).is_sorted()
}

// Beyond these planes there are only ideographs, invisible characters and private ones.
fn every_char() -> List<Char> {
  List.filled_by(0x20000, code => code).filter_map(code => Char.of(u32(code)))
}

test "no accent in Unicode adds a glyph to the letter that it's on" {
  accents =
    every_char().filter(char => unicode.category(char) is :nonspacing_mark | :enclosing_mark)
  expect accents.filter(accent => of(['o', accent]).size != 1) == []
}

fn readings_in(text: Str) -> List<List<Char>> { of(text.char_list()).map(glyph => glyph.readings) }

test "a styled or accented character can be read in every way that its plain form can" {
  differing = every_char().filter(char => {
    not unicode.is_default_ignorable(char)
      and readings_in("{char}") != readings_in(unicode.nfkd("{char}"))
  })

  // This sigma alone has a different shape from its plain form.
  expect differing == ['\u{3f9}']
  expect readings_in("\u{3f9}") == readings_in("\u{3f2}")
}

test "a Greek or Cyrillic capital can be read as every Latin letter that its Latin twin can" {
  (twins, latin) =
    each(("ΑΒΕΖΗΙΚΜΝΟΡΤΥΧ", "ABEZHIKMNOPTYX"), ("АВСЕНІӀЈКМОРԚЅТԜХҮ", "ABCEHIIJKMOPQSTWXY"))
  wanted = readings_in(latin)
  for at, readings in readings_in(twins) {
    expect wanted[at].filter(reading => reading is 'a'..='z' and not readings.has(reading)) == []
  }
}
