// Finds the listed innocent words in a line. They count only as whole words, spelled as they're
// listed, because any leeway here would be a way to smuggle a blocked word past the masks.
import ./glyphs { Glyph }
import ./lists { Lists }

// Says of each character whether it's part of an innocent word or phrase.
pub fn mark(lists: Lists, typed: [Char], line: [Glyph]) -> List<Bool> {
  var is_innocent = List.filled(typed.size, false)
  for first, glyph in line {
    if glyph.kind is :symbol or not glyphs.starts_word(line, first) { continue }
    end = end_of_longest(lists, typed, line[first..]) else continue
    is_innocent[glyph.from..end].fill(true)
  }

  is_innocent
}

// The character at which the longest entry that `rest` starts with ends.
fn end_of_longest(lists: Lists, typed: [Char], rest: [Glyph]) -> Size? {
  var end: Size? = none
  for last, glyph in rest {
    if glyph.kind is :symbol or not glyphs.is_word_end(rest, last + 1) { continue }

    var phrase = ""
    for char in typed[rest[0].from..glyph.to] { phrase.push_char(char) }
    if not lists.has_innocent_that_starts(phrase) { break }
    if lists.is_innocent(phrase) { end = glyph.to }
  }

  end
}
