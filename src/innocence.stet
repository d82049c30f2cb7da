// Finds the listed innocent words in a line. They count only as whole words, spelled as they're
// listed, because any leeway here would be a way to smuggle a blocked word past the masks.
import unicode
import ./glyphs { Glyph }
import ./lists { Lists }
import ./masking { Finding }

data Span { from: Size, to: Size }

pub type Innocents {
  spans: List<Span>,                      // Where each innocent word or phrase is.
  is_listed: List<Bool>,                  // Whether each character is in one of them.
  pub readonly is_protected: List<Bool>,  // The same, less those that have been overruled.
}

pub fn find(lists: Lists, typed: [Char], line: [Glyph]) -> Innocents {
  var spans = List<Span>(), is_listed = List.filled(typed.size, false)
  for first, glyph in line {
    if glyph.kind is :symbol or not glyphs.starts_word(line, first) { continue }
    to = end_of_longest(lists, typed, line[first..]) else continue
    spans.push(Span { from: glyph.from, to })
    is_listed[glyph.from..to].fill(true)
  }

  Innocents { spans, is_listed, is_protected: is_listed }
}

pub fn Innocents.has(self, glyph: Glyph) -> Bool { @is_listed[glyph.from] }

// An innocent word excuses a blocked one that it contains, and stays intact when it's a piece of a
// longer one. But where that would leave no letter of the longer one to mask, as when "dum" is
// followed by the line "bass", it's overruled.
pub fn Innocents.overrule_if_cover(edit self, finding: Finding, line: [Glyph]) {
  if not finding.began_earlier
      and @spans.any(span => span.from <= finding.from and finding.to <= span.to) {
    return
  }

  has_letter_to_mask =
    line.any(glyph => is_letter_of(finding, glyph) and not @is_listed[glyph.from])
  if not has_letter_to_mask { @is_protected[finding.from..finding.to].fill(false) }
}

// A symbol in the middle of a word may be only a gap, but one at either end stands for a letter.
fn is_letter_of(finding: Finding, glyph: Glyph) -> Bool {
  is_first = glyph.from == finding.from and not finding.began_earlier
  is_inside = finding.from <= glyph.from < finding.to
  is_first or glyph.to == finding.to or (is_inside and glyph.kind is not :symbol)
}

// The character at which the longest entry that `rest` starts with ends.
fn end_of_longest(lists: Lists, typed: [Char], rest: [Glyph]) -> Size? {
  var end: Size? = none
  for last, glyph in rest {
    if glyph.kind is :symbol or not glyphs.is_word_end(rest, last + 1) { continue }

    // Invisible characters after a word aren't part of its spelling, unless it's listed with them.
    whole = typed[rest[0].from..glyph.to]
    visible = without_invisible_end(whole)
    phrase = Text.from_chars(visible)
    if not lists.has_innocent_that_starts(phrase) { break }
    if lists.is_innocent(phrase)
        or (visible.size < whole.size and lists.is_innocent(Text.from_chars(whole))) {
      end = glyph.to
    }
  }

  end
}

fn without_invisible_end(chars: [Char]) -> [Char] {
  last = chars.find_last_where(char => not unicode.is_default_ignorable(char)) else -1
  chars[..last + 1]
}
