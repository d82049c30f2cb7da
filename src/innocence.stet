// Finds the listed innocent words in a line. They count only as they're listed, with nothing joined
// on, because any leeway here would be a way to smuggle a blocked word past the masks.
import unicode
import ./glyphs { Glyph }
import ./lists { Lists }

data Span { from: Size, to: Size }

pub type Innocents {
  spans: List<Span>,                   // Where each innocent word or phrase is.
  pub readonly is_listed: List<Bool>,  // Whether each character is in one of them.
}
  claim every at, listed in @is_listed {
    listed == any span in @spans { span.from <= at < span.to }
  }

pub fn find(lists: Lists, typed: [Char], line: [Glyph]) -> Innocents {
  proved require glyphs.are_in_order(line, typed.size)
  claim result.is_listed.size == typed.size

  // Nothing is protected but a listed word with nothing joined on.
  claim every span in result.spans { is_innocent_word(lists, typed, line, span) }

  // Every such word is protected, from end to end.
  claim every first in 0..line.size { has_entries_from(result.spans, lists, typed, line, first) }

  var spans = List<Span>(), is_listed = List.filled(typed.size, false)
  for first, glyph in line {
    if glyph.kind is :symbol or not glyphs.starts_word(line, first) { continue }
    to = end_of_longest(lists, typed, line[first..]) else continue
    spans.push(Span { from: glyph.from, to })
    is_listed[glyph.from..to].fill(true)
  }

  Innocents { spans, is_listed }
}

spec fn is_innocent_word(lists: Lists, typed: [Char], line: [Glyph], span: Span) -> Bool {
  any first, glyph in line {
    rest = line[first..]
    glyph.from == span.from
      and (first == 0 or line[first - 1].kind is :symbol)
      and any last in 0..rest.size {
        rest[last].to == span.to and ends_entry(lists, typed, rest, last)
      }
  }
}

// Whether each entry that starts a word at the glyph `first` is inside one of the spans.
spec fn has_entries_from(
  spans: [Span],
  lists: Lists,
  typed: [Char],
  line: [Glyph],
  first: Size,
) -> Bool {
  rest = line[first..]
  if line[first].kind is :symbol or (first > 0 and line[first - 1].kind is not :symbol) {
    return true
  }

  every last, glyph in rest {
    not leads_to_entry(lists, typed, rest, last)
      or any span in spans { span.from == line[first].from and glyph.to <= span.to }
  }
}

pub fn Innocents.has(self, glyph: Glyph) -> Bool { @is_listed[glyph.from] }

pub spec fn Innocents.includes(self, at: Int) -> Bool { @is_listed.get(at) == true }

// An innocent word excuses a blocked one that it contains. `from` is negative if the blocked word
// began in an earlier line.
pub fn Innocents.excuses(self, from: Int, to: Size) -> Bool {
  claim result != every span in @spans { from < span.from or span.to < to }

  @spans.any(span => span.from <= from and to <= span.to)
}

// The character at which the longest entry that `rest` starts with ends.
fn end_of_longest(lists: Lists, typed: [Char], rest: [Glyph]) -> Size? {
  claim if result is some(end) {
    any last, glyph in rest { glyph.to == end and ends_entry(lists, typed, rest, last) }
  }

  claim if glyphs.are_in_order(rest, typed.size) {
    every last, glyph in rest {
      if leads_to_entry(lists, typed, rest, last) { result is some(end) and glyph.to <= end }
    }
  }

  var end: Size? = none
  for last, glyph in rest {
    if glyph.kind is :symbol or not glyphs.is_word_end(rest, last + 1) { continue }

    phrase = typed[rest[0].from..glyph.to]
    if not starts_entry(lists, phrase) { break }
    if is_entry(lists, phrase) { end = glyph.to }
  }

  end
}

// Whether the glyphs up to `last` spell a listed innocent word, and a word ends there.
spec fn ends_entry(lists: Lists, typed: [Char], rest: [Glyph], last: Size) -> Bool {
  (last + 1 == rest.size or rest[last + 1].kind is :symbol)
    and is_entry(lists, typed[rest[0].from..rest[last].to])
}

// The same, and the lists' search by prefix finds the entry from each of its words.
spec fn leads_to_entry(lists: Lists, typed: [Char], rest: [Glyph], last: Size) -> Bool {
  rest[last].kind is not :symbol and ends_entry(lists, typed, rest, last) and every i in 0..=last {
    rest[i].kind is :symbol
      or not glyphs.is_word_end(rest, i + 1)
      or starts_entry(lists, typed[rest[0].from..rest[i].to])
  }
}

fn starts_entry(lists: Lists, phrase: [Char]) -> Bool {
  lists.has_innocent_that_starts(Text.from_chars(without_invisible_end(phrase)))
}

// Invisible characters after a word aren't part of its spelling, unless it's listed with them.
fn is_entry(lists: Lists, phrase: [Char]) -> Bool {
  visible = without_invisible_end(phrase)
  lists.is_innocent(Text.from_chars(visible))
    or (visible.size < phrase.size and lists.is_innocent(Text.from_chars(phrase)))
}

fn without_invisible_end(chars: [Char]) -> [Char] {
  last = chars.find_last_where(char => not unicode.is_default_ignorable(char)) else -1
  chars[..last + 1]
}
