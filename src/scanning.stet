// Finds the blocked words of every category in one pass over a line.
//
// The scan keeps a set of attempts, each of which has read the start of some listed word. Every
// glyph may begin an attempt, add a letter to one, stretch its last letter, or be a gap in it.
import unicode
import ./glyphs { Glyph }
import ./innocence
import ./lists { Lists }
import ./masking { Finding, Scanned }

// A word that's typed in one piece counts wherever it is. One with gaps has to start where a word
// starts and end where one ends, or "was sad" and "this hit" would be masked. Nor can it start at
// the end of a contraction, or "he's hit" would be.
type Shape =
  | inside_word  // It began in the middle of a word, so it can't have gaps.
  | unbroken     // It began at the start of a word, and has had no gap yet.
  | after_gap    // It has had no new letter since a gap, so it isn't finished.
  | split        // It has had a new letter since its last gap.

// A split word may also be followed by one of these, as in "n o o bs".
const endings: List<Text> = ["s", "es", "ed", "er", "ers", "ing", "in", "y"]

data Attempt {
  letters: Text,  // The spelling so far, without repeats that were only stretching.
  shape: Shape,
  is_number: Bool,  // Whether it has read nothing but digits.
}

const before_this_line = -1

// Each attempt, and the character at which it began. Equal attempts have the same future, so only
// the one that began first is kept.
type Attempts { starts: Map<Attempt, Int> = Map() }

fn Attempts.add(edit self, take attempt: Attempt, from: Int) {
  edit start = @starts.get_or_insert(attempt, from)
  start = min(start, from)
}

// The unfinished words that some text ends with. There are never more of them than the lists have
// starts of words, however many lines they've been stretched over.
pub type Fragments { attempts: Set<Attempt> = Set() }

pub fn Fragments.new() -> Fragments { Fragments {} }

pub fn Fragments.union(self, other: Fragments) -> Fragments {
  Fragments { attempts: @attempts.union(other.attempts) }
}

// Scans text that follows `earlier`, with a gap between them. A word that it finishes is found from
// its first character.
pub fn scan(lists: Lists, text: Str, earlier: Fragments = Fragments()) -> (Scanned, Fragments) {
  typed = text.char_list()
  line = glyphs.of(typed)
  var innocents = innocence.find(lists, typed, line)
  var attempts = Attempts {}, findings = List<Finding>()
  for attempt in earlier.attempts { attempts.add(attempt, before_this_line) }

  for at, glyph in line {
    starts_word = glyphs.starts_word(line, at)
    can_have_gaps = starts_word and not glyphs.starts_contraction_end(typed, line, at)
    attempts = attempts.after(lists, glyph, starts_word, can_have_gaps)
    for attempt, start in attempts.starts {
      began_earlier = start == before_this_line
      from = if began_earlier { 0 } else { start }
      for category in attempt.finished_categories(lists, line, at + 1) {
        finding = Finding { category, from, to: glyph.to, began_earlier }
        innocents.overrule_if_cover(finding, line)
        add_finding(edit findings, finding)
      }
    }
  }

  unfinished = attempts.starts.filter_map((attempt, _) => attempt.after_gap())
  (Scanned(typed, findings, innocents.is_protected), Fragments { attempts: Set.of(unfinished) })
}

// `can_have_gaps` is about a word that begins at this glyph.
fn Attempts.after(
  self,
  lists: Lists,
  glyph: Glyph,
  starts_word: Bool,
  can_have_gaps: Bool,
) -> Attempts {
  var next = Attempts {}
  fresh = Attempt {
    letters: "",
    shape: if can_have_gaps { :unbroken } else { :inside_word },
    is_number: true,
  }

  next.add_extensions(lists, fresh, glyph, glyph.from)

  for attempt, from in @starts {
    next.add_extensions(lists, attempt, glyph, from)
    if glyph.kind is :symbol {
      if attempt.after_gap() is some(waiting) { next.add(waiting, from) }
    } else if attempt.is_stretched_by(glyph, starts_word) {
      next.add(Attempt { ..attempt, is_number: attempt.is_number and glyph.kind is :digit }, from)
    }
  }

  next
}

// Adds an attempt for each reading of the glyph that keeps `attempt` on course for a listed word.
fn Attempts.add_extensions(edit self, lists: Lists, attempt: Attempt, glyph: Glyph, from: Int) {
  shape: Shape = if attempt.shape is :after_gap { :split } else { attempt.shape }
  is_number = attempt.is_number and glyph.kind is :digit
  for reading in glyph.readings {
    letters: Text = "{attempt.letters}{reading}"
    if lists.has_spelling_that_starts(letters) { @add(Attempt { letters, shape, is_number }, from) }
  }
}

fn Attempt.after_gap(self) -> Attempt? {
  if @shape is :inside_word { none } else { Attempt { ..self, shape: :after_gap } }
}

// A first letter doesn't stretch into the next word, so "rock n noob" keeps its "n".
fn Attempt.is_stretched_by(self, glyph: Glyph, starts_word: Bool) -> Bool {
  if starts_word and @letters.char_count() == 1 { return false }
  glyph.readings.any(reading => @letters.ends_with("{reading}"))
}

// The categories of the word that this attempt has finished, if any, just before the glyph at
// `end`.
fn Attempt.finished_categories(self, lists: Lists, line: [Glyph], end: Size) -> List<Text> {
  can_end = match @shape {
    :inside_word | :unbroken => true
    :after_gap => false
    :split =>
      glyphs.is_word_end(line, end) or endings.any(ending => is_rest_of_word(line, end, ending))
  }

  // A score of 455 is only a number, unless the moderators have listed that number.
  is_only_a_number = @is_number and not @letters.char_list().all(char => unicode.is_digit(char))
  if can_end and not is_only_a_number { lists.categories_of_spelling(@letters) } else { [] }
}

fn is_rest_of_word(line: [Glyph], from: Size, ending: Str) -> Bool {
  if ending.size > line.size - from { return false }
  for offset, letter in ending.bytes {
    if not line[from + offset].readings.has(Char(letter)) { return false }
  }

  glyphs.is_word_end(line, from + ending.size)
}

// Findings arrive in the order of their ends. Those of one category that overlap become one.
fn add_finding(edit findings: List<Finding>, take finding: Finding) {
  while findings.find_last_where(earlier => earlier.category == finding.category) is some(last)
      and findings[last].to > finding.from {
    overlapped = findings.remove(last)
    finding.from = min(finding.from, overlapped.from)
    finding.began_earlier = finding.began_earlier or overlapped.began_earlier
  }

  findings.push(finding)
}
