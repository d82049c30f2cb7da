// Finds the blocked words of every category in one pass over a line.
//
// The scan keeps a set of attempts, each of which has read the start of some listed word. Every
// glyph may begin an attempt, add a letter to one, stretch its last letter, or be a gap in it.
part scan_complete_words, scan_entries, scan_entries_rules, scan_found, scan_numbers, scan_rules

import unicode
import ./glyphs { Glyph }
import ./innocence { Innocents }
import ./lists { Entry, Lists }
import ./masking { Finding, Scanned, Settings, is_found_at }

// A word that's typed in one piece counts wherever it is. One with gaps has to start where a word
// starts and end where one ends, or "was sad" and "this hit" would be masked. Nor can it start at
// the end of a contraction, or "he's hit" would be. A standalone entry follows the rule for gaps
// even if it has none.
type Shape =
  | inside_word  // It began in the middle of a word, so it can't have gaps.
  | unbroken     // It began at the start of a word, and has had no gap yet.
  | after_gap    // It has had no new letter since a gap, so it isn't finished.
  | split        // It has had a new letter since its last gap.

// A split word or a standalone entry may also be followed by one of these, as in "n o o bs" or "n o
// o bsss".
const endings: List<Text> = ["s", "es", "ed", "er", "ers", "ing", "in", "y"]

// Which of an attempt's letters could still be read if it were masked, because they're in innocent
// words or in a line that has gone out. A stretched letter can be read if any of its repeats can.
type Cover = every_letter | all_but_last | too_few

table Cover.with_new_letter(self, is_innocent: Bool) -> Cover {
  :every_letter | true  => :every_letter
  :every_letter | false => :all_but_last
  _             | _     => :too_few
}

fn Cover.with_repeat(self, is_innocent: Bool) -> Cover {
  if self is :all_but_last and is_innocent { :every_letter } else { self }
}

data Attempt {
  letters: Text,  // The spelling so far, without repeats that were only stretching.
  shape: Shape,
  digits: Digits,
  cover: Cover,
  spent: List<Text> = [],  // Spellings that it can't finish, since they were complete before a gap.
  began_in_name: Bool = false,
}

// What a scan reads. The `line` is the glyphs of what was `typed`, and it follows `earlier`.
data Input {
  lists: read Lists,
  typed: List<Char>,
  line: List<Glyph>,
  innocents: Innocents,
  earlier: read Fragments,
}

fn Input.new(lists: Lists, text: Str, earlier: Fragments) -> Input {
  claim identical(result, input_of(lists, text, earlier))

  typed = text.char_list()
  line = lists.glyphs_of(typed)
  innocents = innocence.find(lists, typed, line)
  Input { lists, typed, line, innocents, earlier }
}

// One glyph, and what the rest of its line says of it.
data Step {
  glyph: read Glyph,
  starts_word: Bool,
  can_have_gaps: Bool,  // This is about a blocked word that begins here.
  is_innocent: Bool,
}

fn Input.step_at(self, at: Size) -> Step {
  starts_word = glyphs.starts_word(@line, at)
  Step {
    glyph: @line[at],
    starts_word,
    can_have_gaps: starts_word and not glyphs.starts_contraction_end(@typed, @line, at),
    is_innocent: @innocents.has(@line[at]),
  }
}

const before_this_line = -1

// Equal attempts have the same future, so they're kept as one, with the earliest character that any
// of them began at.
type Attempts { starts: Map<Attempt, Int> = Map() }

fn Attempts.add(edit self, take attempt: Attempt, start: Int) {
  claim every other: Attempt {
    every from: Int {
      @has(other, from) == ((old self).has(other, from) or (other == old attempt and start <= from))
    }
  }

  edit kept = @starts.get_or_insert(attempt, start)
  kept = min(kept, start)
}

// The unfinished words that some text ends with. There are never more of them than the lists have
// starts of words, however many lines they've been stretched over.
pub type Fragments { attempts: Set<Attempt> = Set() }

pub fn Fragments.new() -> Fragments { Fragments {} }

pub fn Fragments.union(self, other: Fragments) -> Fragments {
  claim every attempt: Attempt {
    result.attempts.has(attempt) == (@attempts.has(attempt) or other.attempts.has(attempt))
  }

  Fragments { attempts: @attempts.union(other.attempts) }
}

// What a message can finish, if these are a name's: those that have two letters of their word or
// more. A letter that's stretched counts once.
pub fn Fragments.of_name(self) -> Fragments {
  claim every next: Attempt {
    result.attempts.has(next) == any attempt in @attempts {
      attempt.letters.char_count() >= 2 and next == Attempt { ..attempt, began_in_name: true }
    }
  }

  kept = @attempts.filter(attempt => attempt.letters.char_count() >= 2)
  Fragments { attempts: Set.of(kept.map(attempt => Attempt { ..attempt, began_in_name: true })) }
}

// Scans text that follows `earlier`, with a gap between them. A word that it finishes is found from
// its first character.
pub fn scan(lists: Lists, text: Str, earlier: Fragments = Fragments()) -> (Scanned, Fragments) {
  spec input = input_of(lists, text, earlier)
  claim result.0.is_of(text)

  // Each word that the rules recognize is found, and nothing else is.
  claim input.has_just(result.0.found(), input.line.size)

  // An innocent word is protected from each category, unless it would show every letter of one of
  // that category's words.
  claim result.0.innocent() == input.innocents.is_listed
  claim input.overrules_just(result.0.overruling(), input.line.size)

  // Each unfinished word that may have a gap is carried over, and nothing else is.
  claim input.carries_just(result.1)

  given = Input(lists, text, earlier)
  Outcome { found, unfinished, .. } = search(given, by_entry: false)
  (
    Scanned(take given.typed, found.findings, given.innocents.is_listed, found.overrules),
    unfinished,
  )
}

data Outcome { found: Found, by_entry: FoundByEntry, unfinished: Fragments }

// The one pass over a line. What's found is also kept `by_entry` only if that's asked for, since it
// can take far more memory.
fn search(input: Input, by_entry: Bool) -> Outcome {
  proved require glyphs.are_in_order(input.line, input.typed.size)
  proved require input.innocents.is_listed.size == input.typed.size
  claim input.has_just(result.found.findings, input.line.size)
  claim input.overrules_just(result.found.overrules, input.line.size)
  claim input.carries_just(result.unfinished)
  claim if by_entry { result.by_entry.has_all(result.found) }

  var attempts = input.earlier.resume(), found = Found {}, entries = FoundByEntry {}
  for at, glyph in input.line {
    // The claims above hold of the glyphs so far.
    invariant input.leads_to(attempts, at)
      and input.has_just(found.findings, at)
      and input.overrules_just(found.overrules, at)
    invariant if by_entry { entries.has_all(found) }
    invariant at == input.line.size
      or (found.ends_by(input.line[at].to) and entries.ends_by(input.line[at].to))

    attempts = attempts.after_glyph_at(input, at)
    words = attempts.finished_words(input, at)
    spec before = found
    found.add_all(words, glyph.to)
    proof adds_recognized(input, attempts, at, words, before, found)
    proof adds_overruling(input, attempts, at, words, before, found)
    if by_entry { entries.add_all(words, glyph.to) }
  }

  complete = attempts.complete_words(input, input.line.size)
  proof spends_alike(input, attempts, input.line.size, complete)
  Outcome { found, by_entry: entries, unfinished: attempts.unfinished(complete) }
}

fn Fragments.resume(self) -> Attempts {
  claim every attempt: Attempt {
    every from: Int {
      result.has(attempt, from) == (@attempts.has(attempt) and from >= before_this_line)
    }
  }

  var attempts = Attempts {}
  for attempt in @attempts { attempts.starts[attempt] = before_this_line }

  attempts
}

fn Attempts.unfinished(self, complete: CompleteWords) -> Fragments {
  claim every next: Attempt {
    result.attempts.has(next) == any attempt, _ in @starts {
      is_carried(attempt, next) and complete.spends(attempt, next.spent)
    }
  }

  Fragments { attempts: Set.of(@starts.filter_map((attempt, _) => attempt.after_line(complete))) }
}

// The words that end with the glyph `last`.
fn Attempts.finished_words(self, input: Input, last: Size) -> List<FinishedWord> {
  proved require last < input.line.size
  claim @finish_just(result, input, last)

  // A stretched ending can be as long as the line, so it's read once, and only if that matters.
  has_split = @starts.any((attempt, _) => attempt.shape is :split)
  can_end_split = has_split and can_end_word(input.line, last + 1)

  var words = List<FinishedWord>()
  for attempt, start in @starts {
    invariant every category: Text {
      every at: Size {
        every only_overruling: Bool {
          has_word(words, category, at, only_overruling) == any done, began in @starts {
            not _rest.has(done)
              and began <= at
              and input.ends_word(done, began, last, category, only_overruling)
          }
        }
      }
    }

    can_end = match attempt.shape {
      :inside_word | :unbroken => true
      :after_gap => false
      :split => can_end_split
    }

    if can_end { words.append(attempt.finished_words(input, start, last)) }
  }

  words
}

fn Attempt.finished_words(self, input: Input, start: Int, last: Size) -> List<FinishedWord> {
  proved require last < input.line.size and input.can_end(self, last + 1)
  claim every category: Text {
    every at: Size {
      every only_overruling: Bool {
        has_word(result, category, at, only_overruling)
          == (start <= at and input.ends_word(self, start, last, category, only_overruling))
      }
    }
  }

  var words = List<FinishedWord>()
  for entry in take @finished_entries(input, last + 1) {
    words.push(FinishedWord {
      entry,
      start,
      overrules: @overrules(input.innocents, start, input.line[last].to),
    })
  }

  words
}

// An innocent word also stays intact when it's a piece of a longer blocked one. The exception is
// one that would have every letter left to read, as when "dum" is followed by the line "bass".
fn Attempt.overrules(self, innocents: Innocents, start: Int, to: Size) -> Bool {
  @cover is :every_letter and not innocents.excuses(start, to)
}

fn Attempts.after_glyph_at(self, input: Input, at: Size) -> Attempts {
  proved require at < input.line.size and input.leads_to(self, at)
  claim input.leads_to(result, at + 1)

  complete = @complete_words(input, at)
  proof spends_alike(input, self, at, complete)
  @after(input.lists, input.step_at(at), complete)
}

fn Attempts.after(self, lists: Lists, step: Step, complete: CompleteWords) -> Attempts {
  // No way to read the glyph is dropped, and none is made up.
  claim every now: Attempt {
    every from: Int {
      begins = step.glyph.from <= from and is_beginning(lists, step, now)
      result.has(now, from)
        == (begins or any was, start in @starts {
          start <= from and is_step(lists, was, step, complete.spends(was, now.spent), now)
        })
    }
  }

  glyph = step.glyph
  var next = Attempts {}
  fresh = Attempt {
    letters: "",
    shape: if step.can_have_gaps { :unbroken } else { :inside_word },
    digits: Digits.before(glyph),
    cover: :every_letter,
  }

  next.add_extensions(lists, fresh, step, glyph.from)
  for attempt, start in @starts {
    invariant every now: Attempt {
      every from: Int {
        begins = glyph.from <= from and is_beginning(lists, step, now)
        next.has(now, from)
          == (begins or any was, start in @starts {
            not _rest.has(was)
              and start <= from
              and is_step(lists, was, step, complete.spends(was, now.spent), now)
          })
      }
    }

    next.add_extensions(lists, attempt, step, start)
    if glyph.kind is :symbol and attempt.after_gap(complete) is some(waiting) {
      digits = attempt.digits.with_gap(glyph, attempt.letters)
      next.add(Attempt { ..waiting, digits }, start)
    }

    if attempt.is_stretched_by(glyph, step.starts_word) {
      digits = attempt.digits.with_repeat(glyph, attempt.letters)
      cover = attempt.cover.with_repeat(step.is_innocent)
      next.add(Attempt { ..attempt, digits, cover }, start)
    }
  }

  next
}

// Adds an attempt for each reading of the glyph that keeps `attempt` on course for a listed word.
fn Attempts.add_extensions(edit self, lists: Lists, attempt: Attempt, step: Step, start: Int) {
  claim every next: Attempt {
    every from: Int {
      @has(next, from)
        == ((old self).has(next, from)
          or (is_extension(lists, attempt, step, next) and start <= from))
    }
  }

  shape: Shape = if attempt.shape is :after_gap { :split } else { attempt.shape }
  cover = attempt.cover.with_new_letter(step.is_innocent)
  for done, reading in step.glyph.readings {
    invariant every next: Attempt {
      every from: Int {
        is_added = is_extension(lists, attempt, step, next)
          and adds_one_of(attempt, step.glyph.readings[..done], next)
        @has(next, from) == ((old self).has(next, from) or (is_added and start <= from))
      }
    }

    letters: Text = "{attempt.letters}{reading}"
    if lists.has_spelling_that_starts(letters) {
      spent = attempt.spent_that_start(letters)
      digits = attempt.digits.with_new_letter(step.glyph, letters)
      @add(Attempt { ..attempt, letters, shape, digits, cover, spent }, start)
    }
  }
}

fn Attempt.after_gap(self, complete: CompleteWords) -> Attempt? {
  if @shape is :inside_word { return none }
  Attempt { ..self, shape: :after_gap, spent: complete.spent_by(self) }
}

// Nothing more can be masked in a line that has gone out.
fn Attempt.after_line(self, complete: CompleteWords) -> Attempt? {
  Attempt { ..(try @after_gap(complete)), cover: :every_letter }
}

// A first letter doesn't stretch into the next word, so "rock n noob" keeps its "n".
fn Attempt.is_stretched_by(self, glyph: Glyph, starts_word: Bool) -> Bool {
  if starts_word and @letters.char_count() == 1 { return false }

  // A symbol repeats only a letter that was just typed as a symbol, so "sushi!!time" is clean.
  follows_symbol_as_letter = starts_word and @shape is not :after_gap
  if glyph.kind is :symbol and not follows_symbol_as_letter { return false }
  glyph.readings.any(reading => @letters.ends_with("{reading}"))
}

// The entries that this attempt finishes, if it stops just before the glyph `end`.
fn Attempt.finished_entries(self, input: Input, end: Size) -> List<Entry> {
  proved require end <= input.line.size and input.can_end(self, end)
  claim every entry: Entry { result.has(entry) == input.finishes(self, end, entry) }

  if not @can_be_entry(input.line, end) { return [] }

  var entries = input.lists.entries_of_spelling(@letters)
  if entries.any(entry => entry.kind is :standalone) {
    stands_alone = @shape is :split or (@shape is :unbroken and can_end_word(input.line, end))
    if not stands_alone { entries.retain(entry => entry.kind is :anywhere) }
  }

  entries
}

// Whether what it has read before the glyph `end` would count, if its letters were an entry's.
fn Attempt.can_be_entry(self, line: [Glyph], end: Size) -> Bool {
  not @spent.has(@letters) and @digits.allow_entry(@letters, line, end)
}

// Whether a word with gaps, or a standalone entry, can end just before the glyph at `end`.
fn can_end_word(line: [Glyph], end: Size) -> Bool {
  // It ends only where a word ends, or before an ending.
  claim result
    == (end == line.size
      or line[end].kind is :symbol
      or endings.any(ending => is_rest_of_word(line, end, ending)))

  glyphs.is_word_end(line, end) or endings.any(ending => is_rest_of_word(line, end, ending))
}

// Whether the glyphs from `from` to the end of a word spell the ending, with any letters stretched.
// allow(deep-input): It goes one level deeper for each letter of the ending.
fn is_rest_of_word(line: [Glyph], from: Size, ending: [u8]) -> Bool {
  claim terminates

  letter = ending.first() else return glyphs.is_word_end(line, from)
  for at in from..line.size {
    if not line[at].readings.has(Char(letter)) { break }

    // As in a word, a symbol repeats only a letter that was just typed as a symbol.
    if at > from and line[at].kind is :symbol and line[at - 1].kind is not :symbol { break }
    if is_rest_of_word(line, at + 1, ending[1..]) { return true }
  }

  false
}
