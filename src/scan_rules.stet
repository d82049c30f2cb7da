// The terms that the scan's claims use. None of this runs.
part of scanning

// ## Reading one glyph

spec fn adds_one_of(attempt: Attempt, readings: [Char], next: Attempt) -> Bool {
  any reading in readings { next.letters == "{attempt.letters}{reading}" }
}

// The glyph is the next letter of some blocked word.
spec fn is_extension(lists: Lists, attempt: Attempt, step: Step, next: Attempt) -> Bool {
  glyph = step.glyph
  adds_one_of(attempt, glyph.readings, next)
    and lists.has_spelling_that_starts(next.letters)
    and next.shape == (if attempt.shape is :after_gap { :split } else { attempt.shape })
    and next.digits.is_mere_number == (attempt.digits.is_mere_number and glyph.kind is :digit)
    and next.digits.is_in_longer_number
      == (attempt.digits.is_in_longer_number and is_digits(next.letters))
    and next.cover == attempt.cover.with_new_letter(step.is_innocent)
    and next.spent == attempt.spent_that_start(next.letters)
    and next.began_in_name == attempt.began_in_name
}

// The glyph is the first letter of one.
spec fn is_beginning(lists: Lists, step: Step, next: Attempt) -> Bool {
  shape: Shape = if step.can_have_gaps { :unbroken } else { :inside_word }
  digits = Digits { is_mere_number: true, is_in_longer_number: step.glyph.continues_number }
  fresh = Attempt { letters: "", shape, digits, cover: :every_letter }
  is_extension(lists, fresh, step, next)
}

// The glyph is the attempt's next letter, a gap in it, or its last letter again. `spends_rightly`
// is whether `next` has spent what it should if the glyph is a gap.
spec fn is_step(
  lists: Lists,
  attempt: Attempt,
  step: Step,
  spends_rightly: Bool,
  next: Attempt,
) -> Bool {
  glyph = step.glyph
  if is_extension(lists, attempt, step, next) { return true }
  if glyph.kind is :symbol and is_gap(attempt, glyph, next) and spends_rightly { return true }
  attempt.is_stretched_by(glyph, step.starts_word)
    and next == Attempt {
      ..attempt,
      digits: Digits {
        is_mere_number: attempt.digits.is_mere_number and glyph.kind is :digit,
        is_in_longer_number: is_digits(attempt.letters),
      },
      cover: attempt.cover.with_repeat(step.is_innocent),
    }
}

spec fn is_gap(attempt: Attempt, glyph: Glyph, next: Attempt) -> Bool {
  is_in_longer_number =
    attempt.digits.is_in_longer_number or (glyph.continues_number and is_digits(attempt.letters))
  digits = Digits { ..attempt.digits, is_in_longer_number }
  attempt.shape is not :inside_word
    and next == Attempt { ..attempt, shape: :after_gap, digits, spent: next.spent }
}

spec fn is_carried(attempt: Attempt, next: Attempt) -> Bool {
  attempt.shape is not :inside_word
    and next == Attempt { ..attempt, shape: :after_gap, cover: :every_letter, spent: next.spent }
}

// Whether the attempt is among these, from this character or an earlier one.
spec fn Attempts.has(self, attempt: Attempt, from: Int) -> Bool {
  @starts.get(attempt) is some(start) and start <= from
}

// ## Reading a line

spec fn input_of(lists: Lists, text: Str, earlier: Fragments) -> Input {
  typed = text.char_list()
  line = lists.glyphs_of(typed)
  Input { lists, typed, line, innocents: innocence.find(lists, typed, line), earlier }
}

spec fn Input.starts_word(self, at: Size) -> Bool { at == 0 or @line[at - 1].kind is :symbol }

spec fn Input.can_have_gaps(self, at: Size) -> Bool {
  @starts_word(at) and not glyphs.starts_contraction_end(@typed, @line, at)
}

// Whether the glyphs just before `end` can be read as this attempt, beginning at the character
// `from` or earlier, which may be in an earlier line.
spec fn Input.reaches(self, from: Int, end: Int, attempt: Attempt) -> Bool {
  decreases (end, 0)

  if end <= 0 {
    return @earlier.attempts.has(attempt) and from >= before_this_line
  }

  glyph = @line.get(end - 1) else return false
  step = Step {
    glyph,
    starts_word: @starts_word(end - 1),
    can_have_gaps: @can_have_gaps(end - 1),
    is_innocent: @innocents.includes(glyph.from),
  }

  if glyph.from <= from and is_beginning(@lists, step, attempt) { return true }

  any was: Attempt {
    spends_rightly = @spends(was, end - 1, attempt.spent)
    @reaches(from, end - 1, was) and is_step(@lists, was, step, spends_rightly, attempt)
  }
}

// Whether these are the spellings that an attempt can't finish once it has crossed a gap at the
// glyph `end`: those that it had spent, and those that are complete there.
spec fn Input.spends(self, attempt: Attempt, end: Size, spent: [Text]) -> Bool {
  decreases (end, 2)

  is_in_order(spent) and every word: Text {
    spent.has(word)
      == (attempt.spent.has(word)
        or @has_complete(end, attempt.letters, attempt.began_in_name, word))
  }
}

spec fn is_in_order(words: [Text]) -> Bool { words.strictly_sorted((a, b) => a < b) }

// Whether the word is complete before a gap at the glyph `end`, and these letters lack only its
// last.
spec fn Input.has_complete(
  self,
  end: Size,
  letters: Text,
  began_in_name: Bool,
  word: Text,
) -> Bool {
  decreases (end, 1)

  is_gap_at(@line, end) and any attempt: Attempt {
    @reaches(Int.max_value(), end, attempt)
      and attempt.is_complete(self, end)
      and attempt.cuts_short(letters, began_in_name, word)
  }
}

spec fn is_gap_at(line: [Glyph], at: Size) -> Bool {
  at == line.size or line.get(at)?.kind == :symbol
}

spec fn Attempt.cuts_short(self, letters: Text, began_in_name: Bool, word: Text) -> Bool {
  @letters == word and @began_in_name == began_in_name and without_last_letter(word).has(letters)
}

// Whether an attempt of this shape can stop just before the glyph `end`.
spec fn Input.can_end(self, attempt: Attempt, end: Size) -> Bool {
  attempt.shape is :inside_word | :unbroken
    or (attempt.shape is :split and can_end_word(@line, end))
}

// Whether an attempt finishes the entry, if it stops just before the glyph `end`. Any entry counts
// as a word of its own. Elsewhere, just a BLOCK entry in one piece does.
spec fn Input.finishes(self, attempt: Attempt, end: Size, entry: Entry) -> Bool {
  stands_alone = attempt.shape is :unbroken | :split and can_end_word(@line, end)
  counts = stands_alone or (entry.kind is :anywhere and attempt.shape is :inside_word | :unbroken)
  counts
    and attempt.can_be_entry(@line, end)
    and @lists.entries_of_spelling(attempt.letters).has(entry)
}

spec fn Input.finishes_category(self, attempt: Attempt, end: Size, category: Str) -> Bool {
  any entry: Entry {
    entry.category == category and @finishes(attempt, end, entry)
  }
}

// Whether the character `at` is in a word of this category that ends just before the glyph `end`.
spec fn Input.recognizes(self, category: Text, at: Int, end: Size) -> Bool {
  opaque

  @line.get(end - 1) is some(last) and at < last.to and any attempt: Attempt {
    @reaches(at, end, attempt) and @finishes_category(attempt, end, category)
  }
}

// Whether the findings are exactly the words that end in the first `done` glyphs.
spec fn Input.has_just(self, findings: [Finding], done: Size) -> Bool {
  every category: Text {
    every at: Size {
      is_found_at(findings, category, at) == any end in 1..=done { @recognizes(category, at, end) }
    }
  }
}

// Whether the attempts are exactly those that the first `done` glyphs end with.
spec fn Input.leads_to(self, attempts: Attempts, done: Int) -> Bool {
  every attempt: Attempt {
    every from: Int { attempts.has(attempt, from) == @reaches(from, done, attempt) }
  }
}

// Whether the fragments are exactly the unfinished words that may have a gap at the line's end.
spec fn Input.carries_just(self, fragments: Fragments) -> Bool {
  every next: Attempt {
    fragments.attempts.has(next) == any attempt: Attempt {
      @reaches(Int.max_value(), @line.size, attempt)
        and is_carried(attempt, next)
        and @spends(attempt, @line.size, next.spent)
    }
  }
}

// Whether the character `at` is in a word of this category that ends just before the glyph `end`,
// reaches outside each innocent word, and yet would have every letter left to read.
spec fn Input.overrules(self, category: Text, at: Int, end: Size) -> Bool {
  opaque

  @line.get(end - 1) is some(last) and at < last.to and any from: Int {
    from <= at and not @innocents.excuses(from, last.to) and any attempt: Attempt {
      @reaches(from, end, attempt)
        and attempt.cover is :every_letter
        and @finishes_category(attempt, end, category)
    }
  }
}

// Whether the findings are exactly such words that end in the first `done` glyphs.
spec fn Input.overrules_just(self, findings: [Finding], done: Size) -> Bool {
  every category: Text {
    every at: Size {
      is_found_at(findings, category, at) == any end in 1..=done { @overrules(category, at, end) }
    }
  }
}

// ## From one glyph to the next

spec fn CompleteWords.has(self, letters: Text, began_in_name: Bool, word: Text) -> Bool {
  @by_attempt.get((letters, began_in_name)) is some(words) and words.has(word)
}

spec fn CompleteWords.spends(self, attempt: Attempt, spent: [Text]) -> Bool {
  is_in_order(spent) and every word: Text {
    spent.has(word)
      == (attempt.spent.has(word) or @has(attempt.letters, attempt.began_in_name, word))
  }
}

// Whether these are just the words that the attempts make complete before the glyph `end`.
spec fn CompleteWords.are_of(self, attempts: Attempts, input: Input, end: Size) -> Bool {
  every letters: Text {
    every began_in_name: Bool {
      every word: Text {
        @has(letters, began_in_name, word)
          == (is_gap_at(input.line, end) and any attempt, _ in attempts.starts {
            attempt.is_complete(input, end) and attempt.cuts_short(letters, began_in_name, word)
          })
      }
    }
  }
}

proof fn spends_alike(input: Input, attempts: Attempts, end: Size, complete: CompleteWords) {
  require input.leads_to(attempts, end), complete.are_of(attempts, input, end)
  claim every was: Attempt {
    every now: Attempt {
      complete.spends(was, now.spent) == input.spends(was, end, now.spent)
    }
  }

  prove every attempt: Attempt {
    attempts.starts.has(attempt) == input.reaches(Int.max_value(), end, attempt)
  }

  prove every letters: Text {
    every began_in_name: Bool {
      every word: Text {
        complete.has(letters, began_in_name, word)
          == input.has_complete(end, letters, began_in_name, word)
      }
    }
  }
}

// Whether an attempt from the character `start` finishes a word of this category with the glyph
// `last`, or one that overrules innocent words.
spec fn Input.ends_word(
  self,
  attempt: Attempt,
  start: Int,
  last: Size,
  category: Text,
  only_overruling: Bool,
) -> Bool {
  overrules = attempt.cover is :every_letter and not @innocents.excuses(start, @line[last].to)
  @finishes_category(attempt, last + 1, category) and (overrules or not only_overruling)
}

// Whether these are just the words that the attempts finish with the glyph `last`.
spec fn Attempts.finish_just(self, words: [FinishedWord], input: Input, last: Size) -> Bool {
  every category: Text {
    every at: Size {
      every only_overruling: Bool {
        has_word(words, category, at, only_overruling) == any attempt, start in @starts {
          start <= at and input.ends_word(attempt, start, last, category, only_overruling)
        }
      }
    }
  }
}

// Whether the word is of this category, and begins at the character `at` or earlier.
spec fn FinishedWord.includes(self, category: Text, at: Int, only_overruling: Bool) -> Bool {
  @entry.category == category and @start <= at and (@overrules or not only_overruling)
}

spec fn has_word(words: [FinishedWord], category: Text, at: Int, only_overruling: Bool) -> Bool {
  any word in words { word.includes(category, at, only_overruling) }
}

spec fn Found.ends_by(self, to: Int) -> Bool {
  (every word in @findings { word.to <= to }) and every word in @overrules { word.to <= to }
}

spec fn Found.has(self, category: Text, at: Int, only_overruling: Bool) -> Bool {
  if only_overruling {
    is_found_at(@overrules, category, at)
  } else {
    is_found_at(@findings, category, at)
  }
}

// Whether it has gained exactly these words, which all end at the character `to`.
spec fn Found.has_gained(self, before: Found, words: [FinishedWord], to: Int) -> Bool {
  every category: Text {
    every at: Size {
      every only_overruling: Bool {
        is_new = at < to and has_word(words, category, at, only_overruling)
        @has(category, at, only_overruling) == (before.has(category, at, only_overruling) or is_new)
      }
    }
  }
}

proof fn finishes_just(
  input: Input,
  attempts: Attempts,
  last: Size,
  words: [FinishedWord],
  category: Text,
  at: Size,
) {
  require last < input.line.size, input.leads_to(attempts, last + 1)
  require attempts.finish_just(words, input, last)

  spec is_before_end = at < input.line[last].to

  claim input.recognizes(category, at, last + 1)
    == (is_before_end and has_word(words, category, at, false))
  claim input.overrules(category, at, last + 1)
    == (is_before_end and has_word(words, category, at, true))

  prove has_word(words, category, at, false) == any attempt, start in attempts.starts {
    start <= at and input.finishes_category(attempt, last + 1, category)
  }

  prove has_word(words, category, at, true) == any attempt, start in attempts.starts {
    start <= at and input.ends_word(attempt, start, last, category, true)
  }

  prove every attempt, start in attempts.starts { input.reaches(start, last + 1, attempt) }
}

proof fn adds_recognized(
  input: Input,
  attempts: Attempts,
  done: Size,
  words: [FinishedWord],
  before: Found,
  after: Found,
) {
  require done < input.line.size, input.leads_to(attempts, done + 1)
  require attempts.finish_just(words, input, done)
  require after.has_gained(before, words, input.line[done].to)
  require input.has_just(before.findings, done)
  claim input.has_just(after.findings, done + 1)

  prove every category: Text {
    every at: Size {
      after.has(category, at, false)
        == (before.has(category, at, false) or input.recognizes(category, at, done + 1))
    }
  } by {
    finishes_just(input, attempts, done, words, category, at)
  }
}

proof fn adds_overruling(
  input: Input,
  attempts: Attempts,
  done: Size,
  words: [FinishedWord],
  before: Found,
  after: Found,
) {
  require done < input.line.size, input.leads_to(attempts, done + 1)
  require attempts.finish_just(words, input, done)
  require after.has_gained(before, words, input.line[done].to)
  require input.overrules_just(before.overrules, done)
  claim input.overrules_just(after.overrules, done + 1)

  prove every category: Text {
    every at: Size {
      after.has(category, at, true)
        == (before.has(category, at, true) or input.overrules(category, at, done + 1))
    }
  } by {
    finishes_just(input, attempts, done, words, category, at)
  }
}

// ## What a player can count on

// A blocked word that's typed in one piece, in any lookalikes, is recognized whatever is around it,
// or if it's a standalone entry, wherever it stands as a word of its own. It starts at the glyph
// `first`, and `prefixes` spells it out, as in "", "a", "as" and "ass".
pub proof fn a_word_in_one_piece_is_recognized(
  input: Input,
  first: Size,
  prefixes: [Text],
  entry: Entry,
  at: Size,
) {
  spec size = prefixes.size - 1

  require size > 0, first + size <= input.line.size, input.spells_out(first, prefixes)
  require input.lists.entries_of_spelling(prefixes[size]).has(entry)
  require entry.kind is :anywhere
    or (input.can_have_gaps(first) and can_end_word(input.line, first + size))
  require not input.is_all_digits(first, size), not is_digits(prefixes[size])
  require input.line[first].from <= at < input.line[first + size - 1].to

  spec end = first + size
  claim input.recognizes(entry.category, at, end)

  reaches_each_prefix(input, first, prefixes, at, size)
}

spec fn Input.spells_out(self, first: Size, prefixes: [Text]) -> Bool {
  prefixes[0] == "" and every i in 1..prefixes.size {
    @lists.has_spelling_that_starts(prefixes[i]) and any reading in @line[first + i - 1].readings {
      prefixes[i] == "{prefixes[i - 1]}{reading}"
    }
  }
}

spec fn Input.is_all_digits(self, first: Size, size: Int) -> Bool {
  every i in first..first + size { @line[i].kind is :digit }
}

spec fn Input.cover_of(self, first: Size, size: Int) -> Cover {
  if size <= 0 { return :every_letter }
  glyph = @line.get(first + size - 1) else return :too_few
  @cover_of(first, size - 1).with_new_letter(@innocents.includes(glyph.from))
}

proof fn reaches_each_prefix(input: Input, first: Size, prefixes: [Text], at: Size, size: Size) {
  require 0 < size < prefixes.size, first + prefixes.size - 1 <= input.line.size
  require input.spells_out(first, prefixes), input.line[first].from <= at

  spec shape = if input.can_have_gaps(first) { Shape.unbroken } else { Shape.inside_word }
  claim input.reaches(at, first + size, Attempt {
    letters: prefixes[size],
    shape,
    digits: Digits {
      is_mere_number: input.is_all_digits(first, size),
      is_in_longer_number: input.line[first].continues_number
        and every i in 1..=size { is_digits(prefixes[i]) },
    },
    cover: input.cover_of(first, size),
  })

  if size > 1 { reaches_each_prefix(input, first, prefixes, at, size - 1) }
}

// A word with gaps never begins in the middle of a word, or at the end of a contraction.
pub proof fn gaps_need_a_word_start(input: Input, from: Int, end: Size, attempt: Attempt) {
  require input.earlier.attempts.is_empty()
  require input.reaches(from, end, attempt), attempt.shape is not :inside_word
  claim any first, glyph in input.line {
    first < end and glyph.from <= from and input.can_have_gaps(first)
  }

  if end > 0 {
    prove every was: Attempt {
      if input.reaches(from, end - 1, was) and was.shape is not :inside_word {
        any first, glyph in input.line {
          first < end and glyph.from <= from and input.can_have_gaps(first)
        }
      }
    } by {
      gaps_need_a_word_start(input, from, end - 1, was)
    }
  }
}

// Whether these are the same line and lists, except that some entries of `narrow` are standalone.
spec fn is_narrowed(narrow: Input, wide: Input) -> Bool {
  identical(narrow, Input { ..wide, lists: narrow.lists }) and every letters: Text {
    entries = wide.lists.entries_of_spelling(letters)
    narrow.lists.has_spelling_that_starts(letters) == wide.lists.has_spelling_that_starts(letters)
      and narrow.lists.has_spelling(letters) == wide.lists.has_spelling(letters)
      and every entry in narrow.lists.entries_of_spelling(letters) {
        entries.has(entry) or entries.has(Entry { ..entry, kind: :anywhere })
      }
  }
}

// A standalone entry finds nothing, and overrules no innocent word, where a BLOCK entry wouldn't.
pub proof fn narrowing_finds_no_more(
  narrow: Input,
  wide: Input,
  category: Text,
  at: Size,
  end: Size,
) {
  require is_narrowed(narrow, wide), end <= wide.line.size

  claim if narrow.recognizes(category, at, end) { wide.recognizes(category, at, end) }
  claim if narrow.overrules(category, at, end) { wide.overrules(category, at, end) }

  prove every from: Int {
    every attempt: Attempt {
      if narrow.reaches(from, end, attempt) { wide.reaches(from, end, attempt) }
    }
  } by {
    reaches_if_narrowed(narrow, wide, from, end, attempt)
  }
}

proof fn reaches_if_narrowed(narrow: Input, wide: Input, from: Int, end: Size, attempt: Attempt) {
  require is_narrowed(narrow, wide)
  claim narrow.reaches(from, end, attempt) == wide.reaches(from, end, attempt)

  if end > 0 {
    prove every start: Int {
      every was: Attempt {
        narrow.reaches(start, end - 1, was) == wide.reaches(start, end - 1, was)
      }
    } by {
      reaches_if_narrowed(narrow, wide, start, end - 1, was)
    }

    prove every letters: Text {
      every began_in_name: Bool {
        every word: Text {
          narrow.has_complete(end - 1, letters, began_in_name, word)
            == wide.has_complete(end - 1, letters, began_in_name, word)
        }
      }
    }

    prove every was: Attempt {
      narrow.spends(was, end - 1, attempt.spent) == wide.spends(was, end - 1, attempt.spent)
    }
  }
}
