// The terms that the scan's claims use. None of this runs.
part of scanning

// ## Reading one glyph

spec fn adds_one_of(attempt: Attempt, readings: [Char], next: Attempt) -> Bool {
  any reading in readings { next.letters == "{attempt.letters}{reading}" }
}

// The glyph is the next letter of some blocked word.
spec fn is_extension(lists: Lists, attempt: Attempt, glyph: Glyph, next: Attempt) -> Bool {
  adds_one_of(attempt, glyph.readings, next)
    and lists.has_spelling_that_starts(next.letters)
    and next.shape == (if attempt.shape is :after_gap { :split } else { attempt.shape })
    and next.is_number == (attempt.is_number and glyph.kind is :digit)
}

// The glyph is the first letter of one.
spec fn is_beginning(lists: Lists, glyph: Glyph, can_have_gaps: Bool, next: Attempt) -> Bool {
  shape: Shape = if can_have_gaps { :unbroken } else { :inside_word }
  is_extension(lists, Attempt { letters: "", shape, is_number: true }, glyph, next)
}

// The glyph is the attempt's next letter, a gap in it, or its last letter again.
spec fn is_step(
  lists: Lists,
  attempt: Attempt,
  glyph: Glyph,
  starts_word: Bool,
  next: Attempt,
) -> Bool {
  if is_extension(lists, attempt, glyph, next) { return true }
  if glyph.kind is :symbol { return is_gap(attempt, next) }
  attempt.is_stretched_by(glyph, starts_word)
    and next == Attempt { ..attempt, is_number: attempt.is_number and glyph.kind is :digit }
}

spec fn is_gap(attempt: Attempt, next: Attempt) -> Bool {
  attempt.shape is not :inside_word and next == Attempt { ..attempt, shape: :after_gap }
}

// Whether the attempt is among these, from this character or an earlier one.
spec fn Attempts.has(self, attempt: Attempt, from: Int) -> Bool {
  @starts.get(attempt) is some(start) and start.first <= from
}

// ## Reading a line

data Input { lists: Lists, typed: List<Char>, line: List<Glyph>, earlier: Fragments }

// Whether the glyphs just before `end` can be read as this attempt, beginning at the character
// `from` or earlier, which may be in an earlier line.
spec fn Input.reaches(self, from: Int, end: Int, attempt: Attempt) -> Bool {
  if end <= 0 {
    return @earlier.attempts.has(attempt) and from >= before_this_line
  }

  glyph = @line.get(end - 1) else return false
  starts_word = end == 1 or @line[end - 2].kind is :symbol
  can_have_gaps = starts_word and not glyphs.starts_contraction_end(@typed, @line, end - 1)
  if glyph.from <= from and is_beginning(@lists, glyph, can_have_gaps, attempt) { return true }
  any was: Attempt {
    @reaches(from, end - 1, was) and is_step(@lists, was, glyph, starts_word, attempt)
  }
}

// Whether the character `at` is in a word of this category that ends just before the glyph `end`.
spec fn Input.recognizes(self, category: Text, at: Int, end: Size) -> Bool {
  @line.get(end - 1) is some(last) and at < last.to and any attempt: Attempt {
    @reaches(at, end, attempt) and attempt.finished_categories(@lists, @line, end).has(category)
  }
}

// Whether the findings are exactly the words that end in the first `done` glyphs.
spec fn Input.has_just(self, findings: [Finding], done: Size) -> Bool {
  every category: Text {
    every at: Size {
      is_found_at(findings, category, at) == any end in 1..=done { @recognizes(category, at, end) }
    }
  }
}

// Whether the attempts are exactly those that the first `done` glyphs end with.
spec fn Input.leads_to(self, attempts: Attempts, done: Int) -> Bool {
  every attempt: Attempt {
    every from: Int { attempts.has(attempt, from) == @reaches(from, done, attempt) }
  }
}

spec fn has_word(words: [(Text, Start)], category: Str, from: Int) -> Bool {
  any word in words { word.0 == category and word.1.first <= from }
}

// Whether the findings have gained exactly these words, which all end at the character `to`.
spec fn adds_just(before: [Finding], after: [Finding], words: [(Text, Start)], to: Int) -> Bool {
  every category: Text {
    every at: Size {
      is_found_at(after, category, at)
        == (is_found_at(before, category, at) or (at < to and has_word(words, category, at)))
    }
  }
}

// Whether the listed innocent words are protected, except where they'd show a whole recognized
// word.
spec fn keeps_innocents(is_protected: [Bool], listed: Innocents, line: [Glyph]) -> Bool {
  is_protected.size == listed.is_protected.size and every at, is_listed in listed.is_protected {
    is_overruled = any finding_of returned word {
      word.from <= at < word.to and listed.is_cover_for(word, line)
    }

    is_protected[at] == (is_listed and not is_overruled)
  }
}
