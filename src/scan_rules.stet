// The terms that the scan's claims use. None of this runs.
part of scanning

// ## Reading one glyph

spec fn adds_one_of(attempt: Attempt, readings: [Char], next: Attempt) -> Bool {
  any reading in readings { next.letters == "{attempt.letters}{reading}" }
}

// The glyph is the next letter of some blocked word.
spec fn is_extension(lists: Lists, attempt: Attempt, glyph: Glyph, next: Attempt) -> Bool {
  adds_one_of(attempt, glyph.readings, next)
    and lists.has_spelling_that_starts(next.letters)
    and next.shape == (if attempt.shape is :after_gap { :split } else { attempt.shape })
    and next.is_number == (attempt.is_number and glyph.kind is :digit)
}

// The glyph is the first letter of one.
spec fn is_beginning(lists: Lists, glyph: Glyph, can_have_gaps: Bool, next: Attempt) -> Bool {
  shape: Shape = if can_have_gaps { :unbroken } else { :inside_word }
  is_extension(lists, Attempt { letters: "", shape, is_number: true }, glyph, next)
}

// The glyph is the attempt's next letter, a gap in it, or its last letter again.
spec fn is_step(
  lists: Lists,
  attempt: Attempt,
  glyph: Glyph,
  starts_word: Bool,
  next: Attempt,
) -> Bool {
  if is_extension(lists, attempt, glyph, next) { return true }
  if glyph.kind is :symbol { return is_gap(attempt, next) }
  attempt.is_stretched_by(glyph, starts_word)
    and next == Attempt { ..attempt, is_number: attempt.is_number and glyph.kind is :digit }
}

spec fn is_gap(attempt: Attempt, next: Attempt) -> Bool {
  attempt.shape is not :inside_word and next == Attempt { ..attempt, shape: :after_gap }
}

// Whether the attempt is among these, from this character or an earlier one.
spec fn Attempts.has(self, attempt: Attempt, from: Int) -> Bool {
  @starts.get(attempt) is some(start) and start.first <= from
}

// ## What a scan returns

// Whether each category's findings are the characters of the words recognized so far, and no more.
spec fn has_just_recognized(findings: [Finding]) -> Bool {
  every category: Text {
    every at: Size {
      is_found_at(findings, category, at) == any add_finding(_, word) returned _ {
        word.category == category and word.from <= at < word.to
      }
    }
  }
}

// Whether the listed innocent words are protected, except where they'd show a whole recognized
// word.
spec fn keeps_innocents(is_protected: [Bool], listed: Innocents, line: [Glyph]) -> Bool {
  is_protected.size == listed.is_protected.size and every at, is_listed in listed.is_protected {
    is_overruled = any finding_of returned word {
      word.from <= at < word.to and listed.is_cover_for(word, line)
    }

    is_protected[at] == (is_listed and not is_overruled)
  }
}
