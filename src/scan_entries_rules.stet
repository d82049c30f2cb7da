// The terms and lemmas that the claims in scan_entries use. None of this runs.
part of scanning

pub spec fn is_put_down(by_entry: [(Entry, List<Finding>)], at: Int) -> Bool {
  any (_, findings) in by_entry { masking.is_in_any(findings, at) }
}

spec fn Found.ends_by(self, to: Int) -> Bool {
  (every word in @findings { word.to <= to }) and every word in @overrules { word.to <= to }
}

spec fn Found.has(self, category: Text, at: Int, only_overruling: Bool) -> Bool {
  if only_overruling {
    is_found_at(@overrules, category, at)
  } else {
    is_found_at(@findings, category, at)
  }
}

spec fn AllFound.ends_by(self, to: Int) -> Bool {
  every _, found in @by_entry { found.ends_by(to) }
}

spec fn AllFound.has(self, category: Text, at: Int, only_overruling: Bool) -> Bool {
  any _, found in @by_entry { found.has(category, at, only_overruling) }
}

spec fn AllFound.keeps(self, before: AllFound) -> Bool {
  every category: Text {
    every at: Size {
      every only_overruling: Bool {
        if before.has(category, at, only_overruling) { @has(category, at, only_overruling) }
      }
    }
  }
}

spec fn AllFound.has_words(
  self,
  entries: [Entry],
  start: Int,
  to: Int,
  does_overrule: Bool,
) -> Bool {
  every entry in entries {
    every at: Size {
      if start <= at < to {
        @has(entry.category, at, false) and (not does_overrule or @has(entry.category, at, true))
      }
    }
  }
}

// Whether it has each word that the attempt finishes with the glyph `last`.
spec fn AllFound.has_finished(
  self,
  input: Input,
  attempt: Attempt,
  start: Int,
  last: Size,
) -> Bool {
  to = input.line[last].to
  every entry: Entry {
    not input.finishes(attempt, last + 1, entry)
      or @has_words([entry], start, to, attempt.overrules(input.innocents, start, to))
  }
}

// Whether it has all that the rules find in the first `done` glyphs.
spec fn AllFound.has_all(self, input: Input, done: Size) -> Bool {
  every category: Text {
    every at: Size {
      every end in 1..=done {
        (not input.recognizes(category, at, end) or @has(category, at, false))
          and (not input.overrules(category, at, end) or @has(category, at, true))
      }
    }
  }
}

spec fn Found.masks(self, input: Input, at: Int) -> Bool {
  masking.is_masked_at(input.typed, @findings, input.innocents.is_listed, @overrules, at)
}

proof fn gains_all(
  input: Input,
  attempts: Attempts,
  done: Size,
  before: AllFound,
  after: AllFound,
) {
  require done < input.line.size, input.leads_to(attempts, done + 1)

  require before.has_all(input, done), after.keeps(before)
  require every attempt, start in attempts.starts {
    after.has_finished(input, attempt, start, done)
  }

  claim after.has_all(input, done + 1)

  prove every category: Text {
    every at: Size {
      if input.recognizes(category, at, done + 1) { after.has(category, at, false) }
    }
  }

  prove every category: Text {
    every at: Size {
      if input.overrules(category, at, done + 1) { after.has(category, at, true) }
    }
  }
}

proof fn is_masked_alone(input: Input, scanned: Scanned, all_found: AllFound, at: Size) {
  require input.has_just(scanned.found(), input.line.size)
  require input.overrules_just(scanned.overruling(), input.line.size)
  require all_found.has_all(input, input.line.size)
  require masking.is_masked_at(
    input.typed,
    scanned.found(),
    input.innocents.is_listed,
    scanned.overruling(),
    at,
  )
  claim any _, found in all_found.by_entry { found.masks(input, at) }

  prove every word in scanned.found() {
    if word.from <= at < word.to {
      is_found_at(scanned.found(), word.category, at) and all_found.has(word.category, at, false)
    }
  }

  prove every word in scanned.overruling() {
    if word.from <= at < word.to {
      is_found_at(scanned.overruling(), word.category, at)
        and all_found.has(word.category, at, true)
    }
  }
}
