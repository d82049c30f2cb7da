// The terms and lemmas that the claims in scan_entries use. None of this runs.
part of scanning

pub spec fn is_put_down(by_entry: [(Entry, List<Finding>)], at: Int) -> Bool {
  any (_, findings) in by_entry { masking.is_in_any(findings, at) }
}

spec fn FoundByEntry.ends_by(self, to: Int) -> Bool {
  every _, found in @entries { found.ends_by(to) }
}

spec fn FoundByEntry.has(self, category: Text, at: Int, only_overruling: Bool) -> Bool {
  any _, found in @entries { found.has(category, at, only_overruling) }
}

// Whether it has all that it had before, and these words, which end at the character `to`.
spec fn FoundByEntry.has_gained(
  self,
  before: FoundByEntry,
  words: [FinishedWord],
  to: Int,
) -> Bool {
  every category: Text {
    every at: Size {
      every only_overruling: Bool {
        is_new = at < to and has_word(words, category, at, only_overruling)
        if before.has(category, at, only_overruling) or is_new {
          @has(category, at, only_overruling)
        }
      }
    }
  }
}

// Whether some entry has each thing that was found.
spec fn FoundByEntry.has_all(self, found: Found) -> Bool {
  every category: Text {
    every at: Size {
      every only_overruling: Bool {
        if found.has(category, at, only_overruling) { @has(category, at, only_overruling) }
      }
    }
  }
}

spec fn Found.masks(self, input: Input, at: Int) -> Bool {
  masking.is_masked_at(input.typed, @findings, input.innocents.is_listed, @overrules, at)
}

spec fn FoundByEntry.masks(self, input: Input, at: Int) -> Bool {
  any _, found in @entries { found.masks(input, at) }
}

proof fn is_masked_alone(input: Input, found: Found, by_entry: FoundByEntry, at: Size) {
  require by_entry.has_all(found), found.masks(input, at)
  claim by_entry.masks(input, at)

  prove every word in found.findings {
    if word.from <= at < word.to {
      found.has(word.category, at, false) and by_entry.has(word.category, at, false)
    }
  }

  prove every word in found.overrules {
    if word.from <= at < word.to {
      found.has(word.category, at, true) and by_entry.has(word.category, at, true)
    }
  }
}

proof fn finds_alike(input: Input, one: Scanned, other: Scanned) {
  spec size = input.line.size

  require input.has_just(one.found(), size), input.overrules_just(one.overruling(), size)
  require input.has_just(other.found(), size), input.overrules_just(other.overruling(), size)

  claim masking.find_alike(one.found(), other.found())
  claim masking.find_alike(one.overruling(), other.overruling())
}
