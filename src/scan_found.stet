// Collects the words that a scan finishes, as findings.
part of scanning

// An entry that was read from the character `start`. If it `overrules`, it's masked even where it's
// in an innocent word.
data FinishedWord { entry: Entry, start: Int, overrules: Bool }

fn FinishedWord.finding(self, to: Size) -> Finding {
  began_earlier = @start == before_this_line
  from = if began_earlier { 0 } else { @start }
  Finding { category: @entry.category, from, to, began_earlier }
}

type Found { findings: List<Finding> = [], overrules: List<Finding> = [] }
  claim masking.are_among(@overrules, @findings)

// Adds these words, which all end at the character `to`.
fn Found.add_all(edit self, words: [FinishedWord], to: Size) {
  proved require @ends_by(to)
  claim @ends_by(to) and @has_gained(old self, words, to)

  for word in words { @add(word, to) }
}

fn Found.add(edit self, word: FinishedWord, to: Size) {
  proved require @ends_by(to)
  claim @ends_by(to)
  claim every category: Text {
    every at: Size {
      every only_overruling: Bool {
        is_new = at < to and word.includes(category, at, only_overruling)
        @has(category, at, only_overruling)
          == ((old self).has(category, at, only_overruling) or is_new)
      }
    }
  }

  add_finding(edit @findings, word.finding(to))
  if word.overrules { add_finding(edit @overrules, word.finding(to)) }
}

fn Found.scanned(self, input: Input) -> Scanned {
  Scanned(copy input.typed, copy @findings, copy input.innocents.is_listed, copy @overrules)
}

// Findings arrive in the order of their ends. Those of one category that overlap become one.
fn add_finding(edit findings: List<Finding>, take finding: Finding) {
  proved require every earlier in findings { earlier.to <= finding.to }
  claim every kept in findings { kept.to <= (old finding).to }

  // No character is lost from a category, and none is added but the new finding's.
  claim every category: Text {
    every at: Size {
      is_found_at(findings, category, at) == is_found_at(old findings + [old finding], category, at)
    }
  }

  while findings.find_last_where(earlier => earlier.category == finding.category) is some(last)
      and findings[last].to > finding.from {
    overlapped = findings.remove(last)
    finding.from = min(finding.from, overlapped.from)
    finding.began_earlier = finding.began_earlier or overlapped.began_earlier
  }

  findings.push(finding)
}
