// Finds what each entry does to a line by itself. An attempt goes the same way whatever else is
// listed, so one pass serves for all of them.
part of scanning

// The copy for a reader who blocks everything. With it comes each entry that would mask something
// if it were the only blocked one, and the findings that the sender would then be told of.
pub fn scan_by_entry(lists: Lists, text: Str) -> (Text, List<(Entry, List<Finding>)>) {
  claim result.0 == scan(lists, text).0.text_for(Settings())

  // Each character that's changed is put down to some entry.
  claim every at, char in text.char_list() {
    result.0.char_list().get(at) == char or is_put_down(result.1, at)
  }

  (scanned, _) = scan(lists, text)
  nothing_earlier = Fragments()
  input = Input(lists, text, nothing_earlier)
  all_found = find_by_entry(input)
  prove every at: Size {
    if scanned.masks(at) {
      any _, found in all_found.by_entry { found.masks(input, at) }
    }
  } by {
    is_masked_alone(input, scanned, all_found, at)
  }

  var by_entry = List<(Entry, List<Finding>)>()
  for entry, found in all_found.by_entry {
    invariant every done, own in all_found.by_entry {
      every at: Size {
        if not _rest.has(done) and own.masks(input, at) { is_put_down(by_entry, at) }
      }
    }

    alone =
      Scanned(copy input.typed, found.findings, copy input.innocents.is_listed, found.overrules)
    withheld = alone.withheld_from([Settings()])
    proof masking.withholds_what_it_masks(alone)
    if not withheld.is_empty() { by_entry.push((entry, withheld)) }
  }

  (scanned.text_for(Settings()), by_entry)
}

// What a scan would find if one entry were the only blocked one.
type Found { findings: List<Finding> = [], overrules: List<Finding> = [] }
  claim masking.are_among(@overrules, @findings)

fn Found.add(edit self, finding: Finding, does_overrule: Bool) {
  proved require @ends_by(finding.to)
  claim @ends_by(finding.to)
  claim every category: Text {
    every at: Size {
      every only_overruling: Bool {
        is_new = is_found_at([finding], category, at) and (does_overrule or not only_overruling)
        @has(category, at, only_overruling)
          == ((old self).has(category, at, only_overruling) or is_new)
      }
    }
  }

  add_finding(edit @findings, finding)
  if does_overrule { add_finding(edit @overrules, finding) }
}

// Only the entries that have found something.
type AllFound { by_entry: Map<Entry, Found> = Map() }

// Adds a word for each of these entries, from the character `start` to the character `to`.
fn AllFound.add(edit self, entries: [Entry], start: Int, to: Size, does_overrule: Bool) {
  proved require @ends_by(to)
  claim @ends_by(to)
  claim @keeps(old self) and @has_words(entries, start, to, does_overrule)

  for done, entry in entries {
    invariant @ends_by(to)
      and @keeps(old self)
      and @has_words(entries[..done], start, to, does_overrule)

    @by_entry.get_or_insert(entry, Found {})
      .add(finding_of(entry.category, start, to), does_overrule)
  }
}

fn find_by_entry(input: Input) -> AllFound {
  proved require glyphs.are_in_order(input.line, input.typed.size)
  proved require input.innocents.is_listed.size == input.typed.size,
    input.earlier.attempts.is_empty()
  claim result.has_all(input, input.line.size)

  line = input.line
  var attempts = Attempts {}, found = AllFound {}
  for at in 0..line.size {
    // The claim above holds of the glyphs so far.
    invariant input.leads_to(attempts, at) and found.has_all(input, at)
    invariant if at == 0 { found.by_entry.is_empty() } else { found.ends_by(line[at - 1].to) }

    attempts = attempts.after_glyph_at(input, at)

    spec before = found
    found.add_finished(attempts, input, at)
    proof gains_all(input, attempts, at, before, found)
  }

  found
}

// Adds the words that end with the glyph `last`.
fn AllFound.add_finished(edit self, attempts: Attempts, input: Input, last: Size) {
  proved require last < input.line.size and @ends_by(input.line[last].to)
  claim @ends_by(input.line[last].to) and @keeps(old self)
  claim every attempt, start in attempts.starts { @has_finished(input, attempt, start, last) }

  to = input.line[last].to
  can_end_split = attempts.can_end_split(input.line, last + 1)
  for attempt, start in attempts.starts {
    invariant @ends_by(to) and @keeps(old self)
    invariant every done, began in attempts.starts {
      _rest.has(done) or @has_finished(input, done, began, last)
    }

    if attempt.shape is :split and not can_end_split { continue }
    entries = attempt.finished_entries(input, last + 1)
    @add(entries, start, to, attempt.overrules(input.innocents, start, to))
  }
}

// Whether the word that it finishes is masked even where it's in an innocent one.
fn Attempt.overrules(self, innocents: Innocents, start: Int, to: Size) -> Bool {
  @cover is :every_letter and not innocents.excuses(start, to)
}
