// Finds what each entry does to a line by itself. An attempt goes the same way whatever else is
// listed, so one pass serves for all of them.
part of scanning

// The copy for a reader who blocks everything. With it comes each entry that would mask something
// if it were the only blocked one, and the findings that the sender would then be told of.
pub fn scan_by_entry(lists: Lists, text: Str) -> (Text, List<(Entry, List<Finding>)>) {
  claim result.0 == scan(lists, text).0.text_for(Settings())

  // Each character that's changed is put down to some entry.
  claim every at, char in text.char_list() {
    result.0.char_list().get(at) == char or is_put_down(result.1, at)
  }

  (scanned, _) = scan(lists, text)
  typed = text.char_list()
  line = glyphs.of(typed)
  innocents = innocence.find(lists, typed, line)
  all_found = find_by_entry(lists, typed, line, innocents)
  spec input = Input { lists, typed, line, listed: innocents, earlier: Fragments() }
  prove every at: Size {
    if scanned.masks(at) {
      any _, found in all_found.by_entry { found.masks(input, at) }
    }
  } by {
    is_masked_alone(input, scanned, all_found, at)
  }

  var by_entry = List<(Entry, List<Finding>)>()
  for entry, found in all_found.by_entry {
    invariant every done, own in all_found.by_entry {
      every at: Size {
        if not _rest.has(done) and own.masks(input, at) { is_put_down(by_entry, at) }
      }
    }

    alone = Scanned(copy typed, found.findings, copy innocents.is_listed, found.overrules)
    withheld = alone.withheld_from([Settings()])
    proof masking.withholds_what_it_masks(alone)
    if not withheld.is_empty() { by_entry.push((entry, withheld)) }
  }

  (scanned.text_for(Settings()), by_entry)
}

pub spec fn is_put_down(by_entry: [(Entry, List<Finding>)], at: Int) -> Bool {
  any (_, findings) in by_entry { masking.is_in_any(findings, at) }
}

// What a scan would find if one entry were the only blocked one.
type Found { findings: List<Finding> = [], overrules: List<Finding> = [] }
  claim masking.are_among(@overrules, @findings)

spec fn Found.ends_by(self, to: Int) -> Bool {
  (every word in @findings { word.to <= to }) and every word in @overrules { word.to <= to }
}

spec fn Found.has(self, category: Text, at: Int, only_overruling: Bool) -> Bool {
  if only_overruling {
    is_found_at(@overrules, category, at)
  } else {
    is_found_at(@findings, category, at)
  }
}

fn Found.add(edit self, finding: Finding, does_overrule: Bool) {
  proved require @ends_by(finding.to)
  claim @ends_by(finding.to)
  claim every category: Text {
    every at: Size {
      every only_overruling: Bool {
        is_new = is_found_at([finding], category, at) and (does_overrule or not only_overruling)
        @has(category, at, only_overruling)
          == ((old self).has(category, at, only_overruling) or is_new)
      }
    }
  }

  add_finding(edit @findings, finding)
  if does_overrule { add_finding(edit @overrules, finding) }
}

type AllFound { by_entry: Map<Entry, Found> = Map() }

spec fn AllFound.ends_by(self, to: Int) -> Bool {
  every _, found in @by_entry { found.ends_by(to) }
}

spec fn AllFound.has(self, category: Text, at: Int, only_overruling: Bool) -> Bool {
  any _, found in @by_entry { found.has(category, at, only_overruling) }
}

// Adds a word for each of these entries, from the character `start` to the character `to`.
fn AllFound.add(edit self, entries: [Entry], start: Int, to: Size, does_overrule: Bool) {
  proved require @ends_by(to)
  claim @ends_by(to)
  claim @keeps(old self) and @has_words(entries, start, to, does_overrule)

  for done, entry in entries {
    invariant @ends_by(to)
      and @keeps(old self)
      and @has_words(entries[..done], start, to, does_overrule)

    @by_entry.get_or_insert(entry, Found {})
      .add(finding_of(entry.category, start, to), does_overrule)
  }
}

spec fn AllFound.keeps(self, before: AllFound) -> Bool {
  every category: Text {
    every at: Size {
      every only_overruling: Bool {
        if before.has(category, at, only_overruling) { @has(category, at, only_overruling) }
      }
    }
  }
}

spec fn AllFound.has_words(
  self,
  entries: [Entry],
  start: Int,
  to: Int,
  does_overrule: Bool,
) -> Bool {
  every entry in entries {
    every at: Size {
      if start <= at < to {
        @has(entry.category, at, false) and (not does_overrule or @has(entry.category, at, true))
      }
    }
  }
}

// Whether it has all that the rules find in the first `done` glyphs.
spec fn AllFound.has_all(self, input: Input, done: Size) -> Bool {
  every category: Text {
    every at: Size {
      every end in 1..=done {
        (not input.recognizes(category, at, end) or @has(category, at, false))
          and (not input.overrules(category, at, end) or @has(category, at, true))
      }
    }
  }
}

fn find_by_entry(lists: Lists, typed: [Char], line: [Glyph], innocents: Innocents) -> AllFound {
  spec input = Input { lists, typed, line, listed: innocents, earlier: Fragments() }
  proved require glyphs.are_in_order(line, typed.size), innocents.is_listed.size == typed.size
  claim result.has_all(input, line.size)

  var attempts = Attempts {}, found = AllFound {}
  for at in 0..line.size {
    invariant input.leads_to(attempts, at) and found.has_all(input, at)
    invariant if at == 0 { found.by_entry.is_empty() } else { found.ends_by(line[at - 1].to) }

    attempts = attempts.after_glyph_at(at, lists, typed, line, innocents)
    prove input.leads_to(attempts, at + 1)

    spec before = found
    found.add_finished(attempts, at, lists, line, innocents)
    proof gains_all(input, attempts, at, before, found)
  }

  found
}

// Adds the words that end with the glyph `last`.
fn AllFound.add_finished(
  edit self,
  attempts: Attempts,
  last: Size,
  lists: Lists,
  line: [Glyph],
  innocents: Innocents,
) {
  proved require last < line.size and @ends_by(line[last].to)
  claim @ends_by(line[last].to) and @keeps(old self)
  claim every attempt, start in attempts.starts {
    entries = attempt.finished_entries(lists, line, last + 1, can_end_word(line, last + 1))
    @has_words(entries, start, line[last].to, attempt.overrules(innocents, start, line[last].to))
  }

  to = line[last].to
  can_end_split = attempts.has_split() and can_end_word(line, last + 1)
  for attempt, start in attempts.starts {
    invariant @ends_by(to) and @keeps(old self)
    invariant every done, began in attempts.starts {
      entries = done.finished_entries(lists, line, last + 1, can_end_split)
      _rest.has(done) or @has_words(entries, began, to, done.overrules(innocents, began, to))
    }

    entries = attempt.finished_entries(lists, line, last + 1, can_end_split)
    @add(entries, start, to, attempt.overrules(innocents, start, to))
  }

  prove every attempt, _ in attempts.starts {
    attempt.finished_entries(lists, line, last + 1, can_end_split)
      == attempt.finished_entries(lists, line, last + 1, can_end_word(line, last + 1))
  }
}

fn Attempt.overrules(self, innocents: Innocents, start: Int, to: Size) -> Bool {
  @cover is :every_letter and not innocents.excuses(start, to)
}

proof fn gains_all(
  input: Input,
  attempts: Attempts,
  done: Size,
  before: AllFound,
  after: AllFound,
) {
  require done < input.line.size, input.leads_to(attempts, done + 1)

  spec to = input.line[done].to

  require before.has_all(input, done), after.keeps(before)
  require every attempt, start in attempts.starts {
    after.has_words(
      input.finished_by(attempt, done + 1),
      start,
      to,
      attempt.overrules(input.listed, start, to),
    )
  }

  claim after.has_all(input, done + 1)

  prove every category: Text {
    every at: Size {
      if input.recognizes(category, at, done + 1) { after.has(category, at, false) }
    }
  }

  prove every category: Text {
    every at: Size {
      if input.overrules(category, at, done + 1) { after.has(category, at, true) }
    }
  }
}

proof fn is_masked_alone(input: Input, scanned: Scanned, all_found: AllFound, at: Size) {
  require input.has_just(scanned.found(), input.line.size)
  require input.overrules_just(scanned.overruling(), input.line.size)
  require all_found.has_all(input, input.line.size)
  require masking.is_masked_at(
    input.typed,
    scanned.found(),
    input.listed.is_listed,
    scanned.overruling(),
    at,
  )
  claim any _, found in all_found.by_entry { found.masks(input, at) }

  prove every word in scanned.found() {
    if word.from <= at < word.to {
      is_found_at(scanned.found(), word.category, at) and all_found.has(word.category, at, false)
    }
  }

  prove every word in scanned.overruling() {
    if word.from <= at < word.to {
      is_found_at(scanned.overruling(), word.category, at)
        and all_found.has(word.category, at, true)
    }
  }
}

spec fn Found.masks(self, input: Input, at: Int) -> Bool {
  masking.is_masked_at(input.typed, @findings, input.listed.is_listed, @overrules, at)
}
