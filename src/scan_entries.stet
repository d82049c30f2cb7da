// Finds what each entry does to a line by itself. An attempt goes the same way whatever else is
// listed, so one pass serves for all of them.
part of scanning

// What a scan would find if one entry were the only blocked one.
type Found { findings: List<Finding> = [], overrules: List<Finding> = [] }

fn Found.add(edit self, finding: Finding, does_overrule: Bool) {
  add_finding(edit @findings, finding)
  if does_overrule { add_finding(edit @overrules, finding) }
}

// Each entry that would mask something in the text if it were the only blocked one, with the
// findings that the sender would then be told of.
pub fn withheld_by_entry(lists: Lists, text: Str) -> List<(Entry, List<Finding>)> {
  typed = text.char_list()
  line = glyphs.of(typed)
  innocents = innocence.find(lists, typed, line)
  var by_entry = List<(Entry, List<Finding>)>()
  for entry, found in find_by_entry(lists, typed, line, innocents) {
    alone = Scanned(copy typed, found.findings, copy innocents.is_listed, found.overrules)
    withheld = alone.withheld_from([Settings()])
    if not withheld.is_empty() { by_entry.push((entry, withheld)) }
  }

  by_entry
}

fn find_by_entry(
  lists: Lists,
  typed: [Char],
  line: [Glyph],
  innocents: Innocents,
) -> Map<Entry, Found> {
  var attempts = Attempts {}, found = Map<Entry, Found>()
  for at, glyph in line {
    attempts = attempts.after_glyph_at(at, lists, typed, line, innocents)
    can_end_split = attempts.has_split() and can_end_word(line, at + 1)
    for attempt, start in attempts.starts {
      for entry in attempt.finished_entries(lists, line, at + 1, can_end_split) {
        does_overrule = attempt.cover is :every_letter and not innocents.excuses(start, glyph.to)
        found.get_or_insert(entry, Found {})
          .add(finding_of(entry.category, start, glyph.to), does_overrule)
      }
    }
  }

  found
}
