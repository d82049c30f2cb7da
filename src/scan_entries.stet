// Finds what each entry does to a line by itself. An attempt goes the same way whatever else is
// listed, so one pass serves for all of them.
part of scanning

// The copy for a reader who blocks everything. With it comes each entry that would mask something
// if it were the only blocked one, and the findings that the sender would then be told of.
pub fn scan_by_entry(lists: Lists, text: Str) -> (Text, List<(Entry, List<Finding>)>) {
  claim if scan(lists, text) returns plain {
    if plain.0.text_for(Settings()) returns players_copy { result.0 == players_copy }
  }

  // Each character that's changed is put down to some entry.
  claim every at, char in text.char_list() {
    result.0.char_list().get(at) == char or is_put_down(result.1, at)
  }

  nothing_earlier = Fragments()
  input = Input(lists, text, nothing_earlier)
  outcome = search(input, by_entry: true)
  scanned = outcome.found.scanned(input)
  masked = scanned.text_for(Settings())

  // The rules leave no choice in what's found, so this copy is the one that `scan` gives.
  proof if scan(lists, text) returns plain {
    prove identical(input, input_of(lists, text, Fragments()))
    finds_alike(input, plain.0, scanned)
    masking.masks_alike(plain.0, scanned, text, Settings())
  }

  prove every at: Size {
    if scanned.masks(at) { outcome.by_entry.masks(input, at) }
  } by {
    is_masked_alone(input, outcome.found, outcome.by_entry, at)
  }

  (masked, outcome.by_entry.withheld(input))
}

// What a scan would find if one entry were the only blocked one, for each that has found something.
type FoundByEntry { entries: Map<Entry, Found> = Map() }

// Adds these words, which all end at the character `to`.
fn FoundByEntry.add_all(edit self, words: [FinishedWord], to: Size) {
  proved require @ends_by(to)
  claim @ends_by(to) and @has_gained(old self, words, to)

  for done, word in words {
    invariant @ends_by(to) and @has_gained(old self, words[..done], to)

    @entries.get_or_insert(word.entry, Found {}).add(word, to)
  }
}

// The entries that mask something, each with the findings that do it.
fn FoundByEntry.withheld(self, input: Input) -> List<(Entry, List<Finding>)> {
  claim every at: Size {
    if @masks(input, at) { is_put_down(result, at) }
  }

  var by_entry = List<(Entry, List<Finding>)>()
  for entry, found in @entries {
    invariant every done, own in @entries {
      every at: Size {
        if not _rest.has(done) and own.masks(input, at) { is_put_down(by_entry, at) }
      }
    }

    alone = found.scanned(input)
    withheld = alone.withheld_from([Settings()])
    proof masking.withholds_what_it_masks(alone)
    if not withheld.is_empty() { by_entry.push((entry, withheld)) }
  }

  by_entry
}
