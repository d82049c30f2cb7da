// Keeps a word that's complete from taking in what's past the next gap as more of its last letter.
//
// "kill" is also "kil" or "ki" with a stretched letter, and those attempts would go on to finish it
// again in "kill I". They can't just be dropped, since they may be on their way to another word. So
// as they cross the gap, they note that this one is spent.
part of scanning

// The spellings that are complete just before a gap. Each is kept under the letters of any attempt
// that lacks only its last letter, and under whether it began in a name. So what a name makes
// complete never cuts short a word that the lines spell out by themselves.
type CompleteWords { by_attempt: Map<(Text, Bool), List<Text>> = Map() }

// There are none unless the glyph `end` is a symbol, or is past the end of the line.
fn Attempts.complete_words(self, input: Input, end: Size) -> CompleteWords {
  claim result.are_of(self, input, end)

  var complete = CompleteWords {}
  if not glyphs.is_word_end(input.line, end) { return complete }
  for attempt, _ in @starts {
    invariant every letters: Text {
      every began_in_name: Bool {
        every word: Text {
          complete.has(letters, began_in_name, word) == any done, _ in @starts {
            not _rest.has(done)
              and done.is_complete(input, end)
              and done.cuts_short(letters, began_in_name, word)
          }
        }
      }
    }

    if attempt.is_complete(input, end) { complete.add(attempt) }
  }

  complete
}

fn CompleteWords.add(edit self, attempt: Attempt) {
  claim every letters: Text {
    every began_in_name: Bool {
      every word: Text {
        @has(letters, began_in_name, word)
          == ((old self).has(letters, began_in_name, word)
            or attempt.cuts_short(letters, began_in_name, word))
      }
    }
  }

  starts = without_last_letter(attempt.letters)
  for done, shorter in starts {
    invariant every letters: Text {
      every began_in_name: Bool {
        every word: Text {
          is_added = word == attempt.letters
            and began_in_name == attempt.began_in_name
            and starts[..done].has(letters)
          @has(letters, began_in_name, word)
            == ((old self).has(letters, began_in_name, word) or is_added)
        }
      }
    }

    @by_attempt.get_or_insert((shorter, attempt.began_in_name), []).push(attempt.letters)
  }
}

// Whether it's a word of its own if a gap comes next, whichever kind of entry it is.
fn Attempt.is_complete(self, input: Input, end: Size) -> Bool {
  @shape is :unbroken | :split
    and @can_be_entry(input.line, end)
    and input.lists.has_spelling(@letters)
}

// The spelling with one or more of the copies of its last letter left off. An i and an l count as
// one letter here, since "1 1" can be read as both.
fn without_last_letter(spelling: Str) -> List<Text> {
  var letters = spelling.char_list(), shorter = List<Text>()
  last = letters.last() else return shorter
  while letters.last() is some(end) and (end == last or (end, last) is ('i', 'l') | ('l', 'i')) {
    _ = letters.pop()
    shorter.push(Text.from_chars(letters))
  }

  shorter
}

expect without_last_letter("hell") == ["hel", "he"]
expect without_last_letter("fail") == ["fai", "fa"]

// What an attempt has spent once it has crossed the gap. These are in order, with no repeats, so
// that attempts with the same future are equal.
fn CompleteWords.spent_by(self, attempt: Attempt) -> List<Text> {
  claim every other: List<Text> { @spends(attempt, other) == (other == result) }

  var spent = copy attempt.spent
  if @by_attempt.get((attempt.letters, attempt.began_in_name)) is some(words) {
    spent.extend(words)
  }

  spent.sort()
  spent.dedup()
  prove @spends(attempt, spent)
  prove every other: List<Text> {
    if @spends(attempt, other) { other == spent }
  } by {
    same_members_sorted(other, spent, (a, b) => a < b)
  }

  spent
}

fn Attempt.spent_that_start(self, letters: Str) -> List<Text> {
  @spent.filter(word => word.starts_with(letters))
}
