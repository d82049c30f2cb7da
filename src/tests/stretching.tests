// Letters that are typed more than once.
import random
import ./drawing { disguises, lists_for, pick }
import ./model { Words }
import ./reading { seen }

// A word with no gaps is found anywhere, so holding a key down can't be a way to hide it.
test "a word inside another is masked, however often each of its lookalikes is typed" (seed: u64) {
  var rng = random.new(seed), disguised = ""
  for letter in "basil".chars {
    form = pick(edit rng, disguises(letter).char_list())
    disguised.add("{form}".repeat(1 + rng.below(3)))
  }

  expect (disguised, seen(lists_for(Words { blocked: [("rude", "basil")] }), "x{disguised}x"))
    == (disguised, "x{"*".repeat(disguised.char_count())}x")
}
