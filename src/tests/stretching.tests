// Letters that are typed more than once.
import random
import ./drawing { disguises, lists_for, pick }
import ./model { Words }
import ./reading { lists_of, sample_lists, seen }

test "letters may be stretched, but not dropped" {
  lists = sample_lists()
  expect seen(lists, "nnnooo0oobbb!") == "************!"
  expect seen(lists, "id!!iiot") == "********"
  expect seen(lists, "hell|") == "*****"
  expect seen(lists, "nob as") == "nob as"
}

test "a symbol that stands for a letter can be stretched, even inside a word" {
  lists = sample_lists()
  expect seen(lists, "cr@@p xcr@px xcraapx xcr@@px") == "***** x****x x*****x x*****x"
  expect seen(lists, "xid!|!otx") == "x*******x"
}

test "a symbol after a plain letter is a gap, and doesn't stretch it" {
  expect seen(lists_of(["BLOCK rude shit"]), "sushi!!time") == "sushi!!time"
}

test "a mask doesn't spread to what's beside the word" {
  lists = sample_lists()
  expect seen(lists, "what a ass") == "what a ***"
  expect seen(lists, "noob by far") == "**** by far"
  expect seen(lists, "(crap) !idiot") == "(****) !*****"
}

// A word with no gaps is found anywhere, so holding a key down can't be a way to hide it.
test "a word inside another is masked, however often each of its lookalikes is typed" (seed: u64) {
  var rng = random.new(seed), disguised = ""
  for letter in "basil".chars {
    form = pick(edit rng, disguises(letter).char_list())
    disguised.add("{form}".repeat(1 + rng.below(3)))
  }

  expect (disguised, seen(lists_for(Words { blocked: [("rude", "basil")] }), "x{disguised}x"))
    == (disguised, "x{"*".repeat(disguised.char_count())}x")
}
