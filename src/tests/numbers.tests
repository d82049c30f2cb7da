// Mere numbers, which aren't words, and listed ones, which don't count inside longer ones.
import random
import server/scenarios
import ../lists { Lists }
import ../protocol
import ./comparing { expect_agreement }
import ./drawing { pick, with_drawn_kinds }
import ./model { Words }
import ./reading { lists_of, sample_lists, seen }
import ./scenes { chat, messages_in, moderate, name_withheld, send, with_server }

test "a number is left alone unless it's listed" {
  lists = sample_lists()
  expect seen(lists, "1455 gold, 4 5 5") == "1455 gold, 4 5 5"
  expect seen(lists, "a55 420 4 2 0") == "*** *** * * *"
}

// In the order of LIST.
const listed_numbers: List<Str> = [
  "BLOCKWORD drugs 420",
  "BLOCK hate 1488",
  "BLOCKWORD hate 88",
  "BLOCKWORD sexual 69",
]

test "a listed number doesn't mask another number" with scenarios {
  text =
    each("it costs $6.99", "4200 gold", "42,000 xp", "8,888", "6.9", "1,420", "214880", "4.2.0")
  with_server(() => {
    moderate(listed_numbers)
    expect messages_in(chat("p", text.lines())) == text
  })
}

test "a listed number is masked beside punctuation or letters, and with other gaps" with scenarios {
  (text, seen) = each(
    ("420.", "***."),
    ("69, lol", "**, lol"),
    ("4 2 0", "* * *"),
    ("14/88", "*****"),
    ("xX1488Xx", "xX****Xx"),
  )
  with_server(() => {
    moderate(listed_numbers)
    expect messages_in(chat("p", text.lines())) == seen
  })
}

test "a listed number is masked in a name, unless it's part of a longer one" with scenarios {
  with_server(() => {
    moderate(["BLOCKWORD hate 88", "BLOCKWORD drugs 420"])
    expect send("one", "JOIN red Max_88") == "OK\nJOINED Max_**\n" + name_withheld("hate")
    expect send("other", "JOIN blue Max_1988") == "OK\nJOINED Max_1988\n"
  })
}

test "TRY gives the places of a listed number, and not of a longer one" with scenarios {
  with_server(() => {
    moderate(["BLOCKWORD hate 88", "BLOCKWORD drugs 420"])
    expect send("mod", "TRY 420 or 4200 or 4:20")
      == "OK 2\nCOPY *** or 4200 or ****\nBY 1-3,16-19 BLOCKWORD drugs 420\n"
  })
}

test "a number in a styled alphabet is still one number" {
  expect seen(sample_lists(), "４２０ ４２００ １，４２０ ４．２０")
    == "*** ４２００ １，４２０ ４．２０"
}

test "an entry with a letter in it is read as any word is, digits and all" {
  lists = lists_of(["BLOCK rude 420blaze", "BLOCK rude 420"])
  expect seen(lists, "4200blaze 4.2.0blaze 1420blaze") == "********* ********** 1********"
}

// This doesn't go by the rules. It writes numbers as a player would, and looks at the harm.
test "of the prices and scores in a line, just the listed ones are masked" (seed: u64) {
  var rng = random.new(seed)
  listed = ["6", "69", "99", "690"]
  var lists = Lists(), text = "", wanted = ""
  for number in listed {
    list_edit: protocol.ListEdit = if rng.chance(0.5) {
      :block("rude", number)
    } else {
      :block_word("rude", number)
    }

    expect lists.apply(list_edit) is none
  }

  for _ in 0..30 {
    var number = ""
    for _ in 0..rng.between(1, 4) {
      if not number.is_empty() { number.add(["", "", ".", ","][rng.below(4)]) }
      number.add(["6", "9", "0", "5"][rng.below(4)])
    }

    (before, after) = [("", " xp"), ("$", ". ok"), ("(", ", no"), ("", "% off")][rng.below(4)]
    text.add("{before}{number}{after} ")
    wanted.add(
      "{before}{if listed.has(number) { "*".repeat(number.size) } else { number }}{after} "
    )
  }

  expect seen(lists, text) == wanted
}

test "the model agrees on listed numbers, and on entries that begin like them" (seed: u64) {
  var rng = random.new(seed)
  parts = ["4", "4", "5", "5", "45", "1", ".", ",", " ", "/", "…", "\u{200b}", "a", "s", "\n"]
  for _ in 0..30 {
    entries = rng.sample(["4", "45", "44", "4 5", "455", "45a", "44s", "a45"], 3)
    words = Words { blocked: entries.map(entry => (pick(edit rng, ["rude", "mean"]), entry)) }
    var text = ""
    for _ in 0..rng.between(1, 9) { text.add(pick(edit rng, parts)) }
    expect_agreement(with_drawn_kinds(edit rng, words), text)
  }
}
