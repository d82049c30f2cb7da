// TRY, which shows a moderator what the lists do to a line.
import random
import tasks
import server/scenarios
import ../protocol { Refusal }
import ../trying
import ./drawing { draw_text, lists_for, vocabulary, with_drawn_kinds }
import ./model { Words, entry_key, report_of }
import ./reading { seen }
import ./scenes {
  counted, join, mixed_lists, moderate, receive, send, token, with_server, withheld,
  withheld_as_last_piece,
}

test "TRY gives the copy, and then each entry that masks something, in LIST's order"
    with scenarios {
  with_server(() => {
    moderate(mixed_lists)
    expect send("mod", "TRY ez dumbass, a s s bullshit ass") == counted([
      "COPY ** *******, * * * bull**** ***",
      "BY 4-10 BLOCK mean dumbass",
      "BY 1-2 BLOCKWORD mean ez",
      "BY 13-17,28-30 BLOCKWORD swear ass",
      "BY 23-26 BLOCK swear shit",
    ])
  })
}

test "entries that overlap each get a line, and one that's excused gets none" with scenarios {
  with_server(() => {
    moderate(mixed_lists + ["BLOCK mean ass"])
    expect send("mod", "TRY dumbass")
      == "OK 3\nCOPY *******\nBY 5-7 BLOCK mean ass\nBY 1-7 BLOCK mean dumbass\n"
    expect send("mod", "TRY assess") == "OK 1\nCOPY assess\n"
  })
}

test "a TRY isn't remembered, reaches no player and leaves their fragments alone" with scenarios {
  with_server(() => {
    moderate(mixed_lists)
    join(["bo"])
    expect send("bo", "SAY he") == "MSG bo he\n"
    for text in ["ll", "sh", "it"] { expect send("mod", "TRY {text}") == "OK 1\nCOPY {text}\n" }
    expect receive("bo") == ""
    expect send("bo", "SAY ll") == "MSG bo **\n" + withheld_as_last_piece("swear 1-2")
    expect send("mod", "LIST") == counted(mixed_lists)
  })
}

test "a TRY's text has the rules and the size of a message" with scenarios {
  with_server(() => {
    moderate(mixed_lists)
    longest = "x".repeat(512)
    for text in ["", "  Zoë  🎉 ", longest] {
      expect send("mod", "TRY {text}") == "OK 1\nCOPY {text}\n"
    }

    expect send("mod", "TRY") == Refusal.unknown.line()
    expect send("mod", "TRY a\tb") == Refusal.bad_text.line()
    expect send("mod", "TRY {longest}x") == Refusal.too_long.line()
  })
}

test "a TRY that races with a switch and with chat sees the lists before it or after it"
    with scenarios {
  with_server(() => {
    moderate(mixed_lists)
    join(["bo"])
    expect send("other", "MOD {token}") == "OK\n"
    steps = [("mod", "TRY class ass"), ("other", "BLOCK swear ass"), ("bo", "SAY ez")]
    replies = simulate(only: [], () => tasks.map(steps, ((name, line)) => send(name, line)))

    before = "OK 2\nCOPY class ***\nBY 7-9 BLOCKWORD swear ass\n"
    after = "OK 2\nCOPY cl*** ***\nBY 3-5,7-9 BLOCK swear ass\n"
    expect replies[0] == before or replies[0] == after
    expect replies[1] == "OK\n" and replies[2] == "MSG bo **\n" + withheld("mean 1-2")
    expect send("mod", "TRY class ass") == after
  })
}

// Drawn lists, where a word may be in both categories, and a line that's made of their words.
fn draw_trial(edit rng: random.Rng) -> (Words, Text) {
  chosen = Set.of(rng.sample(vocabulary, 8).map(word => entry_key(word))).keys()
  var words = Words { innocent: chosen[..3] }
  phrase = chosen[..2].join(" ")
  for word in Set.of(chosen[3..] + [phrase]).keys() {
    if words.innocent.has(word) { continue }
    for category in rng.sample(["rude", "mean"], rng.between(1, 2)) {
      words.blocked.push((category, word))
    }
  }

  text = draw_text(edit rng, chosen + [phrase]).replace("\n", " ")
  (with_drawn_kinds(edit rng, words), text)
}

test "TRY says what the model says of each entry by itself" (seed: u64) {
  var rng = random.new(seed)
  for _ in 0..20 {
    (words, text) = draw_trial(edit rng)
    expect (words, text, trying.report(lists_for(words), text))
      == (words, text, report_of(words, text))
  }
}

// This doesn't go by the rules. It acts on the reply, as a moderator would.
test "TRY's copy is a player's, and its BY lines account for all that's masked" (seed: u64) {
  var rng = random.new(seed)
  for _ in 0..20 {
    (words, text) = draw_trial(edit rng)
    var lists = lists_for(words), unexplained = seen(lists_for(words), text).char_list()
    report = trying.report(lists, text)
    expect report[0] == "COPY {Text.from_chars(unexplained)}"

    for line in report[1..] {
      parts = line.words().list()
      expect lists.apply(:unblock(parts[3], parts[4..].join(" "))) is none
      for range in parts[1].split(',') {
        [from, to] = range.split('-').filter_map(end => end.to_int()) else panic("not a range")
        unexplained[from - 1..to].fill('_')
      }
    }

    expect (words, text, unexplained.has('*')) == (words, text, false)
    expect (words, trying.report(lists, text)) == (words, ["COPY {text}"])
  }
}

test "TRY and LIST give entries in the same order" {
  var words = Words {}
  for category in ["b", "a_", "a1", "a"] {
    for word in ["äs", "as s", "as", "a-s", "ass", "a's", "a s", "\u{430}s"] {
      words.blocked.push((category, word))
    }
  }

  lists = lists_for(words)
  commands = trying.report(lists, "ass")[1..].map(line => line.words().list()[2..].join(" "))
  expect commands == lists.as_commands()
}
