// BLOCKWORD entries, which count only as words of their own.
import random
import server/scenarios { close, power_loss, start }
import ../protocol { Refusal }
import ./comparing { expect_agreement }
import ./drawing {
  clutter, disguises, draw_disguise, draw_lines, lists_for, pick, vocabulary, with_drawn_kinds,
}
import ./model { Words, entry_key }
import ./reading { lists_of, seen }
import ./scenes {
  chat, counted, join, mixed_lists, moderate, receive, send, token, with_server, withheld,
  withheld_as_last_piece,
}

test "LIST gives each entry with its own command, and a switch survives a power failure"
    with scenarios {
  with_server(() => {
    moderate(mixed_lists.reversed())
    expect send("mod", "LIST") == counted(mixed_lists)
    expect send("mod", "BLOCK swear ASS") == "OK\n"
    expect send("mod", "LIST")
      == counted(mixed_lists).replace("BLOCKWORD swear ass", "BLOCK swear ass")
    expect send("mod", "BLOCKWORD swear ass") == "OK\n"
    close("mod")

    power_loss()
    start([])
    moderate([])
    expect send("mod", "LIST") == counted(mixed_lists)
    expect chat("bo", ["class"]) == "MSG bo class\n"
  })
}

test "whatever fails, a word that's being switched has one kind, and a confirmed switch is kept"
    with scenarios {
  with_server(() => {
    moderate(["BLOCK mean noob"])
    reply = simulate(() => send("mod", "BLOCKWORD mean noob"))

    listing = send("reader", "MOD {token}\nLIST")
    was_saved = listing == "OK\nOK 1\nBLOCKWORD mean noob\n"
    expect was_saved or (listing == "OK\nOK 1\nBLOCK mean noob\n" and reply != "OK\n")
  })
}

test "a standalone entry isn't found inside another word" with scenarios {
  line =
    each("classes passed the assist", "hellooo", "freeze", "cl@ss", "xXassXx", "ass99", "assess")
  with_server(() => {
    moderate(mixed_lists)
    expect chat("bo", [line]) == "MSG bo {line}\n"
  })
}

test "a standalone entry is masked where it stands alone, however it's disguised" with scenarios {
  (line, seen, what) = each(
    ("ass", "***", "swear 1-3"),
    ("@$$!", "***!", "swear 1-3"),
    ("a s s", "* * *", "swear 1-5"),
    ("aaassss", "*******", "swear 1-7"),
    ("kick-ass", "kick-***", "swear 6-8"),
    ("hellll no", "****** no", "swear 1-6"),
    ("3z", "**", "mean 1-2"),
    ("asses", "***es", "swear 1-3"),
    ("bullshit", "bull****", "swear 5-8"),
  )
  with_server(() => {
    moderate(mixed_lists)
    expect chat("bo", [line]) == "MSG bo {seen}\n" + withheld(what)
  })
}

test "an edit to a standalone entry, or to what excuses it, applies to the next line"
    with scenarios {
  (command, line, wanted): (Str, Str, Text) = each(
    ("DISALLOW assess", "assess", "MSG bo ***ess\n" + withheld("swear 1-3")),
    ("BLOCK swear ASS", "class", "MSG bo cl***\n" + withheld("swear 3-5")),
    ("UNBLOCK swear ass", "ass", "MSG bo ass\n"),
  )
  with_server(() => {
    moderate(mixed_lists + [command])
    expect chat("bo", [line]) == wanted
  })
}

test "a standalone entry follows earlier lines and names" with scenarios {
  (name, lines, wanted): (Str, List<Str>, Text) = each(
    ("bo", ["as", "s"], "MSG bo as\nMSG bo *\n" + withheld_as_last_piece("swear 1-1")),
    ("bo", ["cl", "ass"], "MSG bo cl\nMSG bo ***\n" + withheld("swear 1-3")),
    ("Cassie", ["hi"], "MSG Cassie hi\n"),
    ("big_ass", ["hi"], "MSG big_*** hi\n"),
    ("dr_he", ["ll"], "MSG dr_he **\n" + withheld_as_last_piece("swear 1-2")),
    ("dr_he", ["llo"], "MSG dr_he llo\n"),
  )
  with_server(() => {
    moderate(mixed_lists)
    expect chat(name, lines) == wanted
  })
}

test "a word follows its own kind in each category" with scenarios {
  with_server(() => {
    moderate(mixed_lists + ["BLOCK strict ass"])
    join(["ann", "bo"])
    expect send("ann", "SHOW strict") == "OK\n"
    expect send("bo", "SAY class ass")
      == "MSG bo cl*** ***\n" + withheld("strict 3-5,7-9") + withheld("swear 7-9")
    expect receive("ann") == "MSG bo class ***\n"
  })
}

test "a standalone entry has the refusals of any blocked word" with scenarios {
  with_server(() => {
    moderate(mixed_lists)
    expect send("mod", "BLOCKWORD swear assess") == Refusal.conflict.line()
    expect send("mod", "ALLOW hell") == Refusal.conflict.line()
    expect send("mod", "BLOCKWORD swear a$$") == Refusal.bad_word.line()
    expect send("mod", "BLOCKWORD swear! ass") == Refusal.bad_name.line()
  })
}

test "entries that are spelled alike each follow their own kind" {
  lists = lists_of(["BLOCKWORD mean shut up", "BLOCK rude shutup"])
  expect seen(lists, "xshutupx shutup") == "x******x ******"
  expect seen(lists, "xshutupx shutup", shown: "rude") == "xshutupx ******"
}

test "the model agrees on whatever is joined on to a standalone entry" (seed: u64) {
  var rng = random.new(seed)
  entries: List<(Text, Text)> = [("rude", "ab"), ("mean", "as"), ("mean", "sa"), ("rude", "s")]
  words = Words { blocked: entries, standalone: entries }
  for _ in 0..30 {
    var text = ""
    for _ in 0..rng.below(3) {
      text.add(pick(edit rng, ["x", "a", "4", "$", "'", "x'", " "]))
    }

    text.add(draw_disguise(edit rng, pick(edit rng, entries).1))
    for _ in 0..rng.below(3) { text.add(pick(edit rng, clutter)) }
    expect_agreement(words, text)
  }
}

// These two don't go by the rules. They compare the two kinds of entry with each other.
test "making entries standalone never masks a character that wasn't masked before" (seed: u64) {
  var rng = random.new(seed)
  for _ in 0..30 {
    chosen = Set.of(rng.sample(vocabulary, 6).map(word => entry_key(word))).keys()
    words = Words { blocked: chosen[2..].map(word => ("rude", word)), innocent: chosen[..2] }
    narrowed = with_drawn_kinds(edit rng, words)
    text = draw_lines(edit rng, chosen).join("\n")
    before = seen(lists_for(words), text).char_list()
    for at, char in seen(lists_for(narrowed), text).char_list() {
      if char == '*' {
        expect (narrowed, text, before[at]) == (narrowed, text, char)
      }
    }
  }
}

test "a disguised word that stands alone is hidden alike by both kinds of entry" (seed: u64) {
  var rng = random.new(seed)
  words = Words { blocked: [("rude", "basil")], innocent: ["ba", "il"] }
  for _ in 0..30 {
    var text: Text = pick(edit rng, ["", "oh ", "he's ", "x-", "(", "🎉", "no\n"])
    for at, letter in "basil".char_list() {
      if at > 0 and rng.chance(0.2) { text.add(pick(edit rng, [" ", ".", "\u{200b}", "\n"])) }
      form = if rng.chance(0.5) { pick(edit rng, disguises(letter).char_list()) } else { letter }
      text.add("{form}".repeat(rng.between(1, 3)))
    }

    text.add(pick(edit rng, ["", "s", "ing", "y"]) + pick(edit rng, ["", " ok", "!", "'s", "™"]))
    sent = seen(lists_for(Words { ..words, standalone: words.blocked }), text)
    expect (text, sent) == (text, seen(lists_for(words), text))
    expect (text, sent.has('*')) == (text, true)
  }
}
