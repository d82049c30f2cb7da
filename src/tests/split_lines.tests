// Words that are split across a sender's lines.
import random
import server/scenarios
import ../masking { Settings }
import ../senders { Sender }
import ./drawing { fixed_words, lists_for }
import ./reading { apply, blocking, few_words, seen }
import ./scenes { join, moderate, receive, send, with_server }

test "the piece that finishes a word is masked" {
  lists = few_words()
  expect seen(lists, "you no\nob lol") == "you no\n** lol"
  expect seen(lists, "N\n0\nö\nb") == "N\n0\nö\n*"
  expect seen(lists, "no\n\n...\no bs") == "no\n\n...\n* *s"
}

test "no number of lines stretches a word out of memory" {
  expect seen(few_words(), "n\n{"o\n".repeat(1000)}b").ends_with("\n*")
}

test "a line that only looks like a continuation is left alone" {
  lists = few_words()
  expect seen(lists, "no\nobjection") == "no\nobjection"
  expect seen(lists, "piano\nob") == "piano\nob"
  expect seen(lists, "no\nway\nob") == "no\nway\nob"
  expect seen(lists, "noob\nb") == "****\nb"
}

test "fragments are remembered for a minute" {
  lists = few_words()
  expect seen(lists, "no\nob", pause: 60s) == "no\n**"
  expect seen(lists, "no\nob", pause: 61s) == "no\nob"
}

// The lists hold one word as "no" is said, and are edited before "ob" is.
test "a split word goes by the lists at its last piece, if its first began some blocked word" {
  (at_first, edits, wanted): (Str, List<Str>, Str) = each(
    // It was blocked all along.
    ("noob", ["ALLOW no", "ALLOW ob"], "**"),
    ("noob", ["BLOCK rude noob", "UNBLOCK mean noob"], "**"),
    ("noob", ["BLOCK mean nope", "UNBLOCK mean nope"], "**"),
    // It's unblocked between its pieces.
    ("noob", ["UNBLOCK mean noob"], "ob"),
    // It's blocked between its pieces, and another word did or didn't begin the same way.
    ("nope", ["BLOCK mean noob"], "**"),
    ("loser", ["BLOCK mean noob"], "ob"),
  )
  var lists = blocking(at_first), sender = Sender("kit")
  _ = sender.say(lists, "no", Clock.monotonic())
  apply(edit lists, edits)
  expect sender.say(lists, "ob", Clock.monotonic()).line_for(Settings()) == "MSG kit {wanted}\n"
}

test "a word that's split across lines is never finished, whoever speaks in between"
    with scenarios {
  with_server(() => {
    moderate(["BLOCK mean noob"])
    join(["ann", "bo", "cy"])
    expect send("ann", "SHOW mean") == "OK\n"
    for (name, line) in [("ann", "you no"), ("bo", "ob"), ("ann", "ob!")] {
      _ = send(name, "SAY {line}")
    }

    expect receive("cy") == "MSG ann you no\nMSG bo ob\nMSG ann **!\n"
  })
}

test "a player who joins again starts with no fragments" with scenarios {
  with_server(() => {
    moderate(["BLOCK mean noob"])
    join(["ann", "bo"])
    _ = send("bo", "SAY no\nQUIT")
    _ = send("again", "JOIN red bo\nSAY ob")
    expect receive("ann") == "MSG bo no\nLEFT bo\nJOINED bo\nMSG bo ob\n"
  })
}

// This doesn't go by the rules. It disguises a word as a player might, and looks at the harm.
test "however a word is disguised, its last line is masked and the rest is untouched" (seed: u64) {
  var rng = random.new(seed), disguised = ""
  for position, forms in ["bB8вʙｂ", "aA4@ä𝐚", "sS5$ѕ", "sS5$ѕ", "aA@ä𝐚"] {
    if position > 0 {
      disguised.add(["", "", " ", "  ", ".", "\u{200b}", "\n", "\n\n"][rng.below(8)])
    }

    form = forms.char_list()[rng.below(forms.char_count())]
    disguised.add("{form}".repeat(1 + rng.below(3)))
  }

  sent = seen(lists_for(fixed_words), "oh, {disguised} 🎉 ok", shown: "rude")
  word = sent.strip_prefix("oh, ")?.strip_suffix(" 🎉 ok") else panic("changed the rest: {sent}")
  last_line = word.split('\n').last() else panic("split gives at least one part")
  expect word.char_count() == disguised.char_count()
  expect last_line.has('*')

  // A piece that happens to be an innocent word, as in "bass a", has to stay.
  expect last_line.replace("*", " ")
    .words()
    .all(left => fixed_words.innocent.has(left.lower_ascii()))
}
