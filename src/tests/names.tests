// Blocked words in a player's name, and words that a name begins.
import random
import server/scenarios
import ../lists { Lists }
import ../masking { Settings }
import ../senders { Sender }
import ./drawing { pick }
import ./reading { few_words, seen }
import ./scenes {
  chat, join, moderate, receive, send, usual_lists, with_server, withheld, withheld_as_last_piece,
}

test "a name is masked too, even if its word was listed after the player joined" with scenarios {
  with_server(() => {
    moderate(["BLOCK mean noob"])
    join(["ann"])
    _ = send("troll", "JOIN red N00b_crap")
    expect send("mod", "BLOCK rude crap") == "OK\n"
    _ = send("troll", "SAY hi\nQUIT")
    expect receive("ann") == "JOINED ****_crap\nMSG ****_**** hi\nLEFT ****_****\n"
  })
}

test "an initial in a name doesn't begin a blocked word" with scenarios {
  (name, lines): (Str, List<Str>) = each(
    ("Big_T", ["it is"]),
    ("Tom_S", ["hit him"]),
    ("Player_5", ["hit him"]),
    ("Player_55", ["hit him"]),
    ("Tom_S", ["hi", "t"]),
    ("Mr_F", ["uck"]),
  )
  with_server(() => {
    moderate(usual_lists)
    expect chat(name, lines) == lines.map(line => "MSG {name} {line}\n").join("")
  })
}

test "two letters in a name begin a blocked word" with scenarios {
  (name, line, what) = each(("dr_no", "ob", "mean 1-2"), ("f_u", "ck", "swear 1-2"))
  with_server(() => {
    moderate(usual_lists)
    expect chat(name, [line]) == "MSG {name} **\n" + withheld_as_last_piece(what)
  })
}

test "a player's own lines can begin a word with their initial" with scenarios {
  with_server(() => {
    moderate(usual_lists)
    expect chat("Tom_S", ["s hit", "s", "hit"])
      == "MSG Tom_S * ***\n"
        + withheld("swear 1-5")
        + "MSG Tom_S s\nMSG Tom_S ***\n"
        + withheld_as_last_piece("swear 1-3")
  })
}

test "a message can't finish a word that its sender's name began" {
  expect seen(few_words(), "ob\nhi\nob", name: "dr_no") == "**\nhi\n**"
}

test "a letter that the word itself doubles counts twice in a name" {
  var lists = Lists(), sender = Sender("kit_ee")
  expect lists.apply(:block("mean", "eejit")) is none
  expect sender.say(lists, "jit", Clock.monotonic()).line_for(Settings()) == "MSG kit_ee ***\n"
}

fn draw_pieces(edit rng: random.Rng) -> Text {
  pieces = ["n", "no", "o", "oob", "ob", "b", "a", "s", "ss", "d", "um", "dum", "bass", "n oob"]
  List.filled_by(6, _ => pick(edit rng, pieces)).join("\n")
}

test "a name that ends with an initial changes nothing in its player's lines" (seed: u64) {
  lists = few_words()
  var rng = random.new(seed)
  lines = draw_pieces(edit rng)
  for initial in ["N", "nN", "A", "4", "44", "a4A", "D", "d_", "n_n"] {
    expect (initial, seen(lists, lines, name: "kit_{initial}")) == (initial, seen(lists, lines))
  }
}

test "no name uncovers anything that its player's own lines spell out" (seed: u64) {
  lists = few_words()
  var rng = random.new(seed)
  lines = draw_pieces(edit rng)
  unnamed = seen(lists, lines)
  for end in ["N", "no", "n_o", "noob", "A", "44", "as", "D", "dum", "dumb", "cl"] {
    named = seen(lists, lines, name: "kit_{end}")
    for at, byte in unnamed.bytes {
      if byte == '*' { expect (end, lines, named[at]) == (end, lines, byte) }
    }
  }
}
