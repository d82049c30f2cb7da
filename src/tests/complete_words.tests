// A blocked word that's complete before a gap, and so takes in no more of its last letter.
import random
import server/scenarios
import ./drawing { pick }
import ./reading { blocking, few_words, seen }
import ./scenes { chat, counted, messages_in, moderate, send, with_server }

const doubled_last_letters: List<Str> = [
  "BLOCKWORD swear hell",
  "BLOCKWORD swear ass",
  "BLOCK threat kill",
]

test "a word that's complete doesn't take in the next word or line" with scenarios {
  (text, seen) = each(
    ("what the hell? I'm lagging", "what the ****? I'm lagging"),
    ("kill 1 more", "**** 1 more"),
    ("kick ass 5 times", "kick *** 5 times"),
    ("nice kill\nI need ammo", "nice ****\nI need ammo"),
    ("nice k!ll\ni'll cover you", "nice ****\ni'll cover you"),
  )
  with_server(() => {
    moderate(doubled_last_letters)
    expect messages_in(chat("p", text.lines())) == seen
  })
}

test "a word that's complete at the end of a name doesn't take in the message" with scenarios {
  with_server(() => {
    moderate(doubled_last_letters)
    expect chat("Road_Kill", ["I need ammo"]) == "MSG Road_**** I need ammo\n"
  })
}

test "a word that's complete doesn't take in the next, even if an innocent word excuses it"
    with scenarios {
  text = each("maybe he'll\nI mean, he might", "he'll... I don't know")
  allowed: List<Str> = each(["ALLOW he'll"], ["ALLOW he'll", "ALLOW I"])
  with_server(() => {
    moderate(["BLOCKWORD swear hell"] + allowed)
    expect messages_in(chat("p", text.lines())) == text
  })
}

test "a word that isn't complete yet goes on past a gap, and so does a longer entry"
    with scenarios {
  (text, seen) = each(
    ("kil I", "*** *"),
    ("kil lll", "*** ***"),
    ("k i l l I", "* * * * I"),
    ("ass s hat", "*** * ***"),
    ("kil\nl", "kil\n*"),
  )
  with_server(() => {
    moderate(doubled_last_letters + ["BLOCK mean asshat"])
    expect messages_in(chat("p", text.lines())) == seen
  })
}

test "TRY ends a complete word at the gap, and follows a longer entry past it" with scenarios {
  with_server(() => {
    moderate(["BLOCK threat kill", "BLOCK threat kill it"])
    expect send("mod", "TRY kill I, kill it") == counted([
      "COPY **** I, **** **",
      "BY 1-4,9-12 BLOCK threat kill",
      "BY 9-15 BLOCK threat kill it",
    ])
  })
}

table lookalikes_of(letter: Char) -> Text {
  'a'  => "aA4@"
  'b'  => "bB8"
  'i'  => "iI1!|l"
  'l'  => "lLI1|"
  's'  => "sS5$"
  'x'  => "xX×"
  else => "{letter}"
}

fn draw_lookalike(edit rng: random.Rng, letter: Char) -> Text {
  forms = lookalikes_of(letter).char_list()
  "{forms[rng.below(forms.size)]}"
}

// This doesn't go by the rules. It types a complete word, and then its last letter as the next
// word.
test "however a complete word is disguised, what follows a gap isn't more of its last letter" (
  seed: u64,
) {
  var rng = random.new(seed)
  for _ in 0..20 {
    word = pick(edit rng, ["kill", "hell", "fail", "kiss", "mess", "noob", "nazi", "sexxx"])
    var text = ""
    for letter in word.chars {
      if not text.is_empty() { text.add(pick(edit rng, ["", "", "", " ", ".", "\n"])) }
      text.add(draw_lookalike(edit rng, letter).repeat(rng.between(1, 2)))
    }

    var rest = ""
    for _ in 0..rng.between(1, 3) {
      rest.add(pick(edit rng, [" ", "? ", "'", "🎉", "\n", "\n\n"]))
      rest.add(draw_lookalike(edit rng, Char(word[word.size - 1])).repeat(rng.between(1, 3)))
    }

    alone = seen(blocking(word), text)
    expect alone.has('*')
    expect (word, text, seen(blocking(word), text + rest)) == (word, text, alone + rest)
  }
}

test "symbols in a complete word don't leave it an i and an l short" {
  expect seen(blocking("fail"), "fa!| 1 I") == "**** 1 I"
}

test "a word can still begin with the last letter of one that's complete" {
  expect seen(blocking("tit"), "t i t i t") == "* * * * *"
}

test "a word that a name makes complete doesn't cut short one that the lines spell out" {
  expect seen(few_words(), "a\n$ ss", name: each("kit", "kit_as")) == "a\n* **"
}
