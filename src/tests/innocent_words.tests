// Innocent words, and when a mask wins over one.
import random
import unicode
import server/scenarios
import ./comparing { expect_agreement }
import ./drawing { disguises, draw_text, lists_for, pick, vocabulary }
import ./model { Words, entry_key, expected }
import ./reading { few_words, lists_of, sample_lists, seen }
import ./scenes {
  join, moderate, receive, send, usual_lists, with_server, withheld, withheld_as_last_piece,
}

test "an innocent word stays intact, and a blocked one beside it doesn't" {
  lists = sample_lists()
  expect seen(lists, "Hello, CLASS!") == "Hello, CLASS!"
  expect seen(lists, "class ass, ass_class") == "class ***, ***_class"
  expect seen(lists, "assécher asse\u{301}cher assecher") == "assécher asse\u{301}cher ***echer"
}

test "a trade mark sign ends the word before it" {
  expect seen(sample_lists(), "Master Class™, n o o b™") == "Master Class™, * * * *™"
}

test "an invisible character spoils an innocent word from inside, but not from beside it" {
  lists = sample_lists()
  beside = each("class\u{200b}", "\u{200b}class", "a \u{200b}class\u{fe0f}\u{200b}!")
  expect seen(lists, beside) == beside
  expect seen(lists, "c\u{200b}lass class\u{200b}y") == "c\u{200b}l*** cl****y"

  listed = "class\u{200d}"
  expect seen(lists_of(["BLOCK rude ass", "ALLOW {listed}"]), listed) == listed
}

// A circled or squared letter, or a lone flag letter, is a symbol to Unicode and a letter to a
// reader.
fn is_styled_letter(char: Char) -> Bool {
  letters = unicode.nfkd("{char}")
    .char_list()
    .count(part => unicode.is_letter(part) or unicode.is_digit(part))
  letters == 1 or char is '🅐'..='🅩' | '🅰'..='🆉' | '🇦'..='🇿'
}

test "no symbol in Unicode spoils an innocent word that it follows, or hides a split one" {
  lists = lists_of(["BLOCK mean noob", "BLOCK rude hell", "ALLOW hello"])
  var spoilers = List<Char>()
  for code in 0..0x20000 {
    char = Char.of(u32(code)) else continue
    if not unicode.is_punctuation_or_symbol(char) or is_styled_letter(char) { continue }
    sent = seen(lists, "n o o b{char} hello{char}")
    if not sent.starts_with("* * * *") or not sent.contains(" hello") { spoilers.push(char) }
  }

  expect spoilers == []
}

test "an innocent phrase counts only as it's listed" {
  lists = sample_lists()
  expect seen(lists, "he'll He’ll he ll") == "he'll He’ll ** **"
  expect seen(lists, "Hell Pass, hell passed") == "Hell Pass, **** p***ed"
}

test "an innocent word can be the end of a contraction" {
  expect seen(lists_of(["BLOCK rude ass", "ALLOW s"]), "as's") == "***s"
}

test "an innocent word can't be used as cover" {
  lists = sample_lists()
  expect seen(lists, "dumbass classhat") == "dumb*** cl******"
  expect seen(lists, "cl ass, asss") == "cl ***, ****"
}

test "a blocked phrase is masked around an innocent word" {
  lists = sample_lists()
  expect seen(lists, "go die") == "go ***"
  expect seen(lists, "as s") == "as *"
  expect seen(lists, "as $") == "as *"
}

test "a letter put in front doesn't let innocent words spell out a blocked one" {
  lists = lists_of(["BLOCK rude lick me", "ALLOW lick", "ALLOW me"])
  (typed, wanted) =
    each(("lick me", "**** **"), ("l lick me", "* **** **"), ("|lick me", "***** **"))
  expect seen(lists, typed) == wanted
}

test "a letter that's repeated between innocent words doesn't let them spell out a blocked one" {
  lists = lists_of(["BLOCK rude lick me", "ALLOW lick", "ALLOW me"])
  typed = each("lick k me", "lick m me")
  expect seen(lists, typed) == "**** * **"
}

test "an innocent word doesn't carry over to the next line" {
  expect seen(few_words(), "cl\nass") == "cl\n***"
}

test "innocent words can't spell out a blocked one" {
  lists = few_words()
  expect seen(lists, "dum\nbass\nbass") == "dum\n****\nbass"
  expect seen(lists, "dum bass\ndumb bass") == "*** bass\n**** ****"
}

test "a moderator can mend a false alarm" with scenarios {
  with_server(() => {
    moderate(["BLOCK rude crap"])
    join(["ann", "bo"])
    _ = send("ann", "SAY got scrap?")
    expect send("mod", "ALLOW scrap") == "OK\n"
    _ = send("ann", "SAY got scrap? crap")
    expect receive("bo") == "MSG ann got s****?\nMSG ann got scrap? ****\n"
  })
}

test "the mask wins over an innocent word only for those who hide the word that it finishes"
    with scenarios {
  with_server(() => {
    moderate(usual_lists)
    join(["ann", "bo", "cy"])
    expect send("ann", "SHOW mean") == "OK\n"
    expect send("cy", "SHOW swear") == "OK\n"

    to_sender = send("bo", "SAY dum\nSAY bass")
    expect receive("ann") == "MSG bo dum\nMSG bo bass\n"
    expect receive("cy") == "MSG bo dum\nMSG bo ****\n"
    expect to_sender == "MSG bo dum\nMSG bo ****\n" + withheld_as_last_piece("mean 1-4")
  })
}

test "an innocent word isn't withheld if everyone shows the word that it finishes" with scenarios {
  with_server(() => {
    moderate(usual_lists)
    join(["ann", "bo"])
    for name in ["ann", "bo"] { expect send(name, "SHOW mean") == "OK\n" }

    messages = "MSG bo dum\nMSG bo bass\nMSG bo ***\n"
    expect send("bo", "SAY dum\nSAY bass\nSAY ass") == messages + withheld("swear 1-3")
    expect receive("ann") == messages
  })
}

// A word with a doubled first letter can start in several places, which drawn lines seldom try.
test "the model agrees on every short run of innocent words and lookalikes" {
  words = Words { blocked: [("rude", "ssa")], innocent: ["s", "ss", "a", each("sa", "s s a")] }
  parts = ["s ", "ss ", "5 ", "$", "\n"]
  text = [parts[each(0..5)], parts[each(0..5)], parts[each(0..5)], parts[each(0..5)], "a"].join("")
  expect (text, seen(lists_for(words), text)) == (text, expected(words, text, "neither"))
}

// This doesn't go by the rules. It cuts a word into innocent pieces, and stretches letters into the
// gaps.
test "innocent pieces never leave every letter of a blocked word to be read" (seed: u64) {
  var rng = random.new(seed)
  for _ in 0..20 {
    parts: List<Text> = pick(edit rng, [["ba", "sil"], ["b", "as", "il"], ["ba", "s", "il"]])
    var text = copy parts[0]
    for i in 1..parts.size {
      for letter in [parts[i - 1].last_bytes(1), parts[i].first_bytes(1)] {
        if letter == "b" or rng.chance(0.4) { continue }
        text.add(pick(edit rng, [" ", ".", "\n"]))
        text.add("{pick(edit rng, disguises(Char(letter[0])).char_list())}")
      }

      text.add(pick(edit rng, [" ", "-", "\n"]) + parts[i])
    }

    sent = seen(lists_for(Words { blocked: [("rude", "basil")], innocent: parts }), text)
    expect (text, sent.ends_with("il")) == (text, false)
  }
}

// This blocks a phrase of innocent words, and compares showing it with never having listed it.
test "the words of a category that a reader shows make no difference to their copy" (seed: u64) {
  var rng = random.new(seed)
  for _ in 0..30 {
    parts = rng.sample(vocabulary, 2).map(word => entry_key(word))
    if parts.has("as") { continue }

    hidden: List<(Text, Text)> = [("rude", "as")]
    both = Words { blocked: hidden + [("mean", parts.join(" "))], innocent: parts }
    text = parts.join(pick(edit rng, [" ", "-", "\n"])) + " " + draw_text(edit rng, parts)
    expect (text, seen(lists_for(both), text, shown: "mean"))
      == (text, seen(lists_for(Words { ..both, blocked: hidden }), text, shown: "mean"))
    expect_agreement(both, text)
  }
}
