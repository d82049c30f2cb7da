import random
import ./tests/reading { lists_of, sample_lists, seen }

test "a listed word is found, even inside another" {
  lists = sample_lists()
  expect seen(lists, "") == ""
  expect seen(lists, "gg, Zoë 🎉") == "gg, Zoë 🎉"
  expect seen(lists, "NOOB! what a noob.") == "****! what a ****."
  expect seen(lists, "xXnoobXx dumbass") == "xX****Xx dumb***"
  expect seen(lists, "noobnoob") == "********"
  expect seen(lists, "Shut up, shutup") == "**** **, ******"
}

test "lookalikes are found" {
  lists = sample_lists()
  expect seen(lists, "n00b 1d!0t ldiot heII @$$ (rap") == "**** ***** ***** **** *** ****"
  expect seen(lists, "nооb ｎｏｏｂ ñöób 🅽🅾🅾🅱 дypak") == "**** **** **** **** *****"
  expect seen(lists, "nΟοΒ ДYPAK") == "**** *****"
  expect seen(lists, "xno\u{200b}ob\u{301}x") == "x******x"
}

test "whatever looks like a capital I passes for an l" {
  lists = sample_lists()
  expect seen(lists, "heΙΙ heІІ he𝖨𝖨 heＩＩ") == "**** **** **** ****"
}

test "an accent that folds to a letter is still an accent" {
  expect seen(sample_lists(), "n\u{353}o\u{345}ob crᾳp") == "****** ****"
}

test "letters may be stretched, but not dropped" {
  lists = sample_lists()
  expect seen(lists, "nnnooo0oobbb!") == "************!"
  expect seen(lists, "id!!iiot") == "********"
  expect seen(lists, "hell|") == "*****"
  expect seen(lists, "nob as") == "nob as"
}

test "a symbol that stands for a letter can be stretched, even inside a word" {
  lists = sample_lists()
  expect seen(lists, "cr@@p xcr@px xcraapx xcr@@px") == "***** x****x x*****x x*****x"
  expect seen(lists, "xid!|!otx") == "x*******x"
}

test "a symbol after a plain letter is a gap, and doesn't stretch it" {
  expect seen(lists_of(["BLOCK rude shit"]), "sushi!!time") == "sushi!!time"
}

test "spaces and punctuation may be inserted" {
  lists = sample_lists()
  expect seen(lists, "you n o o b") == "you * * * *"
  expect seen(lists, "no   ob!") == "**   **!"
  expect seen(lists, "n.o_o🎉b") == "*******"
  expect seen(lists, "n 0 0 0 0 b") == "* * * * * *"
  expect seen(lists, "n o o bs, cr ap1ng") == "* * * *s, ** **1ng"
}

test "holding down any keys of an ending never hides the split word before it" (seed: u64) {
  var rng = random.new(seed)
  lists = sample_lists()
  for ending in ["s", "es", "ed", "ER", "3r5", "ing", "1n9", "in", "ÿ", "e$", "e®s"] {
    held = ending.char_list().map(key => "{key}".repeat(rng.between(1, 4))).join("")
    expect seen(lists, "cr ap{held}!") == "** **{held}!"
  }
}

test "a word isn't pieced together from parts of other words" {
  text = each("was sad", "as sure as", "no objection", "piano ob", "she'll", "shut upstairs")
  expect seen(sample_lists(), text) == text
}

test "clean words in boxed letters arrive as typed" {
  text = each("🅽🅸🅲🅴 🅶🅾🅾🅳 🅹🅾🅱", "🅝🅘🅒🅔 🅖🅞🅞🅓 🅙🅞🅑")
  expect seen(sample_lists(), text) == text
}

test "a mask doesn't spread to what's beside the word" {
  lists = sample_lists()
  expect seen(lists, "what a ass") == "what a ***"
  expect seen(lists, "noob by far") == "**** by far"
  expect seen(lists, "(crap) !idiot") == "(****) !*****"
}

test "an innocent word stays intact, and a blocked one beside it doesn't" {
  lists = sample_lists()
  expect seen(lists, "Hello, CLASS!") == "Hello, CLASS!"
  expect seen(lists, "class ass, ass_class") == "class ***, ***_class"
  expect seen(lists, "assécher asse\u{301}cher assecher") == "assécher asse\u{301}cher ***echer"
}

test "a trade mark sign ends the word before it" {
  expect seen(sample_lists(), "Master Class™, n o o b™") == "Master Class™, * * * *™"
}

test "an invisible character spoils an innocent word from inside, but not from beside it" {
  lists = sample_lists()
  beside = each("class\u{200b}", "\u{200b}class", "a \u{200b}class\u{fe0f}\u{200b}!")
  expect seen(lists, beside) == beside
  expect seen(lists, "c\u{200b}lass class\u{200b}y") == "c\u{200b}l*** cl****y"

  listed = "class\u{200d}"
  expect seen(lists_of(["BLOCK rude ass", "ALLOW {listed}"]), listed) == listed
}

test "an innocent phrase counts only as it's listed" {
  lists = sample_lists()
  expect seen(lists, "he'll He’ll he ll") == "he'll He’ll ** **"
  expect seen(lists, "Hell Pass, hell passed") == "Hell Pass, **** p***ed"
}

test "an innocent word can be the end of a contraction" {
  expect seen(lists_of(["BLOCK rude ass", "ALLOW s"]), "as's") == "***s"
}

test "an innocent word can't be used as cover" {
  lists = sample_lists()
  expect seen(lists, "dumbass classhat") == "dumb*** cl******"
  expect seen(lists, "cl ass, asss") == "cl ***, ****"
}

test "a blocked phrase is masked around an innocent word" {
  lists = sample_lists()
  expect seen(lists, "go die") == "go ***"
  expect seen(lists, "as s") == "as *"
  expect seen(lists, "as $") == "as *"
}

test "a letter put in front doesn't let innocent words spell out a blocked one" {
  lists = lists_of(["BLOCK rude lick me", "ALLOW lick", "ALLOW me"])
  (typed, wanted) =
    each(("lick me", "**** **"), ("l lick me", "* **** **"), ("|lick me", "***** **"))
  expect seen(lists, typed) == wanted
}

test "nor does a letter that's repeated between them" {
  lists = lists_of(["BLOCK rude lick me", "ALLOW lick", "ALLOW me"])
  typed = each("lick k me", "lick m me")
  expect seen(lists, typed) == "**** * **"
}

test "the limits that README.md gives moderators are as it says" {
  var lists = lists_of(["ALLOW 操作"])
  for word in ["shit", "noob", "crap", "หี", "개", "操"] {
    expect lists.apply(:block("rude", word)) is none
  }

  (typed, wanted) = each(
    ("bullsh!!t bullshi!t", "bull***** bullshi!t"),
    ("no crap ob", "no **** ob"),
    ("หา 객 我在操作", "*า * 我在*作"),
    ("noʼob noーob", "noʼob noーob"),
  )
  expect seen(lists, typed) == wanted
}

test "README.md's cures mend its false alarms and its misses" {
  (entry, typed, wanted, cure, cured) = each(
    ("BLOCKWORD rude tit", "tilted", "****ed", "ALLOW tilted", "tilted"),
    ("BLOCK rude die", "idle", "i***", "ALLOW idle", "idle"),
    ("BLOCKWORD rude ass", "45s 45$", "*** ***", "ALLOW 45s", "45s ***"),
    ("BLOCKWORD rude ass", "a 5-5 tie", "* *** tie", "ALLOW a 5-5", "a 5-5 tie"),
    ("BLOCKWORD rude shit", "takes 5 hits", "takes * ***s", "ALLOW 5 hits", "takes 5 hits"),
    ("BLOCKWORD rude rape", "rapes raped", "****s raped", "BLOCKWORD rude raped", "****s *****"),
    ("BLOCK rude 1488", "I488", "I488", "BLOCK rude I488", "****"),
    ("BLOCK rude n00b", "noob", "noob", "BLOCK rude noob", "****"),
    ("BLOCK rude fuck", "ғᴜᴄᴋ f*ck", "ғᴜᴄᴋ f*ck", "BLOCK rude fck", "ғᴜᴄᴋ ****"),
    ("BLOCK rude пизда", "пи3да", "пи3да", "BLOCK rude пи3да", "*****"),
    ("BLOCKWORD rude ass", "u\u{3164}ass", "u\u{3164}ass", "BLOCK rude ass", "u\u{3164}***"),
    ("BLOCK rude sik", "Işık", "I***", "ALLOW Işık", "Işık"),
  )
  expect seen(lists_of([entry]), typed) == wanted
  expect seen(lists_of([entry, cure]), typed) == cured
}

test "findings of one category that overlap become one" {
  var findings = List<Finding>()
  for (category, from, to) in [("a", 1, 3), ("a", 3, 5), ("b", 3, 5), ("a", 2, 6), ("a", 6, 7)] {
    add_finding(edit findings, Finding { category, from, to })
  }

  expect findings.map(it => "{it.category} {it.from} {it.to}") == ["b 3 5", "a 1 6", "a 6 7"]
}

fn masks_in(text: Str) -> List<Bool> {
  seen(sample_lists(), text).char_list().map(char => char == '*')
}

// Each of these is the "a" of an alphabet that Unicode has in one run.
const alphabets = ['ａ', 'ⓐ', '𝐚', '𝗮', '𝚊', '🄰', '🅐', '🅰']

test "a line in a styled alphabet is masked just where the plain line is" (seed: u64) {
  var rng = random.new(seed), plain = ""
  words = [
    "nice ", "good ", "job ", "always ", "so ", "noob ", "crap", "no", "o", "ob", "x", " ", ".",
  ]
  for _ in 0..8 { plain.add(words[rng.below(words.size)]) }

  for a in alphabets {
    styled = plain.char_list().map(char => {
      if char is not 'a'..='z' { return char }
      Char.of(u32(Int(a) + Int(char) - Int('a'))) else panic("an alphabet has 26 letters")
    })

    expect (a, plain, masks_in(Text.from_chars(styled))) == (a, plain, masks_in(plain))
  }
}

fn flag_letter(position: Int) -> Char {
  Char.of(u32(Int('🇦') + position)) else panic("an alphabet has 26 letters")
}

test "no flag stands for a letter, or hides a word that it's put into" {
  var every_letter = Lists()
  for letter in "abcdefghijklmnopqrstuvwxyz".chars {
    expect every_letter.apply(:block("mean", "{letter}")) is none
  }

  lists = sample_lists()
  for pair in 0..26 * 26 {
    flag: Text = "{flag_letter(pair / 26)}{flag_letter(pair % 26)}"
    expect seen(every_letter, flag) == flag
    expect seen(lists, "{flag}c{flag}r{flag}{flag}ap{flag}class{flag}")
      == "{flag}**********{flag}class{flag}"
  }
}

test "a flag letter with no partner is masked just where the plain letter is" {
  position = each(0..26)
  for line in ["no_ob", "n o o b_", "_n o o b", "class_", "_diot", "he_l", "sh_t up", "a_s"] {
    plain = line.replace("_", "{Char(u8(Int('A') + position))}")
    expect (plain, masks_in(line.replace("_", "{flag_letter(position)}")))
      == (plain, masks_in(plain))
  }
}

// A circled or squared letter, or a lone flag letter, is a symbol to Unicode and a letter to a
// reader.
fn is_styled_letter(char: Char) -> Bool {
  letters = unicode.nfkd("{char}")
    .char_list()
    .count(part => unicode.is_letter(part) or unicode.is_digit(part))
  letters == 1 or char is '🅐'..='🅩' | '🅰'..='🆉' | '🇦'..='🇿'
}

test "no symbol in Unicode spoils an innocent word that it follows, or hides a split one" {
  lists = lists_of(["BLOCK mean noob", "BLOCK rude hell", "ALLOW hello"])
  var spoilers = List<Char>()
  for code in 0..0x20000 {
    char = Char.of(u32(code)) else continue
    if not unicode.is_punctuation_or_symbol(char) or is_styled_letter(char) { continue }
    sent = seen(lists, "n o o b{char} hello{char}")
    if not sent.starts_with("* * * *") or not sent.contains(" hello") { spoilers.push(char) }
  }

  expect spoilers == []
}
