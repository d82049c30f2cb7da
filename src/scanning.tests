import random
import ./tests/reading { lists_of, sample_lists, seen }

test "a listed word is found, even inside another" {
  lists = sample_lists()
  expect seen(lists, "") == ""
  expect seen(lists, "gg, Zoë 🎉") == "gg, Zoë 🎉"
  expect seen(lists, "NOOB! what a noob.") == "****! what a ****."
  expect seen(lists, "xXnoobXx dumbass") == "xX****Xx dumb***"
  expect seen(lists, "noobnoob") == "********"
  expect seen(lists, "Shut up, shutup") == "**** **, ******"
}

test "lookalikes are found" {
  lists = sample_lists()
  expect seen(lists, "n00b 1d!0t ldiot heII @$$ (rap") == "**** ***** ***** **** *** ****"
  expect seen(lists, "nооb ｎｏｏｂ ñöób 🅽🅾🅾🅱 дypak") == "**** **** **** **** *****"
  expect seen(lists, "nΟοΒ ДYPAK") == "**** *****"
  expect seen(lists, "xno\u{200b}ob\u{301}x") == "x******x"
}

test "whatever looks like a capital I passes for an l" {
  lists = sample_lists()
  expect seen(lists, "heΙΙ heІІ he𝖨𝖨 heＩＩ") == "**** **** **** ****"
}

test "an accent that folds to a letter is still an accent" {
  expect seen(sample_lists(), "n\u{353}o\u{345}ob crᾳp") == "****** ****"
}

test "letters may be stretched, but not dropped" {
  lists = sample_lists()
  expect seen(lists, "nnnooo0oobbb!") == "************!"
  expect seen(lists, "id!!iiot") == "********"
  expect seen(lists, "hell|") == "*****"
  expect seen(lists, "nob as") == "nob as"
}

test "a symbol that stands for a letter can be stretched, even inside a word" {
  lists = sample_lists()
  expect seen(lists, "cr@@p xcr@px xcraapx xcr@@px") == "***** x****x x*****x x*****x"
  expect seen(lists, "xid!|!otx") == "x*******x"
}

test "a symbol after a plain letter is a gap, and doesn't stretch it" {
  expect seen(lists_of(["BLOCK rude shit"]), "sushi!!time") == "sushi!!time"
}

test "spaces and punctuation may be inserted" {
  lists = sample_lists()
  expect seen(lists, "you n o o b") == "you * * * *"
  expect seen(lists, "no   ob!") == "**   **!"
  expect seen(lists, "n.o_o🎉b") == "*******"
  expect seen(lists, "n 0 0 0 0 b") == "* * * * * *"
  expect seen(lists, "n o o bs, cr ap1ng") == "* * * *s, ** **1ng"
}

test "holding down any keys of an ending never hides the split word before it" (seed: u64) {
  var rng = random.new(seed)
  lists = sample_lists()
  for ending in ["s", "es", "ed", "ER", "3r5", "ing", "1n9", "in", "ÿ", "e$", "e®s"] {
    held = ending.char_list().map(key => "{key}".repeat(rng.between(1, 4))).join("")
    expect seen(lists, "cr ap{held}!") == "** **{held}!"
  }
}

test "a word isn't pieced together from parts of other words" {
  text = each("was sad", "as sure as", "no objection", "piano ob", "she'll", "shut upstairs")
  expect seen(sample_lists(), text) == text
}

test "clean words in boxed letters arrive as typed" {
  text = each("🅽🅸🅲🅴 🅶🅾🅾🅳 🅹🅾🅱", "🅝🅘🅒🅔 🅖🅞🅞🅓 🅙🅞🅑")
  expect seen(sample_lists(), text) == text
}

test "a mask doesn't spread to what's beside the word" {
  lists = sample_lists()
  expect seen(lists, "what a ass") == "what a ***"
  expect seen(lists, "noob by far") == "**** by far"
  expect seen(lists, "(crap) !idiot") == "(****) !*****"
}

test "findings of one category that overlap become one" {
  var findings = List<Finding>()
  for (category, from, to) in [("a", 1, 3), ("a", 3, 5), ("b", 3, 5), ("a", 2, 6), ("a", 6, 7)] {
    add_finding(edit findings, Finding { category, from, to })
  }

  expect findings.map(it => "{it.category} {it.from} {it.to}") == ["b 3 5", "a 1 6", "a 6 7"]
}

fn masks_in(text: Str) -> List<Bool> {
  seen(sample_lists(), text).char_list().map(char => char == '*')
}

// Each of these is the "a" of an alphabet that Unicode has in one run.
const alphabets = ['ａ', 'ⓐ', '𝐚', '𝗮', '𝚊', '🄰', '🅐', '🅰']

test "a line in a styled alphabet is masked just where the plain line is" (seed: u64) {
  var rng = random.new(seed), plain = ""
  words = [
    "nice ", "good ", "job ", "always ", "so ", "noob ", "crap", "no", "o", "ob", "x", " ", ".",
  ]
  for _ in 0..8 { plain.add(words[rng.below(words.size)]) }

  for a in alphabets {
    styled = plain.char_list().map(char => {
      if char is not 'a'..='z' { return char }
      Char.of(u32(Int(a) + Int(char) - Int('a'))) else panic("an alphabet has 26 letters")
    })

    expect (a, plain, masks_in(Text.from_chars(styled))) == (a, plain, masks_in(plain))
  }
}

fn flag_letter(position: Int) -> Char {
  Char.of(u32(Int('🇦') + position)) else panic("an alphabet has 26 letters")
}

test "no flag stands for a letter, or hides a word that it's put into" {
  var every_letter = Lists()
  for letter in "abcdefghijklmnopqrstuvwxyz".chars {
    expect every_letter.apply(:block("mean", "{letter}")) is none
  }

  lists = sample_lists()
  for pair in 0..26 * 26 {
    flag: Text = "{flag_letter(pair / 26)}{flag_letter(pair % 26)}"
    expect seen(every_letter, flag) == flag
    expect seen(lists, "{flag}c{flag}r{flag}{flag}ap{flag}class{flag}")
      == "{flag}**********{flag}class{flag}"
  }
}

test "a flag letter with no partner is masked just where the plain letter is" {
  position = each(0..26)
  for line in ["no_ob", "n o o b_", "_n o o b", "class_", "_diot", "he_l", "sh_t up", "a_s"] {
    plain = line.replace("_", "{Char(u8(Int('A') + position))}")
    expect (plain, masks_in(line.replace("_", "{flag_letter(position)}")))
      == (plain, masks_in(plain))
  }
}
