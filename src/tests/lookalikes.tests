// Words in one piece, in plain letters or lookalikes. glyphs.tests has how each character is read.
import random
import ./reading { masks_in, sample_lists, seen }

test "a listed word is found, even inside another" {
  lists = sample_lists()
  expect seen(lists, "") == ""
  expect seen(lists, "gg, Zoë 🎉") == "gg, Zoë 🎉"
  expect seen(lists, "NOOB! what a noob.") == "****! what a ****."
  expect seen(lists, "xXnoobXx dumbass") == "xX****Xx dumb***"
  expect seen(lists, "noobnoob") == "********"
  expect seen(lists, "Shut up, shutup") == "**** **, ******"
}

test "lookalikes are found" {
  lists = sample_lists()
  expect seen(lists, "n00b 1d!0t ldiot heII @$$ (rap") == "**** ***** ***** **** *** ****"
  expect seen(lists, "nооb ｎｏｏｂ ñöób 🅽🅾🅾🅱 дypak") == "**** **** **** **** *****"
  expect seen(lists, "nΟοΒ ДYPAK") == "**** *****"
  expect seen(lists, "xno\u{200b}ob\u{301}x") == "x******x"
}

test "whatever looks like a capital I passes for an l" {
  lists = sample_lists()
  expect seen(lists, "heΙΙ heІІ he𝖨𝖨 heＩＩ") == "**** **** **** ****"
}

test "an accent that folds to a letter is still an accent" {
  expect seen(sample_lists(), "n\u{353}o\u{345}ob crᾳp") == "****** ****"
}

test "clean words in boxed letters arrive as typed" {
  text = each("🅽🅸🅲🅴 🅶🅾🅾🅳 🅹🅾🅱", "🅝🅘🅒🅔 🅖🅞🅞🅓 🅙🅞🅑")
  expect seen(sample_lists(), text) == text
}

// Each of these is the "a" of an alphabet that Unicode has in one run.
const alphabets = ['ａ', 'ⓐ', '𝐚', '𝗮', '𝚊', '🄰', '🅐', '🅰']

test "a line in a styled alphabet is masked just where the plain line is" (seed: u64) {
  var rng = random.new(seed), plain = ""
  words = [
    "nice ", "good ", "job ", "always ", "so ", "noob ", "crap", "no", "o", "ob", "x", " ", ".",
  ]
  for _ in 0..8 { plain.add(words[rng.below(words.size)]) }

  for a in alphabets {
    styled = plain.char_list().map(char => {
      if char is not 'a'..='z' { return char }
      Char.of(u32(Int(a) + Int(char) - Int('a'))) else panic("an alphabet has 26 letters")
    })

    expect (a, plain, masks_in(Text.from_chars(styled))) == (a, plain, masks_in(plain))
  }
}
