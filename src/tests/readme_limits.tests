// The limits of the filter that README.md gives moderators, and their cures.
import ./reading { lists_of, seen }

test "the limits that README.md gives moderators are as it says" {
  var lists = lists_of(["ALLOW 操作"])
  for word in ["shit", "noob", "crap", "หี", "개", "操"] {
    expect lists.apply(:block("rude", word)) is none
  }

  (typed, wanted) = each(
    ("bullsh!!t bullshi!t", "bull***** bullshi!t"),
    ("no crap ob", "no **** ob"),
    ("หา 객 我在操作", "*า * 我在*作"),
    ("noʼob noーob", "noʼob noーob"),
  )
  expect seen(lists, typed) == wanted
}

test "README.md's cures mend its false alarms and its misses" {
  (entry, typed, wanted, cure, cured) = each(
    ("BLOCKWORD rude tit", "tilted", "****ed", "ALLOW tilted", "tilted"),
    ("BLOCK rude die", "idle", "i***", "ALLOW idle", "idle"),
    ("BLOCKWORD rude ass", "45s 45$", "*** ***", "ALLOW 45s", "45s ***"),
    ("BLOCKWORD rude ass", "a 5-5 tie", "* *** tie", "ALLOW a 5-5", "a 5-5 tie"),
    ("BLOCKWORD rude shit", "takes 5 hits", "takes * ***s", "ALLOW 5 hits", "takes 5 hits"),
    ("BLOCKWORD rude rape", "rapes raped", "****s raped", "BLOCKWORD rude raped", "****s *****"),
    ("BLOCK rude 1488", "I488", "I488", "BLOCK rude I488", "****"),
    ("BLOCK rude n00b", "noob", "noob", "BLOCK rude noob", "****"),
    ("BLOCK rude fuck", "ғᴜᴄᴋ f*ck", "ғᴜᴄᴋ f*ck", "BLOCK rude fck", "ғᴜᴄᴋ ****"),
    ("BLOCK rude пизда", "пи3да", "пи3да", "BLOCK rude пи3да", "*****"),
    ("BLOCKWORD rude ass", "u\u{3164}ass", "u\u{3164}ass", "BLOCK rude ass", "u\u{3164}***"),
    ("BLOCK rude sik", "Işık", "I***", "ALLOW Işık", "Işık"),
  )
  expect seen(lists_of([entry]), typed) == wanted
  expect seen(lists_of([entry, cure]), typed) == cured
}
