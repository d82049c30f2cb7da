test "a word can be in several categories, which last as long as they have words" {
  var lists = Lists()
  for category in ["rude", "mean", "meaner"] {
    expect lists.apply(:block(category, "Noob")) is none
  }

  expect lists.apply(:block("mean", "NOOB")) is none
  expect lists.apply(:block("mean", "loser")) is none
  expect lists.categories() == ["mean", "meaner", "rude"]

  expect lists.apply(:unblock("rude", "noob")) is none
  expect lists.apply(:unblock("rude", "noob")) == :not_listed
  expect not lists.has_category("rude")
  expect lists.as_commands() == ["BLOCK mean loser", "BLOCK mean noob", "BLOCK meaner noob"]
}

test "a word can't be both blocked and innocent" {
  var lists = Lists()
  expect lists.apply(:block("rude", "hell")) is none
  expect lists.apply(:allow("HELL")) == :conflict
  expect lists.apply(:allow("he’ll")) is none
  expect lists.apply(:block("rude", "He'll")) == :conflict

  expect lists.apply(:disallow("he'll")) is none
  expect lists.apply(:disallow("he'll")) == :not_listed
  expect lists.as_commands() == ["BLOCK rude hell"]
}

test "a word has one kind in each category, and UNBLOCK removes either" {
  var lists = Lists()
  expect lists.apply(:block("rude", "noob")) is none
  for word in ["noob", "NOOB"] { expect lists.apply(:block_word("mean", word)) is none }
  expect lists.as_commands() == ["BLOCKWORD mean noob", "BLOCK rude noob"]

  expect lists.apply(:block("mean", "Noob")) is none
  expect lists.apply(:block_word("rude", "Noob")) is none
  expect lists.as_commands() == ["BLOCK mean noob", "BLOCKWORD rude noob"]

  for category in ["mean", "rude"] { expect lists.apply(:unblock(category, "noob")) is none }
  expect lists.categories() == [] and lists.standalone.size() == 0
}

test "a word is refused if it would be too long once it's in lower case" {
  var lists = Lists()
  word = "İ".repeat(32)
  expect lists.apply(each(:block("mean", word), :block_word("mean", word), :allow(word)))
    == :bad_word
}

test "there are at most 32 categories" {
  var lists = Lists()
  for i in 0..32 { expect lists.apply(:block("c{i}", "noob")) is none }
  expect lists.apply(:block("another", "noob")) == :lists_full
  expect lists.apply(:block("c0", "loser")) is none
}

test "both kinds share the limits, and a word can switch when the lists are full" {
  var lists = Lists()
  for i in 0..50_000 {
    if i == 32 {
      expect lists.apply(:block_word("another", "noob")) == :lists_full
    }

    (category, word): (Category, Word) = ("c{i % 32}", "w{i}")
    expect lists.apply(
      if i % 2 == 0 { :block(category, word) } else { :block_word(category, word) }
    ) is none
  }

  expect lists.apply(:block("c0", "noob")) == :lists_full
  expect lists.apply(:block_word("c0", "noob")) == :lists_full
  expect lists.apply(:block_word("c0", "w0")) is none
  expect lists.apply(:block("c1", "w1")) is none

  commands = lists.as_commands()
  expect commands.size == 50_000 and commands.has("BLOCKWORD c0 w0") and commands.has("BLOCK c1 w1")
}

test "a word is saved in a form that's read as the word itself is, whatever its letters" {
  for code in 0..0x20000 {
    char = Char.of(u32(code)) else continue
    word = protocol.Word.of("a{char}a") else continue
    expect (word, glyphs.spelling(key_of(word))) == (word, glyphs.spelling(word))
  }
}

test "LIST's commands build the same lists again, from the longest word of any letter" {
  is_blocked = each(true, false)
  for code in 0..0x20000 {
    char = Char.of(u32(code)) else continue
    word = protocol.Word.of("{char}".repeat(64 / char.utf8_size())) else continue
    if key_of(word) == word { continue }

    var lists = Lists(), rebuilt = Lists()
    _ = lists.apply(if is_blocked { :block("mean", word) } else { :allow(word) })
    for command in lists.as_commands() {
      :change(list_edit) = protocol.parse_moderator_command(command) else panic("not an edit")
      expect rebuilt.apply(list_edit) is none
    }

    expect rebuilt.as_commands() == lists.as_commands()
  }
}

test "a line is read in just the alphabets that the blocked words use" {
  var lists = Lists()
  for (list_edit, readings) in [
    (ListEdit.block("mean", "noob"), "o"),
    (:allow("бот"), "o"),
    (:block_word("mean", "xуй"), "o\u{43e}"),
    (:block("rude", "πίπα"), "o\u{3bf}\u{43e}"),
    (:unblock("mean", "xуй"), "o\u{3bf}"),
  ] {
    expect lists.apply(list_edit) is none
    expect lists.glyphs_of(['o']).map(glyph => Text.from_chars(glyph.readings)) == [readings]
  }
}
