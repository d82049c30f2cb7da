// The lines that clients send, and the errors that they can get back.
import ./glyphs

pub const max_message_size = 512
pub const max_line_size = "SAY ".size + max_message_size

// No explanation repeats what the client sent, since that hasn't been filtered.
pub table Refusal | explanation: Str {
  unknown         | "That isn't a command here."
  bad_name        | "A name is 1 to 24 ASCII letters, digits or underscores."
  name_taken      | "Someone in that lobby has that name."
  lobby_full      | "That lobby is full."
  no_category     | "There's no such category. FILTERS lists them."
  bad_text        | "Send UTF-8 text, with no control characters or direction marks."
  too_long        | "That line is too long."
  too_slow        | "You fell too far behind in reading."
  bad_token       | "That isn't a moderator's token."
  try_later       | "There were too many wrong tokens. Try again later."
  bad_word        | "A word is up to 64 bytes of letters and digits, with spaces, hyphens or apostrophes inside."
  conflict        | "A word can't be both blocked and innocent."
  not_listed      | "That word isn't on that list."
  lists_full      | "The lists have no room for that."
  not_saved       | "That may not have been saved. It's safe to send it again."
  server_full     | "The server is full."
}

pub fn Refusal.line(self) -> Text { "ERR {@name} {@explanation}\n" }

// The name of a player, a lobby or a category. Only a player's keeps its case.
pub type Name = Text where 1 <= it.size <= 24 and it.bytes.all(byte => is_name_byte(byte))

fn is_name_byte(byte: u8) -> Bool { byte is 'a'..='z' | 'A'..='Z' | '0'..='9' | '_' }

pub type Category = Name

// A word or a phrase for the lists. Other symbols are refused and not dropped, or blocking "a$$"
// would block "a".
pub type Word = Text where it.size <= 64 and is_word(it)

fn is_word(text: Str) -> Bool {
  typed = text.char_list()
  seen = glyphs.of(typed)
  seen.first() is some(first)
    and first.from == 0
    and first.kind is not :symbol
    and seen.last() is some(last)
    and last.kind is not :symbol
    and seen.all(glyph => glyph.kind is not :symbol or typed[glyph.from] is ' ' | '-' | '\'' | '’')
}

// A connection's first line.
pub type Greeting = join(lobby: Name, name: Name) | moderate(token: Text)

pub type PlayerCommand = say(Text) | show(Category) | hide(Category) | filters | who | quit
pub type ModeratorCommand = change(ListEdit) | list | try_line(Text) | quit

pub type ListEdit =
  | block(category: Category, word: Word)
  | block_word(category: Category, word: Word)
  | unblock(category: Category, word: Word)
  | allow(Word)
  | disallow(Word)

pub fn parse_greeting(line: [u8]) -> Greeting fails Refusal {
  match printable_text(line).words().list() {
    ["JOIN", lobby, name] => :join(parse_name(lobby.lower_ascii()), parse_name(name))
    ["MOD", token] => :moderate(token)
    else => fail Refusal.unknown
  }
}

pub fn parse_player_command(line: [u8]) -> PlayerCommand fails Refusal {
  // A message is the rest of the line, byte for byte.
  claim if succeeds and result is :say(message) { line == "SAY ".bytes + message.bytes }

  text = printable_text(line)
  if text.strip_prefix("SAY ") is some(message) { return :say(message) }
  match text.words().list() {
    ["SHOW", category] => :show(parse_category(category))
    ["HIDE", category] => :hide(parse_category(category))
    ["FILTERS"] => :filters
    ["WHO"] => :who
    ["QUIT"] => :quit
    else => fail Refusal.unknown
  }
}

pub fn parse_moderator_command(line: [u8]) -> ModeratorCommand fails Refusal {
  // The text to try is the rest of the line, byte for byte.
  claim if succeeds and result is :try_line(tried) { line == "TRY ".bytes + tried.bytes }

  text = printable_text(line)
  if text.strip_prefix("TRY ") is some(tried) { return :try_line(tried) }
  words = text.words().list()
  match words {
    ["BLOCK", category, ..] => :change(:block(parse_category(category), parse_word(words[2..])))
    ["BLOCKWORD", category, ..] =>
      :change(:block_word(parse_category(category), parse_word(words[2..])))
    ["UNBLOCK", category, ..] => :change(:unblock(parse_category(category), parse_word(words[2..])))
    ["ALLOW", ..] => :change(:allow(parse_word(words[1..])))
    ["DISALLOW", ..] => :change(:disallow(parse_word(words[1..])))
    ["LIST"] => :list
    ["QUIT"] => :quit
    else => fail Refusal.unknown
  }
}

// A control character could make a message pass for someone else's, and a direction mark could
// display a word that was typed backward.
fn printable_text(line: [u8]) -> Text fails Refusal {
  text = line.utf8() else fail Refusal.bad_text
  if text.char_list().any(char => char.is_unsafe_to_print()) { fail Refusal.bad_text }
  text
}

fn parse_name(text: Str) -> Name fails Refusal { Name.of(text) else fail Refusal.bad_name }

fn parse_category(text: Str) -> Category fails Refusal { parse_name(text.lower_ascii()) }

fn parse_word(parts: [Str]) -> Word fails Refusal {
  Word.of(parts.join(" ")) else fail Refusal.bad_word
}

expect parse_greeting("JOIN Red Ann_7") == :join("red", "Ann_7")
expect parse_greeting("JOIN red ann:") fails Refusal.bad_name
expect parse_greeting("JOIN red {"a".repeat(25)}") fails Refusal.bad_name
expect parse_player_command("SAY  two  spaces ") == :say(" two  spaces ")
expect parse_player_command("SAY hi\rMSG bo hi") fails Refusal.bad_text
expect parse_player_command("SAY \u{202e}boon") fails Refusal.bad_text
expect parse_player_command([0xff]) fails Refusal.bad_text
expect parse_moderator_command("BLOCK Mean shut  up") == :change(:block("mean", "shut up"))
expect parse_moderator_command("BLOCKWORD Mean go  die") == :change(:block_word("mean", "go die"))
expect parse_moderator_command("BLOCK mean n🇴ob") == :change(:block("mean", "n🇴ob"))

expect parse_moderator_command(
  "{each("BLOCK", "BLOCKWORD")} mean {each("", "a$$", "a*s", "-a", "a🇺🇸b", "\u{200b}", "a".repeat(65))}"
) fails Refusal.bad_word
