// The lines that clients send, and the errors that they can get back.

pub const max_message_size = 512
pub const max_line_size = "SAY ".size + max_message_size

// No explanation repeats what the client sent, since that hasn't been filtered.
pub table Refusal | explanation: Str {
  unknown         | "That isn't a command here."
  bad_name        | "A name is 1 to 24 ASCII letters, digits or underscores."
  name_taken      | "Someone in that lobby has that name."
  lobby_full      | "That lobby is full."
  bad_text        | "Send UTF-8 text, with no control characters or direction marks."
  too_long        | "That line is too long."
  too_slow        | "You fell too far behind in reading."
  server_full     | "The server is full."
}

pub fn Refusal.line(self) -> Text { "ERR {@name} {@explanation}\n" }

// The name of a player or a lobby.
pub type Name = Text where 1 <= it.size <= 24 and it.bytes.all(byte => is_name_byte(byte))

fn is_name_byte(byte: u8) -> Bool { byte is 'a'..='z' | 'A'..='Z' | '0'..='9' | '_' }

// A connection's first line.
pub type Greeting = join(lobby: Name, name: Name)

pub type PlayerCommand = say(Text) | quit

pub fn parse_greeting(line: [u8]) -> Greeting fails Refusal {
  match printable_text(line).words().list() {
    ["JOIN", lobby, name] => :join(parse_name(lobby.lower_ascii()), parse_name(name))
    else => fail Refusal.unknown
  }
}

pub fn parse_player_command(line: [u8]) -> PlayerCommand fails Refusal {
  text = printable_text(line)
  if text.strip_prefix("SAY ") is some(message) { return :say(message) }
  match text.words().list() {
    ["QUIT"] => :quit
    else => fail Refusal.unknown
  }
}

// A control character could make a message pass for someone else's, and a direction mark could
// display a word that was typed backward.
fn printable_text(line: [u8]) -> Text fails Refusal {
  text = line.utf8() else fail Refusal.bad_text
  if text.char_list().any(char => char.is_unsafe_to_print()) { fail Refusal.bad_text }
  text
}

fn parse_name(text: Str) -> Name fails Refusal { Name.of(text) else fail Refusal.bad_name }

expect parse_greeting("JOIN Red Ann_7") == :join("red", "Ann_7")
expect parse_greeting("JOIN red ann:") fails Refusal.bad_name
expect parse_greeting("JOIN red {"a".repeat(25)}") fails Refusal.bad_name
expect parse_player_command("SAY  two  spaces ") == :say(" two  spaces ")
expect parse_player_command("SAY hi\rMSG bo hi") fails Refusal.bad_text
expect parse_player_command("SAY \u{202e}boon") fails Refusal.bad_text
expect parse_player_command([0xff]) fails Refusal.bad_text
