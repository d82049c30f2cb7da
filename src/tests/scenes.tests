// Helpers for the tests that run the real main on a simulated network and clock.
import server/scenarios { close, write_bytes }
import ../main
import ../protocol { Refusal }

pub const token = "a-token-for-the-tests"

pub fn with_server(scenario: fn()) {
  scenarios.run(
    main.main,
    settings: ["--listen", "127.0.0.1:8090", "MODERATORS=mia:{token}"],
    scenario,
  )
}

// Sends a line on the named connection, which stays open, and returns what arrives within a second.
pub fn send(connection: Str, line: Str) -> Text {
  write_bytes(connection, "{line}\n", 1s).bytes().utf8_lossy()
}

pub fn receive(connection: Str) -> Text { write_bytes(connection, "", 1s).bytes().utf8_lossy() }

// Puts the players in one lobby, each on a connection of their name, with nothing left to read.
pub fn join(names: [Str], lobby: Str = "red") {
  for name in names { expect send(name, "JOIN {lobby} {name}").starts_with("OK\n") }
  for name in names { _ = receive(name) }
}

// Signs in on the connection "mod", and makes these edits.
pub fn moderate(commands: [Str]) {
  expect send("mod", "MOD {token}") == "OK\n"
  for command in commands { expect send("mod", command) == "OK\n" }
}

pub fn is_turned_away(line: Str, refusal: Refusal) -> Bool {
  reply = write_bytes("stranger", "{line}\nJOIN red stranger\n", 1s)
  close("stranger")
  reply.bytes() == refusal.line() and reply.is_closed()
}

// Has a new player say these lines, and returns all that they're sent back. They have to be told of
// just the lines that are masked. Another player, ann, hides every category as they do, so she has
// to be sent the same messages.
pub fn chat(name: Str, lines: [Str]) -> Text {
  join(["ann", name])

  var replies = ""
  for line in lines {
    reply = send(name, "SAY {line}")
    expect reply.contains("\nWITHHELD") == messages_in(reply).has('*')
    replies.add(reply)
  }

  expect receive("ann").lines() == replies.lines().filter(line => line.starts_with("MSG "))
  replies
}

// Just the text of each MSG line, with line breaks between them.
pub fn messages_in(replies: Str) -> Text {
  replies.lines().filter_map(line => (try line.strip_prefix("MSG ")).cut(' ').1).join("\n")
}

// ## Replies

pub fn withheld(what: Str) -> Text {
  "WITHHELD {what} Masked for players who hide this category.\n"
}

pub fn withheld_as_last_piece(what: Str) -> Text {
  withheld(what).trim_end() + " It finishes a word that your last line or your name began.\n"
}

pub fn name_withheld(category: Str) -> Text {
  "WITHHELD {category} name Your name is masked for players who hide this category.\n"
}

pub fn counted(lines: [Str]) -> Text { "OK {lines.size}\n{lines.join("\n")}\n" }

pub fn roll(names: [Str]) -> Text {
  lines: List<Text> = names.map(name => "HERE " + name)
  counted(lines)
}

// ## Lists that several rules are tried on

// In the order of LIST.
pub const mixed_lists: List<Str> = [
  "BLOCK mean dumbass",
  "BLOCKWORD mean ez",
  "BLOCKWORD swear ass",
  "BLOCKWORD swear hell",
  "BLOCK swear shit",
  "ALLOW assess",
]

pub const usual_lists: List<Str> = [
  "BLOCK swear shit",
  "BLOCK swear ass",
  "BLOCK swear fuck",
  "BLOCK sexual tit",
  "BLOCK mean noob",
  "BLOCK mean dumbass",
  "ALLOW bass",
]
