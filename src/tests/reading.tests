// Helpers for the tests that scan lines with no server.
import ../lists { Lists }
import ../masking { Settings }
import ../protocol { Name }
import ../senders { Sender }

// Makes these edits, each written as a moderator would send it.
pub fn apply(edit lists: Lists, commands: [Str]) {
  for command in commands {
    :change(list_edit) = protocol.parse_moderator_command(command) else panic("not an edit")
    expect lists.apply(list_edit) is none
  }
}

pub fn lists_of(commands: [Str]) -> Lists {
  var lists = Lists()
  apply(edit lists, commands)
  lists
}

pub fn blocking(word: Str) -> Lists { lists_of(["BLOCK mean {word}"]) }

pub fn sample_lists() -> Lists {
  lists_of([
    "BLOCK mean noob",
    "BLOCK mean idiot",
    "BLOCK mean shut up",
    "BLOCK mean дурак",
    "BLOCK rude ass",
    "BLOCK rude crap",
    "BLOCK rude hell",
    "BLOCK drugs 420",
    "BLOCK rude asshat",
    "BLOCK mean go die",
    "ALLOW class",
    "ALLOW bass",
    "ALLOW as",
    "ALLOW go",
    "ALLOW hello",
    "ALLOW he'll",
    "ALLOW hell pass",
    "ALLOW assécher",
  ])
}

pub fn few_words() -> Lists {
  lists_of([
    "BLOCK mean noob", "BLOCK mean ass", "BLOCK mean dumbass", "ALLOW class", "ALLOW bass",
    "ALLOW dumb",
  ])
}

// What a reader sees of the text's lines, if one player says them `pause` apart. The reader hides
// every category but the one that's `shown`.
pub fn seen(
  lists: Lists,
  text: Str,
  shown: Str = "neither",
  name: Name = "kit",
  pause: Duration = 1s,
) -> Text {
  var sender = Sender(name), settings = Settings(), now = Clock.monotonic(), messages = List<Text>()
  settings.set_blocked(shown, false)
  for line in text.split('\n') {
    :said(message) = sender.say(lists, line, now).event else panic("not a message")
    messages.push(message.text_for(settings))
    now += pause
  }

  messages.join("\n")
}

// Which characters of the text are masked under the sample lists.
pub fn masks_in(text: Str) -> List<Bool> {
  seen(sample_lists(), text).char_list().map(char => char == '*')
}
