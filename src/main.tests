// Checks the whole server against a plain list of players. Each rule's own tests are in tests/.
import server/scenarios { close }
import ./tests/scenes {
  moderate, receive, roll, send, with_server, withheld, withheld_as_last_piece,
}

with scenarios

type Person = ann | bo | cy
type Room = red | blue

table Topic | word: Str {
  mean      | "noob"
  rude      | "crap"
}

type Action = say(Topic) | begin_word | finish_word | toggle(Topic) | who | quit | hang_up

// A person who isn't in a lobby joins the step's room, in place of its action.
type Steps = List<(Person, Room, Action)> where it.size <= 40

data Guest { person: Person, room: Room, shown: Set<Topic> = Set(), has_begun_word: Bool = false }

// What the reader is sent when the speaker says a text, which finishes a word if one is `found`.
fn heard(lobby: [Guest], speaker: Guest, reader: Guest, text: Str, found: Topic?) -> Text {
  hiders = lobby.filter(guest => found is some(topic) and not guest.shown.has(topic))
  seen: Text = if hiders.has(reader) { "*".repeat(text.size) } else { text }
  var lines: Text = "MSG {speaker.person.name} {seen}\n"
  if reader == speaker and found is some(topic) and not hiders.is_empty() {
    what: Text = "{topic.name} 1-{text.size}"
    lines.add(if text == topic.word { withheld(what) } else { withheld_as_last_piece(what) })
  }

  lines
}

// Takes a step on the server and in the model. Returns what the server sent back, and what the
// model says that each person is sent.
fn take_step(
  edit guests: List<Guest>,
  person: Person,
  room: Room,
  action: Action,
) -> (Text, Map<Person, Text>) {
  at = guests.find_where(guest => guest.person == person) else {
    guests.push(Guest { person, room })
    joined: Text = "JOINED {person.name}\n"
    var due = Map.of(guests.filter(guest => guest.room == room), guest => (guest.person, joined))
    due[person] = "OK\n{joined}"
    return (send(person.name, "JOIN {room.name} {person.name}"), due)
  }

  actor = guests[at]
  lobby = guests.filter(guest => guest.room == actor.room)
  var text = "", found: Topic? = none
  match action {
    :say(topic) => (text, found) = (topic.word, topic)
    :begin_word => text = "cr"
    :finish_word => (text, found) = ("ap", if actor.has_begun_word { :rude } else { none })
    :toggle(topic) => {
      is_shown = guests[at].shown.add(topic)
      if not is_shown { guests[at].shown.swap_remove(topic) }
      reply = send(person.name, "{if is_shown { "SHOW" } else { "HIDE" }} {topic.name}")
      return (reply, Map.of_pairs([(person, "OK\n")]))
    }
    :who => {
      listed = roll(lobby.map(guest => guest.person.name))
      return (send(person.name, "WHO"), Map.of_pairs([(person, listed)]))
    }
    :quit | :hang_up => {
      guests.remove(at)
      if action is :quit { expect send(person.name, "QUIT") == "OK\n" }
      close(person.name)
      return ("", Map.of(lobby, guest => (guest.person, "LEFT " + person.name + "\n")))
    }
  }

  guests[at].has_begun_word = action is :begin_word
  due = Map.of(lobby, guest => (guest.person, heard(lobby, actor, guest, text, found)))
  (send(person.name, "SAY {text}"), due)
}

test "as players come, go, speak and change settings, each is sent just what's due" (steps: Steps) {
  with_server(() => {
    moderate(["BLOCK mean noob", "BLOCK rude crap"])
    var guests = List<Guest>()
    for (person, room, action) in steps {
      (reply, due) = take_step(edit guests, person, room, action)
      for guest in guests {
        sent = if guest.person == person { reply } else { receive(guest.person.name) }
        expect sent == (due.get(guest.person) else "")
      }
    }
  })
}
