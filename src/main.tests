// These tests run the real main on a simulated network and clock.
import server/scenarios { close, power_loss, start }
import ./protocol { Refusal }
import ./tests/scenes {
  chat, counted, join, messages_in, mixed_lists, moderate, name_withheld, receive, roll, send,
  token, usual_lists, with_server, withheld, withheld_as_last_piece,
}

with scenarios

// ## Filtering

test "a moderator can mend a false alarm" {
  with_server(() => {
    moderate(["BLOCK rude crap"])
    join(["ann", "bo"])
    _ = send("ann", "SAY got scrap?")
    expect send("mod", "ALLOW scrap") == "OK\n"
    _ = send("ann", "SAY got scrap? crap")
    expect receive("bo") == "MSG ann got s****?\nMSG ann got scrap? ****\n"
  })
}

// ## Flags

test "flags don't spell words, and a flag letter with no partner isn't a gap" {
  line = each("🇦🇷 🇺🇸 🇪🇸", "go 🇹🇷 🇮🇹", "🇳🇴🇴🇧", "no🇽ob")
  with_server(() => {
    moderate(usual_lists)
    expect chat("bo", [line]) == "MSG bo {line}\n"
  })
}

test "a flag is a gap, and a flag letter with no partner is a letter" {
  (line, seen, places) = each(
    ("no🇺🇸ob", "******", "1-6"),
    ("🇳 🇴 🇴 🇧", "* * * *", "1-7"),
    ("n🇴ob", "****", "1-4"),
    ("🇳\u{200b}🇴\u{200b}🇴\u{200b}🇧", "*******", "1-7"),
    ("🇺🇸🇳oob", "🇺🇸****", "3-6"),
  )
  with_server(() => {
    moderate(usual_lists)
    expect chat("bo", [line]) == "MSG bo {seen}\n" + withheld("mean {places}")
  })
}

// ## Endings

test "a stretched ending doesn't let a split word through" {
  (line, seen, what) = each(
    ("n o o bsss", "* * * *sss", "mean 1-7"),
    ("fu ckinggg", "** **inggg", "swear 1-5"),
    ("fu ckiiing", "** **iiing", "swear 1-5"),
  )
  with_server(() => {
    moderate(usual_lists)
    expect chat("bo", [line]) == "MSG bo {seen}\n" + withheld(what)
  })
}

test "the word still has to end with its ending" {
  with_server(() => {
    moderate(usual_lists)
    expect chat("bo", ["n o o bssx"]) == "MSG bo n o o bssx\n"
  })
}

// ## Innocent words that finish a blocked one

test "the mask wins over an innocent word only for those who hide the word that it finishes" {
  with_server(() => {
    moderate(usual_lists)
    join(["ann", "bo", "cy"])
    expect send("ann", "SHOW mean") == "OK\n"
    expect send("cy", "SHOW swear") == "OK\n"

    to_sender = send("bo", "SAY dum\nSAY bass")
    expect receive("ann") == "MSG bo dum\nMSG bo bass\n"
    expect receive("cy") == "MSG bo dum\nMSG bo ****\n"
    expect to_sender == "MSG bo dum\nMSG bo ****\n" + withheld_as_last_piece("mean 1-4")
  })
}

test "if everyone shows that word, nothing is withheld" {
  with_server(() => {
    moderate(usual_lists)
    join(["ann", "bo"])
    for name in ["ann", "bo"] { expect send(name, "SHOW mean") == "OK\n" }

    messages = "MSG bo dum\nMSG bo bass\nMSG bo ***\n"
    expect send("bo", "SAY dum\nSAY bass\nSAY ass") == messages + withheld("swear 1-3")
    expect receive("ann") == messages
  })
}

// ## Standalone entries

test "LIST gives each entry with its own command, and a switch survives a power failure" {
  with_server(() => {
    moderate(mixed_lists.reversed())
    expect send("mod", "LIST") == counted(mixed_lists)
    expect send("mod", "BLOCK swear ASS") == "OK\n"
    expect send("mod", "LIST")
      == counted(mixed_lists).replace("BLOCKWORD swear ass", "BLOCK swear ass")
    expect send("mod", "BLOCKWORD swear ass") == "OK\n"
    close("mod")

    power_loss()
    start([])
    moderate([])
    expect send("mod", "LIST") == counted(mixed_lists)
    expect chat("bo", ["class"]) == "MSG bo class\n"
  })
}

test "whatever fails, a word that's being switched has one kind, and a confirmed switch is kept" {
  with_server(() => {
    moderate(["BLOCK mean noob"])
    reply = simulate(() => send("mod", "BLOCKWORD mean noob"))

    listing = send("reader", "MOD {token}\nLIST")
    was_saved = listing == "OK\nOK 1\nBLOCKWORD mean noob\n"
    expect was_saved or (listing == "OK\nOK 1\nBLOCK mean noob\n" and reply != "OK\n")
  })
}

test "a standalone entry isn't found inside another word" {
  line =
    each("classes passed the assist", "hellooo", "freeze", "cl@ss", "xXassXx", "ass99", "assess")
  with_server(() => {
    moderate(mixed_lists)
    expect chat("bo", [line]) == "MSG bo {line}\n"
  })
}

test "a standalone entry is masked where it stands alone, however it's disguised" {
  (line, seen, what) = each(
    ("ass", "***", "swear 1-3"),
    ("@$$!", "***!", "swear 1-3"),
    ("a s s", "* * *", "swear 1-5"),
    ("aaassss", "*******", "swear 1-7"),
    ("kick-ass", "kick-***", "swear 6-8"),
    ("hellll no", "****** no", "swear 1-6"),
    ("3z", "**", "mean 1-2"),
    ("asses", "***es", "swear 1-3"),
    ("bullshit", "bull****", "swear 5-8"),
  )
  with_server(() => {
    moderate(mixed_lists)
    expect chat("bo", [line]) == "MSG bo {seen}\n" + withheld(what)
  })
}

test "an edit to a standalone entry, or to what excuses it, applies to the next line" {
  (command, line, wanted): (Str, Str, Text) = each(
    ("DISALLOW assess", "assess", "MSG bo ***ess\n" + withheld("swear 1-3")),
    ("BLOCK swear ASS", "class", "MSG bo cl***\n" + withheld("swear 3-5")),
    ("UNBLOCK swear ass", "ass", "MSG bo ass\n"),
  )
  with_server(() => {
    moderate(mixed_lists + [command])
    expect chat("bo", [line]) == wanted
  })
}

test "a standalone entry follows earlier lines and names" {
  (name, lines, wanted): (Str, List<Str>, Text) = each(
    ("bo", ["as", "s"], "MSG bo as\nMSG bo *\n" + withheld_as_last_piece("swear 1-1")),
    ("bo", ["cl", "ass"], "MSG bo cl\nMSG bo ***\n" + withheld("swear 1-3")),
    ("Cassie", ["hi"], "MSG Cassie hi\n"),
    ("big_ass", ["hi"], "MSG big_*** hi\n"),
    ("dr_he", ["ll"], "MSG dr_he **\n" + withheld_as_last_piece("swear 1-2")),
    ("dr_he", ["llo"], "MSG dr_he llo\n"),
  )
  with_server(() => {
    moderate(mixed_lists)
    expect chat(name, lines) == wanted
  })
}

test "a word follows its own kind in each category" {
  with_server(() => {
    moderate(mixed_lists + ["BLOCK strict ass"])
    join(["ann", "bo"])
    expect send("ann", "SHOW strict") == "OK\n"
    expect send("bo", "SAY class ass")
      == "MSG bo cl*** ***\n" + withheld("strict 3-5,7-9") + withheld("swear 7-9")
    expect receive("ann") == "MSG bo class ***\n"
  })
}

test "a standalone entry has the refusals of any blocked word" {
  with_server(() => {
    moderate(mixed_lists)
    expect send("mod", "BLOCKWORD swear assess") == Refusal.conflict.line()
    expect send("mod", "ALLOW hell") == Refusal.conflict.line()
    expect send("mod", "BLOCKWORD swear a$$") == Refusal.bad_word.line()
    expect send("mod", "BLOCKWORD swear! ass") == Refusal.bad_name.line()
  })
}

// ## After a word that's complete

const doubled_last_letters: List<Str> = [
  "BLOCKWORD swear hell",
  "BLOCKWORD swear ass",
  "BLOCK threat kill",
]

test "a word that's complete doesn't take in the next word or line" {
  (text, seen) = each(
    ("what the hell? I'm lagging", "what the ****? I'm lagging"),
    ("kill 1 more", "**** 1 more"),
    ("kick ass 5 times", "kick *** 5 times"),
    ("nice kill\nI need ammo", "nice ****\nI need ammo"),
    ("nice k!ll\ni'll cover you", "nice ****\ni'll cover you"),
  )
  with_server(() => {
    moderate(doubled_last_letters)
    expect messages_in(chat("p", text.lines())) == seen
  })
}

test "nor does one that ends a name" {
  with_server(() => {
    moderate(doubled_last_letters)
    expect chat("Road_Kill", ["I need ammo"]) == "MSG Road_**** I need ammo\n"
  })
}

test "nor does one that's innocent" {
  text = each("maybe he'll\nI mean, he might", "he'll... I don't know")
  allowed: List<Str> = each(["ALLOW he'll"], ["ALLOW he'll", "ALLOW I"])
  with_server(() => {
    moderate(["BLOCKWORD swear hell"] + allowed)
    expect messages_in(chat("p", text.lines())) == text
  })
}

test "a word that isn't complete yet goes on past a gap, and so does a longer entry" {
  (text, seen) = each(
    ("kil I", "*** *"),
    ("kil lll", "*** ***"),
    ("k i l l I", "* * * * I"),
    ("ass s hat", "*** * ***"),
    ("kil\nl", "kil\n*"),
  )
  with_server(() => {
    moderate(doubled_last_letters + ["BLOCK mean asshat"])
    expect messages_in(chat("p", text.lines())) == seen
  })
}

test "TRY ends a complete word at the gap, and follows a longer entry past it" {
  with_server(() => {
    moderate(["BLOCK threat kill", "BLOCK threat kill it"])
    expect send("mod", "TRY kill I, kill it") == counted([
      "COPY **** I, **** **",
      "BY 1-4,9-12 BLOCK threat kill",
      "BY 9-15 BLOCK threat kill it",
    ])
  })
}

// ## Russian and Greek entries

// In the order of LIST.
const russian_and_greek: List<Str> = [
  "BLOCKWORD mean бот",
  "BLOCK slur гей",
  "BLOCKWORD swear πίπα",
  "BLOCK swear бля",
  "BLOCK swear ебать",
]

fn all_masked(text: Str) -> Text {
  Text.from_chars(text.char_list().map(char => if char == ' ' { ' ' } else { '*' }))
}

test "a Russian or Greek entry doesn't mask a word that looks different" {
  text = each("вот так", "поздравляю", "надо успевать", "my parents are different", "Νίνα")
  with_server(() => {
    moderate(russian_and_greek)
    expect messages_in(chat("p", text.lines())) == text
  })
}

test "it's still masked in any case, with gaps, and in Latin lookalikes" {
  text = each("БОТ", "б\u{6f}т", "б л я", "\u{72}\u{65}й", "ΠΙΠΑ")
  with_server(() => {
    moderate(russian_and_greek)
    expect messages_in(chat("p", text.lines())) == all_masked(text)
  })
}

const in_three_alphabets: List<Str> = [
  "BLOCK swear πουτάνα",
  "BLOCK swear μουνί",
  "BLOCK swear говно",
  "BLOCK swear сука",
  "BLOCK swear pussy",
]

test "an entry is masked in letters of another alphabet that look the same" {
  text = each("ΠΟ\u{59}ΤΑΝΑ", "πουτά\u{76}α", "MOYNI", "cyka", "\u{393}ОВНО", "PUSS\u{3a5}")
  with_server(() => {
    moderate(in_three_alphabets)
    expect messages_in(chat("p", text.lines())) == all_masked(text)
  })
}

test "TRY names the entry that such letters spell" {
  with_server(() => {
    moderate(in_three_alphabets)
    expect send("mod", "TRY MOYNI") == "OK 2\nCOPY *****\nBY 1-5 BLOCK swear μουνί\n"
  })
}

test "a Russian entry is masked across lines" {
  with_server(() => {
    moderate(["BLOCK swear сука"])
    expect messages_in(chat("p", ["су", "ка"])) == "су\n**"
  })
}

test "a Russian entry is masked in a name of Latin letters" {
  with_server(() => {
    moderate(["BLOCK swear сука"])
    expect send("p", "JOIN red CYKA_99") == "OK\nJOINED ****_99\n" + name_withheld("swear")
    expect send("p", "WHO") == "OK 1\nHERE ****_99\n"
  })
}

test "a name of Latin letters can begin a Russian entry" {
  with_server(() => {
    moderate(["BLOCK swear сука"])
    expect chat("dr_cy", ["ка"]) == "MSG dr_cy **\n" + withheld_as_last_piece("swear 1-2")
  })
}

test "a Russian innocent word counts in any case, but not with a Latin letter in it" {
  (text, wanted) = each(("два РУБЛЯ", "два РУБЛЯ"), ("два \u{70}убля", "два \u{70}у***"))
  with_server(() => {
    moderate(["BLOCK swear бля", "ALLOW рубля"])
    expect messages_in(chat("p", text.lines())) == wanted
  })
}

test "each letter of an entry that mixes alphabets goes by its own" {
  (entry, text, wanted) = each(
    ("б\u{6f}т", "бот", "***"),
    ("б\u{6f}т", "бσт", "***"),
    ("б\u{6f}т", "в\u{6f}т", "в\u{6f}т"),
    ("бот", "бσт", "бσт"),
  )
  with_server(() => {
    moderate(["BLOCK mean {entry}"])
    expect messages_in(chat("p", text.lines())) == wanted
  })
}

// ## Listed numbers

// In the order of LIST.
const listed_numbers: List<Str> = [
  "BLOCKWORD drugs 420",
  "BLOCK hate 1488",
  "BLOCKWORD hate 88",
  "BLOCKWORD sexual 69",
]

test "a listed number doesn't mask another" {
  text =
    each("it costs $6.99", "4200 gold", "42,000 xp", "8,888", "6.9", "1,420", "214880", "4.2.0")
  with_server(() => {
    moderate(listed_numbers)
    expect messages_in(chat("p", text.lines())) == text
  })
}

test "it's still masked beside punctuation or letters, and with other gaps" {
  (text, seen) = each(
    ("420.", "***."),
    ("69, lol", "**, lol"),
    ("4 2 0", "* * *"),
    ("14/88", "*****"),
    ("xX1488Xx", "xX****Xx"),
  )
  with_server(() => {
    moderate(listed_numbers)
    expect messages_in(chat("p", text.lines())) == seen
  })
}

test "a listed number is masked in a name, unless it's part of a longer one" {
  with_server(() => {
    moderate(["BLOCKWORD hate 88", "BLOCKWORD drugs 420"])
    expect send("one", "JOIN red Max_88") == "OK\nJOINED Max_**\n" + name_withheld("hate")
    expect send("other", "JOIN blue Max_1988") == "OK\nJOINED Max_1988\n"
  })
}

test "TRY gives the places of a listed number, and not of a longer one" {
  with_server(() => {
    moderate(["BLOCKWORD hate 88", "BLOCKWORD drugs 420"])
    expect send("mod", "TRY 420 or 4200 or 4:20")
      == "OK 2\nCOPY *** or 4200 or ****\nBY 1-3,16-19 BLOCKWORD drugs 420\n"
  })
}

// ## A whole server against a plain list of players

type Person = ann | bo | cy
type Room = red | blue

table Topic | word: Str {
  mean      | "noob"
  rude      | "crap"
}

type Action = say(Topic) | begin_word | finish_word | toggle(Topic) | who | quit | hang_up

// A person who isn't in a lobby joins the step's room, in place of its action.
type Steps = List<(Person, Room, Action)> where it.size <= 40

data Guest { person: Person, room: Room, shown: Set<Topic> = Set(), has_begun_word: Bool = false }

// What the reader is sent when the speaker says a text, which finishes a word if one is `found`.
fn heard(lobby: [Guest], speaker: Guest, reader: Guest, text: Str, found: Topic?) -> Text {
  hiders = lobby.filter(guest => found is some(topic) and not guest.shown.has(topic))
  seen: Text = if hiders.has(reader) { "*".repeat(text.size) } else { text }
  var lines: Text = "MSG {speaker.person.name} {seen}\n"
  if reader == speaker and found is some(topic) and not hiders.is_empty() {
    what: Text = "{topic.name} 1-{text.size}"
    lines.add(if text == topic.word { withheld(what) } else { withheld_as_last_piece(what) })
  }

  lines
}

// Takes a step on the server and in the model. Returns what the server sent back, and what the
// model says that each person is sent.
fn take_step(
  edit guests: List<Guest>,
  person: Person,
  room: Room,
  action: Action,
) -> (Text, Map<Person, Text>) {
  at = guests.find_where(guest => guest.person == person) else {
    guests.push(Guest { person, room })
    joined: Text = "JOINED {person.name}\n"
    var due = Map.of(guests.filter(guest => guest.room == room), guest => (guest.person, joined))
    due[person] = "OK\n{joined}"
    return (send(person.name, "JOIN {room.name} {person.name}"), due)
  }

  actor = guests[at]
  lobby = guests.filter(guest => guest.room == actor.room)
  var text = "", found: Topic? = none
  match action {
    :say(topic) => (text, found) = (topic.word, topic)
    :begin_word => text = "cr"
    :finish_word => (text, found) = ("ap", if actor.has_begun_word { :rude } else { none })
    :toggle(topic) => {
      is_shown = guests[at].shown.add(topic)
      if not is_shown { guests[at].shown.swap_remove(topic) }
      reply = send(person.name, "{if is_shown { "SHOW" } else { "HIDE" }} {topic.name}")
      return (reply, Map.of_pairs([(person, "OK\n")]))
    }
    :who => {
      listed = roll(lobby.map(guest => guest.person.name))
      return (send(person.name, "WHO"), Map.of_pairs([(person, listed)]))
    }
    :quit | :hang_up => {
      guests.remove(at)
      if action is :quit { expect send(person.name, "QUIT") == "OK\n" }
      close(person.name)
      return ("", Map.of(lobby, guest => (guest.person, "LEFT " + person.name + "\n")))
    }
  }

  guests[at].has_begun_word = action is :begin_word
  due = Map.of(lobby, guest => (guest.person, heard(lobby, actor, guest, text, found)))
  (send(person.name, "SAY {text}"), due)
}

test "as players come, go, speak and change settings, each is sent just what's due" (steps: Steps) {
  with_server(() => {
    moderate(["BLOCK mean noob", "BLOCK rude crap"])
    var guests = List<Guest>()
    for (person, room, action) in steps {
      (reply, due) = take_step(edit guests, person, room, action)
      for guest in guests {
        sent = if guest.person == person { reply } else { receive(guest.person.name) }
        expect sent == (due.get(guest.person) else "")
      }
    }
  })
}
