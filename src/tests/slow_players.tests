// Players who read too slowly or send too fast. test/load.py floods the built server.
import tasks
import server/scenarios { checkpoint, write_bytes, write_bytes_until }
import ../protocol { Refusal }
import ./scenes { join, moderate, receive, send, with_server }

with scenarios

test "a player who stops reading is dropped, and the others miss nothing" {
  with_server(() => {
    join(["ann", "stalled"])
    message = "a".repeat(512)
    for _ in 0..500 {
      expect send("ann", "SAY {message}").contains("MSG ann {message}\n")
    }

    expect receive("stalled").ends_with("{message}\n{Refusal.too_slow.line()}")
    expect receive("ann") == "LEFT stalled\n"
  })
}

test "a flood is slowed to ten lines a second, and arrives whole and in order" {
  with_server(() => {
    join(["ann", "bo"])
    numbers = List.filled_by(100, i => i)
    flood = numbers.map(i => "SAY {i}\n").join("")
    since = checkpoint()
    _ = write_bytes_until("ann", flood, 10s, reply => reply.bytes().ends_with("MSG ann 99\n"))
    expect 5000 <= checkpoint().at - since.at <= 5200
    expect receive("bo") == numbers.map(i => "MSG ann {i}\n").join("")
  })
}

// Ann sends her input, and half a second later each speaker sends a burst of the longest messages.
// Everyone reads all that they're sent, until it stops. Returns what ann and bo got.
fn during_bursts(input: Str, speaker_count: Size) -> List<Text> {
  names: List<Text> = ["ann", "bo"] + List.filled_by(speaker_count, i => "p{i}")
  join(names)
  burst = "SAY {"z".repeat(512)}\n".repeat(50)
  transcripts = tasks.map(names, name => {
    if name.starts_with("p") { _ = tasks.sleep(500ms) }
    sent = if name == "ann" { input } else if name == "bo" { "" } else { burst[..] }
    write_bytes_until(name, sent, 4s, _ => false).bytes().utf8_lossy()
  })

  copy transcripts[..2]
}

test "a player who is being slowed still gets all that the others say" {
  with_server(() => {
    moderate(["BLOCK mean noob"])
    for transcript in during_bursts("SAY gg\n".repeat(70), 30) {
      lines = transcript.lines()
      expect lines.filter(line => not line.starts_with("MSG ")) == []
      expect lines.count(line => line.ends_with("z".repeat(512))) == 1500
      expect lines.count(line => line == "MSG ann gg") == 70
    }
  })
}

// Each of these keeps a session busy or waiting in its own way.
table Doing       | input: Text {
  talking_fast    | "SAY gg\n".repeat(60)
  asking_who      | "WHO\n".repeat(100)
  setting_filters | "SHOW mean\nFILTERS\nHIDE mean\n".repeat(20)
  being_refused   | "DANCE\nSAY {"a".repeat(600)}\n".repeat(20)
  half_a_line     | "SAY g"
  half_a_long_one | "SAY {"a".repeat(600)}"
}

test "whatever a player is sending, they're never cut off while they read all that they're sent" {
  set_time_limit(120s)
  input = each(Doing.all).input + each(Doing.all).input
  with_server(() => {
    moderate(["BLOCK mean noob"])
    for transcript in during_bursts(input, 6) {
      expect transcript.count("too_slow") + transcript.count("LEFT") == 0
      expect transcript.count("z".repeat(512)) == 300
    }
  })
}

test "a player who stops reading is dropped even while they're being slowed" {
  with_server(() => {
    join(["stalled"])
    _ = write_bytes("stalled", "SAY gg\n".repeat(500), 1ms)
    for transcript in during_bursts("", 12) { expect transcript.count("z".repeat(512)) == 600 }

    expect receive("stalled").ends_with(Refusal.too_slow.line())
    expect receive("ann").ends_with("LEFT stalled\n")
  })
}
