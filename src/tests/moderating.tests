// Signing in, editing the lists and saving them. lists.tests has the rules for a list's words.
import tasks
import server/scenarios { close, power_loss, set_disk_fault, start, write_bytes }
import ../protocol { Refusal }
import ./scenes { is_turned_away, join, moderate, send, token, with_server }

with scenarios

test "only a moderator can edit or read the lists" {
  with_server(() => {
    expect is_turned_away("MOD guess", :bad_token)
    expect is_turned_away("BLOCK mean gg", :unknown)
    expect is_turned_away("TRY ass", :unknown)
    join(["ann"])
    expect send("ann", each("BLOCK mean gg", "BLOCKWORD swear x", "ALLOW noob", "LIST", "TRY ass"))
      == Refusal.unknown.line()

    moderate([])
    expect send("mod", "LIST") == "OK 0\n"
  })
}

test "a moderator can go on after a word that's too long, but not after a line that is" {
  with_server(() => {
    moderate(["BLOCK mean noob"])
    expect send("mod", "BLOCK mean {"a".repeat(65)}") == Refusal.bad_word.line()
    reply = write_bytes("mod", "BLOCK mean {"a".repeat(600)}\n", 1s)
    expect reply.bytes() == Refusal.too_long.line() and reply.is_closed()
    expect send("other", "MOD {token}\nLIST") == "OK\nOK 1\nBLOCK mean noob\n"
  })
}

test "confirmed edits survive a power failure" {
  with_server(() => {
    moderate(["BLOCK mean noob", "BLOCK mean shut up", "ALLOW class", "UNBLOCK mean noob"])
    expect send("mod", "BLOCK mean class") == Refusal.conflict.line()
    close("mod")

    power_loss()
    start([])
    moderate([])
    expect send("mod", "LIST") == "OK 2\nBLOCK mean shut up\nALLOW class\n"
  })
}

test "an edit that can't be saved isn't confirmed" {
  with_server(() => {
    moderate([])
    set_disk_fault(:full)
    expect send("mod", "BLOCK mean noob") == Refusal.not_saved.line()
    expect send("mod", "LIST") == "OK 0\n"
  })
}

test "whatever fails, an edit that was confirmed is kept" {
  with_server(() => {
    moderate([])
    reply = simulate(() => send("mod", "BLOCK mean noob"))

    listing = send("reader", "MOD {token}\nLIST")
    was_saved = listing == "OK\nOK 1\nBLOCK mean noob\n"
    expect was_saved or (listing == "OK\nOK 0\n" and reply != "OK\n")
  })
}

test "when one moderator blocks a word as another allows it, one of them is refused" {
  with_server(() => {
    commands = ["BLOCK mean noob", "ALLOW noob"]
    for command in commands { expect send(command, "MOD {token}") == "OK\n" }
    replies = simulate(only: [], () => tasks.map(commands, command => send(command, command)))
    expect replies.sorted() == [Refusal.conflict.line(), "OK\n"]
  })
}
