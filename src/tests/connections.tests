// How lines are read, and when a connection ends. test/starting.py has a server that can't start.
import server/scenarios { checkpoint, send_sigterm, wait, write_bytes }
import ../protocol { Refusal }
import ./scenes { is_turned_away, join, receive, send, with_server }

with scenarios

test "a bad first line closes the connection, and a later one doesn't" {
  with_server(() => {
    expect is_turned_away("SAY hi", :unknown)
    expect is_turned_away("a".repeat(600), :too_long)

    join(["ann"])
    longest = "a".repeat(512)
    expect send("ann", "DANCE") == Refusal.unknown.line()
    expect send("ann", "SAY {longest}a") == Refusal.too_long.line()
    expect send("ann", "SAY {longest}") == "MSG ann {longest}\n"
  })
}

test "a client may end its lines with CR LF, and is sent LF alone" {
  with_server(() => {
    lines = "JOIN red ann\r\nFILTERS\r\nSHOW mean\r\nSAY gg\r\nQUIT\r\n"
    expect write_bytes("ann", lines, 1s).bytes().utf8_lossy()
      == "OK\nJOINED ann\nOK\n{Refusal.no_category.line()}MSG ann gg\nOK\n"
  })
}

test "a line that's too long is refused once, however it arrives, and none of it is obeyed" {
  size = each(513, 514, 1028, 100_000)
  with_server(() => {
    join(["ann", "bo"])
    expect write_bytes("ann", "SAY {"a".repeat(size)}", 1s).bytes().is_empty()
    expect send("ann", "{each("", "\r", "SAY hi")}\nSAY gg")
      == Refusal.too_long.line() + "MSG ann gg\n"
    expect receive("bo") == "MSG ann gg\n"
  })
}

test "a minute's pause in the middle of a line disconnects a player, however long the line is" {
  with_server(() => {
    join(["ann", "bo"])
    _ = write_bytes("ann", "SAY {"a".repeat(each(1, 600))}", 1s)
    wait(55s)
    expect receive("bo") == ""
    wait(5s)
    expect receive("bo") == "LEFT ann\n"
  })
}

test "a player may only listen, and a shutdown doesn't wait for them" {
  with_server(() => {
    join(["ann"])
    wait(5m)
    expect send("ann", "SAY back") == "MSG ann back\n"

    since = checkpoint()
    send_sigterm()
    expect since.exit_codes() == [0]
    expect checkpoint().at - since.at < 1000
  })
}
