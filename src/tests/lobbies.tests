// Joining and leaving a lobby, and who gets a message.
import tasks
import server/scenarios { close }
import ../protocol { Refusal }
import ./scenes { is_turned_away, join, moderate, receive, send, with_server, withheld }

with scenarios

test "a message reaches its own lobby only, exactly as typed" {
  with_server(() => {
    expect send("ann", "JOIN red ann") == "OK\nJOINED ann\n"
    expect send("bo", "JOIN RED bo") == "OK\nJOINED bo\n"
    expect send("other", "JOIN blue ann") == "OK\nJOINED ann\n"

    expect send("bo", "SAY  gg, Zoë 🎉 ") == "MSG bo  gg, Zoë 🎉 \n"
    expect receive("ann") == "JOINED bo\nMSG bo  gg, Zoë 🎉 \n"
    expect receive("other") == ""
  })
}

test "a name is taken until its player quits or is cut off" {
  with_server(() => {
    join(["ann", "bo", "cy"])
    expect is_turned_away("JOIN red ANN", :name_taken)

    expect send("ann", "QUIT") == "OK\n"
    close("cy")
    expect receive("bo") == "LEFT ann\nLEFT cy\n"
    expect send("new", "JOIN red ann") == "OK\nJOINED ann\n"
  })
}

test "a lobby holds 100 players" {
  with_server(() => {
    for i in 0..100 { expect send("p{i}", "JOIN red p{i}").starts_with("OK\n") }
    expect is_turned_away("JOIN red late", :lobby_full)
  })
}

test "of players who ask for one name at once, one gets it" {
  with_server(() => {
    replies = simulate(only: [], () => tasks.map_index(3, i => send("client-{i}", "JOIN red ann")))
    expect replies.count(reply => reply == "OK\nJOINED ann\n") == 1
    expect replies.count(reply => reply == Refusal.name_taken.line()) == 2
  })
}

test "players who speak at once all see one order, and only their own explanations" {
  with_server(() => {
    moderate(["BLOCK mean noob"])
    names = ["ann", "bo", "carl"]
    join(names)
    expect send("di", "JOIN blue di") == "OK\nJOINED di\n"
    replies =
      simulate(only: [], () => tasks.map(names, name => send(name, "SAY {name} noob\nSAY bye")))

    var orders = Set<Text>()
    for i, name in names {
      transcript = replies[i] + receive(name)
      explanation = withheld("mean {name.size + 2}-{name.size + 5}")
      expect transcript.count(explanation) == 1 and transcript.lines().size == 7
      orders.add(transcript.replace(explanation, ""))
      expect transcript.lines().filter(line => line.starts_with("MSG {name} "))
        == ["MSG {name} {name} ****", "MSG {name} bye"]
    }

    expect orders.size == 1
    expect receive("di") == ""
  })
}
