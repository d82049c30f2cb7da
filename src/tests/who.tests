// WHO, which lists a lobby. explanations.tests has what it tells the players whose names it masks.
import tasks
import server/scenarios { close }
import ../protocol { Refusal }
import ./scenes { is_turned_away, join, moderate, receive, roll, send, with_server }

with scenarios

test "WHO lists a player who is alone" {
  with_server(() => {
    moderate(["BLOCK mean noob"])
    expect send("ann", "JOIN red ann") == "OK\nJOINED ann\n"
    expect send("ann", "WHO") == "OK 1\nHERE ann\n"
  })
}

test "WHO lists its own lobby in the order of joining, as players come and go" {
  with_server(() => {
    moderate(["BLOCK mean noob"])
    first = ["Zed_9", "ann", "Bo"]
    join(first, lobby: "blue")
    for name in first {
      expect send(name, "WHO") == "OK 3\nHERE Zed_9\nHERE ann\nHERE Bo\n"
    }

    join(["cy"], lobby: "green")
    join(["dee"], lobby: "BLUE")
    expect send("cy", "WHO") == roll(["cy"])
    expect send("dee", "WHO") == roll(["Zed_9", "ann", "Bo", "dee"])

    _ = send("Zed_9", "QUIT")
    close("Bo")
    expect receive("ann") == "JOINED dee\nLEFT Zed_9\nLEFT Bo\n"
    expect send("ann", "WHO") == roll(["ann", "dee"])
    join(["ZED_9"], lobby: "blue")
    everyone = roll(["ann", "dee", "ZED_9"])
    expect send("ann", "WHO") == "JOINED ZED_9\n" + everyone

    _ = receive("dee")
    expect send("dee", "SAY hi\nWHO\nSAY gg") == "MSG dee hi\n{everyone}MSG dee gg\n"
    expect receive("ann") == "MSG dee hi\nMSG dee gg\n"
  })
}

test "WHO lists a full lobby, and not a player who was turned away" {
  with_server(() => {
    moderate(["BLOCK mean noob"])
    names = List.filled_by(100, i => "p{i + 1}")
    join(names)
    expect is_turned_away("JOIN red p101", :lobby_full)
    expect send("p1", "WHO") == roll(names)
  })
}

test "WHO takes nothing after it, and is only for players" {
  with_server(() => {
    moderate(["BLOCK mean noob"])
    join(["ann"])
    expect send("ann", "WHO red") == Refusal.unknown.line()
    expect send("ann", "WHO") == roll(["ann"])
    expect send("mod", "WHO") == Refusal.unknown.line()
    expect is_turned_away("WHO", :unknown)
  })
}

test "WHO masks each name by the asker's own settings, and by the lists as they are now" {
  with_server(() => {
    moderate(["BLOCK mean noob", "ALLOW scrap"])
    join(["ann", "N00b_crap", "Scrap", "noob", "NO0B"])
    expect send("N00b_crap", "SHOW mean\nWHO")
      == "OK\n" + roll(["ann", "N00b_crap", "Scrap", "noob", "NO0B"])
    expect send("ann", "WHO") == roll(["ann", "****_crap", "Scrap", "****", "****"])

    expect send("mod", "BLOCK rude crap") == "OK\n"
    expect send("ann", "WHO") == roll(["ann", "****_****", "Scrap", "****", "****"])
    expect send("mod", "UNBLOCK mean noob") == "OK\n"
    expect send("ann", "WHO") == roll(["ann", "N00b_****", "Scrap", "noob", "NO0B"])
  })
}

test "a WHO between two lines doesn't let a split word through" {
  with_server(() => {
    moderate(["BLOCK mean noob"])
    join(["ann", "bo"])
    _ = send("bo", "SAY no\nWHO\nSAY ob")
    expect receive("ann") == "MSG bo no\nMSG bo **\n"
  })
}

// Follows the JOINED and LEFT lines of a transcript, and expects each WHO reply in it to be whole,
// and to list just those who are then present. Returns how many replies there were.
fn follow_lobby(transcript: Str, edit present: List<Text>) -> Int {
  from transcript

  lines = transcript.lines()
  var replies = 0
  for at, line in lines {
    match line.words().list() {
      ["JOINED", name] => {
        expect not present.has(name)
        present.push(name)
      }
      ["LEFT", name] => _ = present.remove(present.find(name) else panic("{name} was missed"))
      ["OK", _] => {
        expect lines[at..].first_items(present.size + 1) == roll(present).lines()
        replies += 1
      }
      else => {}
    }
  }

  replies
}

test "WHO fits with the lines around it, as others join, speak and leave at the same time" {
  with_server(() => {
    join(["ann", "bo", "cy"])
    steps = [
      ("ann", "WHO\nWHO\nWHO"),
      ("di", "JOIN red di\nSAY hi\nQUIT"),
      ("bo", "WHO\nSAY hi\nWHO\nWHO"),
      ("cy", "QUIT"),
      ("ed", "JOIN red ed"),
      ("fay", "JOIN blue fay"),
    ]
    replies = simulate(only: [], () => tasks.map(steps, ((name, lines)) => send(name, lines)))

    for at in [0, 2] {
      transcript = replies[at] + receive(steps[at].0)
      var present: List<Text> = ["ann", "bo", "cy"]
      expect follow_lobby(transcript, edit present) == 3
      expect present == ["ann", "bo", "ed"]
    }
  })
}
