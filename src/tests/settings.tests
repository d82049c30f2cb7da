// SHOW, HIDE and FILTERS, and each reader's copy. masking.tests has how a copy is made.
import tasks
import server/scenarios
import ../protocol { Refusal }
import ./scenes { join, moderate, receive, send, with_server, withheld }

with scenarios

test "each reader gets the copy for their own settings" {
  with_server(() => {
    moderate(["BLOCK mean noob", "BLOCK rude crap"])
    join(["ann", "bo", "cy", "di", "ed"])
    expect send("ann", "SHOW mean\nSHOW RUDE") == "OK\nOK\n"
    expect send("bo", "SHOW mean") == "OK\n"
    expect send("cy", "SHOW rude") == "OK\n"
    expect send("ed", "SHOW mean") == "OK\n"

    expect send("ann", "SAY cr@p, a n o o b!")
      == "MSG ann cr@p, a n o o b!\n" + withheld("rude 1-4") + withheld("mean 9-15")
    for name in ["bo", "ed"] { expect receive(name) == "MSG ann ****, a n o o b!\n" }
    expect receive("cy") == "MSG ann cr@p, a * * * *!\n"
    expect receive("di") == "MSG ann ****, a * * * *!\n"
  })
}

test "a change to the settings or the lists applies to the next line" {
  with_server(() => {
    moderate(["BLOCK mean noob"])
    join(["ann", "bo"])
    expect send("bo", "SHOW mean") == "OK\n"
    _ = send("ann", "SAY crap noob")
    expect send("mod", "BLOCK rude crap") == "OK\n"
    _ = send("ann", "SAY crap noob")
    expect receive("bo") == "MSG ann crap noob\nMSG ann **** noob\n"

    expect send("bo", "FILTERS") == "OK mean=shown rude=hidden\n"
    expect send("bo", "HIDE maen") == Refusal.no_category.line()
    expect send("bo", "HIDE mean") == "OK\n"
    expect send("mod", "UNBLOCK rude crap") == "OK\n"
    _ = send("ann", "SAY crap noob")
    expect receive("bo") == "MSG ann crap ****\n"
  })
}

test "a category that's emptied and used again stays shown, unless it was hidden meanwhile" {
  with_server(() => {
    moderate(["BLOCK mean noob"])
    join(["ann", "bo"])
    for name in ["ann", "bo"] { expect send(name, "SHOW mean") == "OK\n" }
    expect send("mod", "UNBLOCK mean noob") == "OK\n"
    expect send("bo", "HIDE mean") == "OK\n"
    expect send("mod", "BLOCK mean loser") == "OK\n"
    expect send("ann", "FILTERS") == "OK mean=shown\n"
    expect send("bo", "FILTERS") == "OK mean=hidden\n"
  })
}

test "once HIDE is confirmed, nothing more of that category arrives, whoever is speaking" {
  with_server(() => {
    moderate(["BLOCK mean noob"])
    join(["ann", "bo", "cy"])
    expect send("ann", "SHOW mean") == "OK\n"
    steps = [("bo", "SAY noob\nSAY noob"), ("ann", "HIDE mean"), ("cy", "SAY noob")]
    replies = simulate(only: [], () => tasks.map(steps, ((name, lines)) => send(name, lines)))

    transcript = replies[1] + receive("ann")
    (before, after) = transcript.cut_text("OK\n")
    expect after is some(rest) and before.count("noob") + rest.count("****") == 3
    expect transcript.lines().size == 4
  })
}
