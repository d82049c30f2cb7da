// The WITHHELD lines, which tell a sender what was masked.
import tasks
import server/scenarios
import ../protocol { Refusal }
import ./scenes {
  join, moderate, name_withheld, receive, roll, send, with_server, withheld, withheld_as_last_piece,
}

with scenarios

test "only the sender is told what was withheld, and without repeating the word" {
  with_server(() => {
    moderate(["BLOCK mean noob"])
    join(["ann", "bo"])
    expect send("ann", "SAY noob é n00b") == "MSG ann **** é ****\n" + withheld("mean 1-4,8-11")
    expect receive("bo") == "MSG ann **** é ****\n"

    expect send("ann", "SAY no") == "MSG ann no\n"
    expect send("ann", "SAY ob") == "MSG ann **\n" + withheld_as_last_piece("mean 1-2")
  })
}

test "nothing is explained if nothing was withheld" {
  with_server(() => {
    moderate(["BLOCK mean noob", "BLOCK rude crap", "ALLOW scrap"])
    join(["ann"])
    expect send("elsewhere", "JOIN blue bo") == "OK\nJOINED bo\n"
    expect send("ann", "SHOW mean") == "OK\n"
    expect send("ann", "SAY scrap, noob") == "MSG ann scrap, noob\n"
  })
}

test "a masked name is explained once" {
  with_server(() => {
    moderate(["BLOCK mean noob"])
    expect send("troll", "JOIN red noob_noob")
      == "OK\nJOINED ****_****\n"
        + "WITHHELD mean name Your name is masked for players who hide this category.\n"
    expect send("troll", "SAY hi") == "MSG ****_**** hi\n"
  })
}

test "a name that WHO is the first to mask is explained once, and only to its player" {
  with_server(() => {
    moderate(["BLOCK mean noob"])
    join(["ann", "noob_crap", "bo"])
    expect send("ann", "WHO") == roll(["ann", "****_crap", "bo"])
    expect receive("noob_crap") == ""  // They were told of that as they joined.

    expect send("mod", "BLOCK rude crap") == "OK\n"
    expect send("bo", "SHOW rude\nWHO") == "OK\n" + roll(["ann", "****_crap", "bo"])
    expect receive("noob_crap") == ""

    masked = roll(["ann", "****_****", "bo"])
    expect send("ann", "WHO\nWHO") == masked + masked
    expect receive("noob_crap") == name_withheld("rude")
    expect receive("bo") == ""
    expect send("noob_crap", "SAY hi") == "MSG ****_**** hi\n"
  })
}

test "the asker's own name is explained after the list, and afresh if they join again" {
  with_server(() => {
    join(["noob", "ann"])
    moderate(["BLOCK mean noob"])
    expect send("noob", "WHO\nQUIT") == roll(["****", "ann"]) + name_withheld("mean") + "OK\n"
    expect send("again", "JOIN red noob") == "OK\nJOINED ****\n" + name_withheld("mean")
  })
}

test "a name that's withheld by two WHOs and a post at once is explained once" {
  with_server(() => {
    join(["ann", "bo", "noob"])
    moderate(["BLOCK mean noob"])
    steps = [("ann", "WHO"), ("bo", "WHO"), ("noob", "SAY hi")]
    replies = simulate(only: [], () => tasks.map(steps, ((name, line)) => send(name, line)))

    for at, step in steps {
      told = (replies[at] + receive(step.0)).lines().count(line => line.starts_with("WITHHELD"))
      expect told == if step.0 == "noob" { 1 } else { 0 }
    }
  })
}

test "a sender can't tell who hides a category, or how many do" {
  hiders: List<(Text, Text)> = each(
    [("bo", "mean"), ("cy", "rude")],
    [("bo", "rude"), ("cy", "mean")],
    [("cy", "mean"), ("cy", "rude")],
    [("bo", "mean"), ("bo", "rude"), ("cy", "mean"), ("cy", "rude")],
  )
  with_server(() => {
    moderate(["BLOCK mean noob", "BLOCK rude crap"])
    join(["ann", "bo", "cy"])
    for name in ["ann", "bo", "cy"] { expect send(name, "SHOW mean\nSHOW rude") == "OK\nOK\n" }
    for (name, category) in hiders { expect send(name, "HIDE {category}") == "OK\n" }

    expect send("ann", "SAY crap noob\nFILTERS\nHIDE other")
      == "MSG ann crap noob\n"
        + withheld("rude 1-4")
        + withheld("mean 6-9")
        + "OK mean=shown rude=shown\n"
        + Refusal.no_category.line()
  })
}
