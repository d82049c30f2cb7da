import tasks
import ./masking { Settings }

// What a reader who blocks everything sees of lines that are sent `pause` apart.
fn seen(lines: [Str], name: Name = "kit", pause: Duration = 1s) -> List<Text> {
  var lists = Lists(), sender = Sender(name), messages = List<Text>()
  for word in ["noob", "ass", "dumbass"] { expect lists.apply(:block("mean", word)) is none }
  for word in ["class", "bass", "dumb"] { expect lists.apply(:allow(word)) is none }

  for line in lines {
    :said(message) = sender.say(lists, line, Clock.monotonic()).event else panic("not a message")
    messages.push(message.text_for(Settings()))
    _ = tasks.sleep(pause)
  }

  messages
}

test "the piece that finishes a word is masked" {
  expect seen(["you no", "ob lol"]) == ["you no", "** lol"]
  expect seen(["N", "0", "ö", "b"]) == ["N", "0", "ö", "*"]
  expect seen(["no", "", "...", "o bs"]) == ["no", "", "...", "* *s"]
}

test "no number of lines stretches a word out of memory" {
  expect seen(["n"] + List.filled(1000, "o") + ["b"]).last() == "*"
}

test "a line that only looks like a continuation is left alone" {
  expect seen(["no", "objection"]) == ["no", "objection"]
  expect seen(["piano", "ob"]) == ["piano", "ob"]
  expect seen(["no", "way", "ob"]) == ["no", "way", "ob"]
  expect seen(["noob", "b"]) == ["****", "b"]
}

test "an innocent word doesn't carry over to the next line" {
  expect seen(["cl", "ass"]) == ["cl", "***"]
}

test "innocent words can't spell out a blocked one" {
  expect seen(["dum", "bass", "bass"]) == ["dum", "****", "bass"]
  expect seen(["dum bass", "dumb bass"]) == ["*** bass", "**** ****"]
}

test "fragments are remembered for a minute" {
  expect seen(["no", "ob"], pause: 60s) == ["no", "**"]
  expect seen(["no", "ob"], pause: 61s) == ["no", "ob"]
}

test "a message can't finish a word that its sender's name began" {
  expect seen(["ob", "hi", "ob"], name: "dr_no") == ["**", "hi", "**"]
}
