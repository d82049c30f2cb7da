// Scans what one player sends, remembers the fragments that their last line ended with, and tells
// them what was withheld.
import ./lists { Lists }
import ./masking { Finding, Settings }
import ./posts { Post }
import ./protocol { Name }
import ./scanning { Fragments }

const memory_span = 60s  // After this long a silence, a line no longer continues the one before.

data LastLine { fragments: Fragments, said_at: MonotonicTime }

pub type Sender { name: Name, last_line: LastLine? = none }

pub fn Sender.new(name: Name) -> Sender { Sender { name } }

// A message is read straight after its sender's name, so it can finish a word that the name began.
// An initial doesn't begin one, or Big_T could never say "it is".
pub fn Sender.say(edit self, lists: Lists, text: Str, now: MonotonicTime) -> Post {
  // The post has the scans of this name and this text, and the text's fragments are remembered.
  spec scanned_name = scanning.scan(lists, old @name)
  spec begun = scanned_name.1.of_name().union((old self).recent_fragments(now))
  spec scanned = scanning.scan(lists, text, begun)
  claim result.name == scanned_name.0 and result.event == :said(scanned.0)
  claim @last_line is some(last) and identical(last.fragments, scanned.1) and last.said_at == now

  (name, name_fragments) = scanning.scan(lists, @name)
  earlier = name_fragments.of_name().union(@recent_fragments(now))
  (message, fragments) = scanning.scan(lists, text, earlier)
  @last_line = LastLine { fragments, said_at: now }
  Post { name, event: :said(message) }
}

fn Sender.recent_fragments(self, now: MonotonicTime) -> Fragments {
  claim if @last_line is some(last) {
    result == if now - last.said_at <= 60s { last.fragments } else { Fragments() }
  }

  if @last_line is some(last) and now - last.said_at <= memory_span {
    last.fragments
  } else {
    Fragments()
  }
}

// Explains one player's posts to them, and remembers what they've been told of their name.
pub type Explainer { name_categories_told: Set<Text> = Set() }

pub fn Explainer.new() -> Explainer { Explainer {} }

// A line for each category in which something of the post was withheld from someone. It gives
// positions and not words, since the sender may block those words too. A name is explained once.
pub fn Explainer.explain(edit self, post: Post, audience: [Settings]) -> List<Text> {
  in_message = if post.event is :said(message) { message.withheld_from(audience) } else { [] }
  @describe(post.name.withheld_from(audience), in_message)
}

fn Explainer.describe(edit self, in_name: [Finding], in_message: [Finding]) -> List<Text> {
  var lines = List<Text>()
  for finding in in_name {
    if @name_categories_told.add(finding.category) {
      lines.push(
        "WITHHELD {finding.category} name Your name is masked for players who hide this category.\n"
      )
    }
  }

  for category, findings in in_message.group_by(finding => finding.category) {
    lines.push(explanation(category, findings))
  }

  lines
}

// Nobody is told whose settings did it: two audiences that hide the same categories between them
// give the same explanation, however many they are and whoever hides what. Only the prover uses
// this.
pub fn keeps_settings_secret(
  explainer: Explainer,
  post: Post,
  one: [Settings],
  other: [Settings],
) -> Bool fails nothing {
  proved require masking.block_alike(one, other)

  claim result

  proof masking.withholds_alike(post.name, one, other)
  proof if post.event is :said(message) { masking.withholds_alike(message, one, other) }
  var first = copy explainer, second = copy explainer
  first.explain(post, one) == second.explain(post, other)
}

fn explanation(category: Str, findings: [Finding]) -> Text {
  var line: Text =
    "WITHHELD {category} {masking.places(findings)} Masked for players who hide this category."
  if findings.any(finding => finding.began_earlier) {
    line.add(" It finishes a word that your last line or your name began.")
  }

  "{line}\n"
}
