// Shows a moderator what the lists do to a line, and which entries do it.
import ./lists { Lists }
import ./scanning
import ./senders

// The lines of TRY's reply, after its count. The entries are in LIST's order.
pub fn report(lists: Lists, text: Str) -> List<Text> {
  (masked, by_entry) = scanning.scan_by_entry(lists, text)
  var lines: List<Text> = ["COPY {masked}"]
  for (entry, findings) in by_entry.sorted_by(
    ((entry, _)) => (entry.category[..], entry.word[..])
  ) {
    lines.push("BY {senders.places(findings)} {entry.command()}")
  }

  lines
}
