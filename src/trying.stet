// Shows a moderator what the lists do to a line, and which entries do it.
import ./lists { Lists }
import ./masking
import ./scanning

// The lines of TRY's reply, after its count. The entries are in LIST's order.
pub fn report(lists: Lists, text: Str) -> List<Text> {
  var (masked, by_entry) = scanning.scan_by_entry(lists, text)
  by_entry.sort_by(((entry, _)) => (entry.category[..], entry.word[..]))

  var lines: List<Text> = ["COPY {masked}"]
  for (entry, findings) in by_entry {
    lines.push("BY {masking.places(findings)} {entry.command()}")
  }

  lines
}
