// The names for a WHO reply. A lobby's worth can take half a second to scan, so that's done ahead
// of the change that lists them.
import ./lists { Lists }
import ./masking
import ./posts { Post }
import ./protocol { Name }
import ./senders { Sender }

pub type Roll { pub readonly lists: Frozen<Lists>, posts: Map<Name, Post> }

pub fn Roll.new(take lists: Frozen<Lists>, names: [Name]) -> Roll {
  posts = Map.of(names, name => (name, Sender(name).announce(lists, :here)))
  Roll { lists, posts }
}

// A player who has joined since the roll was made has their name scanned now.
pub fn Roll.post_for(self, name: Name) -> Post {
  @posts.get(name) else Sender(name).announce(@lists, :here)
}

test "a name is masked whether or not it was scanned ahead" {
  var lists = Lists()
  expect lists.apply(:block("mean", "noob")) is none
  roll = Roll(Frozen.of(lists), ["ann", each("Big_noob", "BIG_NOOB", "bo")])
  expect roll.post_for("Big_noob").line_for(masking.Settings()) == "HERE Big_****\n"
}
