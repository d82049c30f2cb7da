// The names for a WHO reply. A lobby's worth can take a third of a second to scan, so that's done
// ahead of the change that lists them.
import ./lists { Lists }
import ./masking { Settings }
import ./posts { Post }
import ./protocol { Name }
import ./scanning

pub type Roll { pub readonly lists: Frozen<Lists>, posts: Map<Name, Post> }
  claim every name, post in @posts {
    post.name == scanning.scan(@lists, name).0 and post.event is :here
  }

pub fn Roll.new(take lists: Frozen<Lists>, names: [Name]) -> Roll {
  claim identical(result.lists, lists)

  posts = Map.of(names, name => (name, Post(lists, name, :here)))
  Roll { lists, posts }
}

// A player who has joined since the roll was made has their name scanned now.
pub fn Roll.post_for(self, name: Name) -> Post {
  claim result.name == scanning.scan(@lists, name).0 and result.event is :here

  @posts.get(name) else Post(@lists, name, :here)
}

pub fn reply(posts: [Post], settings: Settings) -> Text {
  claim result == "OK {posts.size}\n" + posts.map(post => post.line_for(settings)).join("")

  var text: Text = "OK {posts.size}\n"
  for post in posts { text.add(post.line_for(settings)) }
  text
}

test "a name is masked whether or not it was scanned ahead" {
  var lists = Lists()
  expect lists.apply(:block("mean", "noob")) is none
  roll = Roll(Frozen.of(lists), ["ann", each("Big_noob", "BIG_NOOB", "bo")])
  expect roll.post_for("Big_noob").line_for(Settings()) == "HERE Big_****\n"
}
