// What a lobby's players are told about each other. All that a player typed is in it as a Scanned,
// including their name.
import ./lists { Lists }
import ./masking { Scanned, Settings }
import ./protocol { Name }
import ./scanning

pub type Event = joined | left | here | said(Scanned)
pub data Post { name: Scanned, event: Event }

// A name is scanned for every post, since the lists may have changed since the player joined.
pub fn Post.new(lists: Lists, name: Name, take event: Event) -> Post {
  claim result.name == scanning.scan(lists, name).0

  (scanned, _) = scanning.scan(lists, name)
  Post { name: scanned, event }
}

pub fn Post.line_for(self, settings: Settings) -> Text {
  // A line holds this reader's copies of the name and the message, and nothing else that was typed.
  spec shown_name = @name.text_for(settings)
  claim match @event {
    :joined => result == "JOINED " + shown_name + "\n"
    :left => result == "LEFT " + shown_name + "\n"
    :here => result == "HERE " + shown_name + "\n"
    :said(message) => result == "MSG " + shown_name + " " + message.text_for(settings) + "\n"
  }

  name = @name.text_for(settings)
  match @event {
    :joined => "JOINED {name}\n"
    :left => "LEFT {name}\n"
    :here => "HERE {name}\n"
    :said(message) => "MSG {name} {message.text_for(settings)}\n"
  }
}

// A post's copies, of which one is made for each combination of settings that asks for it.
pub type Copies { pub readonly post: Post, lines: Map<Settings, Text> = Map() }
  claim every settings, line in @lines { line == @post.line_for(settings) }

pub fn Copies.new(take post: Post) -> Copies { Copies { post } }

pub fn Copies.line_for(edit self, settings: Settings) -> Text {
  // A reader never gets a copy that was made for other settings.
  claim result == @post.line_for(settings)
  claim identical(@post, old @post)
  claim every other: Settings {
    @was_made_for(other) == (other == settings or (old self).was_made_for(other))
  }

  if @lines.get(settings) is some(made) { return made }
  line = @post.line_for(settings)
  @lines[settings] = line
  line
}

// Each combination of settings that a copy was made for.
pub fn Copies.audience(self) -> List<Settings> {
  claim every settings: Settings { result.has(settings) == @was_made_for(settings) }

  @lines.keys()
}

pub spec fn Copies.was_made_for(self, settings: Settings) -> Bool { @lines.has(settings) }
