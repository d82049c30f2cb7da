// Scans what one player sends, and remembers the fragments that their last line ended with.
import ./lists { Lists }
import ./posts { Event, Post }
import ./protocol { Name }
import ./scanning { Fragments }

const memory_span = 60s  // After this long a silence, a line no longer continues the one before.

data LastLine { fragments: Fragments, said_at: MonotonicTime }

pub type Sender { name: Name, last_line: LastLine? = none }

pub fn Sender.new(name: Name) -> Sender { Sender { name } }

// The name is scanned for every post, since the lists may have changed since the player joined.
pub fn Sender.announce(self, lists: Lists, take event: Event) -> Post {
  (name, _) = scanning.scan(lists, @name)
  Post { name, event }
}

// A message is read straight after its sender's name, so it can finish a word that the name began.
pub fn Sender.say(edit self, lists: Lists, text: Str, now: MonotonicTime) -> Post {
  (name, name_fragments) = scanning.scan(lists, @name)
  (message, fragments) = scanning.scan(lists, text, name_fragments.union(@recent_fragments(now)))
  @last_line = LastLine { fragments, said_at: now }
  Post { name, event: :said(message) }
}

fn Sender.recent_fragments(self, now: MonotonicTime) -> Fragments {
  if @last_line is some(last) and now - last.said_at <= memory_span {
    last.fragments
  } else {
    Fragments()
  }
}
