// Carries out a player's commands. Replies go through the player's outbox, so that they stay in
// order with the lobby's messages. Whenever the session waits, it does so in waiting.stet, which
// sends them.
import rate_limit { Bucket, BucketLimit }
import shared_state
import server/listener
import ./lists { database }
import ./lobbies { Lobbies, PlayerId, Seat }
import ./posts { Post }
import ./protocol { Category, Name, Refusal }
import ./rolls { Roll }
import ./senders { Sender }
import ./waiting

// Without this, one player could overflow the outboxes of everyone on a slow link.
const pace = BucketLimit { n: 10, per: 1s, burst: 50 }

// However the connection ends, even in a panic, its Member is dropped, and that runs the cleanup.
unique type Member { seat: Seat, name: Name } cleanup leave(seat, name)

fn leave(seat: Seat, name: Name) {
  farewell = Post(database.state(), name, :left)
  shared_state.change(Lobbies, (state, tx) => state.leave(edit tx, seat, farewell))
}

spec fn is_own_seat(seat: Seat) -> Bool {
  any lobbies.State.join returned given { given == seat }
}

spec fn is_own_id(id: PlayerId) -> Bool {
  any lobbies.State.join returned given { given.id == id }
}

// Fails with a Refusal only if the player can't join.
pub fn play(edit connection: listener.Connection, lobby: Name, name: Name) {
  // A session speaks and changes settings only in the seat that it was given.
  claim before lobbies.State.join(_, joined, _) { joined == lobby }
  claim before publish(seat, _) { is_own_seat(seat) }
  claim never uses lobbies.State.publish except [publish, leave]
  claim before lobbies.State.set_blocked(_, seat, _, _) { is_own_seat(seat) }

  // Replies, and explanations of this player's posts, go only to their outbox, and no other outbox
  // is read.
  claim before lobbies.State.answer_who(_, _, seat, _) { is_own_seat(seat) }
  claim before reply(id, _) { is_own_id(id) }
  claim before lobbies.State.take_outbox(_, id) { is_own_id(id) }
  claim never uses lobbies.State.tell except [
    lobbies.State.publish,
    lobbies.State.answer_who,
    reply,
    set_blocked,
  ]

  // Nothing reaches the player except through that outbox, apart from the reply to QUIT.
  claim before listener.Connection.send(_, bytes) {
    bytes == "OK\n" or (last lobbies.State.take_outbox returned outbox and bytes == outbox.text)
  }

  seat = shared_state.change(Lobbies, (state, _) => state.join(lobby, name))
  member = Member { seat, name }
  publish(member.seat, Post(database.state(), name, :joined))

  connection.idle_timeout = forever  // A player may only listen. TCP keepalive drops a dead one.
  carry_out_commands(edit connection, member.seat, name) catch waiting.FellBehind(_) {}
}

fn carry_out_commands(edit connection: listener.Connection, seat: Seat, name: Name) {
  var sender = Sender(name), allowance = Bucket.full(pace, Clock.monotonic())
  loop {
    {
      match protocol.parse_player_command(waiting.read_line(edit connection, seat.id)) {
        :say(message) => {
          wait_for_turn(edit connection, seat.id, edit allowance)
          publish(seat, scan_message(edit connection, seat.id, edit sender, message))
          waiting.let_others_run(edit connection, seat.id)
        }
        :show(category) => set_blocked(seat, category, false)
        :hide(category) => set_blocked(seat, category, true)
        :filters => reply(seat.id, describe_filters(seat))
        :who => {
          roll = scan_names(edit connection, seat)
          shared_state.change(Lobbies, (state, tx) => state.answer_who(edit tx, seat, roll))
        }
        :quit => return connection.send("OK\n")
      }
    } catch Refusal(refusal) {
      reply(seat.id, refusal.line())
    }
  }
}

fn wait_for_turn(edit connection: listener.Connection, id: PlayerId, edit allowance: Bucket) {
  while allowance.try_take(pace, Clock.monotonic()) is :wait(delay) {
    waiting.sleep(edit connection, id, delay)
  }
}

// A line of symbols that could each be a letter or a gap can take seconds to scan.
fn scan_message(
  edit connection: listener.Connection,
  id: PlayerId,
  edit sender: Sender,
  message: Str,
) -> Post {
  (saved, now) = (database.state(), Clock.monotonic())
  (post, updated) = waiting.compute(edit connection, id, () => {
    var speaker = copy sender
    (speaker.say(saved, message, now), speaker)
  })

  sender = updated
  post
}

fn scan_names(edit connection: listener.Connection, seat: Seat) -> Roll {
  (saved, names) = (database.state(), shared_state.read(Lobbies, state => state.names(seat.lobby)))
  waiting.compute(edit connection, seat.id, () => Roll(saved, names))
}

fn publish(seat: Seat, post: Post) {
  claim before lobbies.State.publish(_, _, from, sent) { from == seat and sent == post }

  // The post is explained for the readers that it went to, and each line of that goes to its
  // sender.
  claim before lobbies.State.explain(_, id, explained, readers) {
    id == seat.id
      and explained == post
      and last lobbies.State.publish(_, _, seat, post) returned audience
      and readers == audience
  }

  claim before reply(id, line) {
    id == seat.id
      and last lobbies.State.explain returned lines
      and lines.get(reply.calls.size) == line
  }

  claim if succeeds {
    last lobbies.State.explain returned lines and reply.calls.size == lines.size
  }

  explanation = shared_state.change(Lobbies, (state, tx) => {
    audience = state.publish(edit tx, seat, post)
    state.explain(seat.id, post, audience)
  })

  for line in explanation { reply(seat.id, line) }
}

// A misspelled category is refused, or a player would believe that they had hidden the real one.
// One that was shown and has since lost its words can still be hidden, in case it gets more.
fn set_blocked(seat: Seat, category: Category, is_blocked: Bool) {
  claim before lobbies.State.tell(_, _, id, lines) { id == seat.id and lines == "OK\n" }

  exists = database.state().has_category(category)
  shared_state.change(Lobbies, (state, tx) => {
    if not exists and state.settings(seat).blocks(category) { fail Refusal.no_category }
    state.set_blocked(seat, category, is_blocked)
    state.tell(edit tx, seat.id, "OK\n")
  })
}

fn describe_filters(seat: Seat) -> Text {
  settings = shared_state.read(Lobbies, state => state.settings(seat))
  var line = "OK"
  for category in database.state().categories() {
    line.add(" {category}={if settings.blocks(category) { "hidden" } else { "shown" }}")
  }

  "{line}\n"
}

fn reply(id: PlayerId, lines: Str) {
  claim before lobbies.State.tell(_, _, told, text) { told == id and text == lines }
  claim lobbies.State.tell called

  shared_state.change(Lobbies, (state, tx) => state.tell(edit tx, id, lines))
}
