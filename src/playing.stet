// A player's session. Replies go through the player's outbox, so that they stay in order with the
// lobby's messages.
import cores
import rate_limit { Bucket, BucketLimit }
import shared_state
import tasks
import server/listener
import ./lists { database }
import ./lobbies { Lobbies, PlayerId, Seat }
import ./posts { Post }
import ./protocol { Category, Name, Refusal }
import ./rolls { Roll }
import ./senders { Sender }

// Without this, one player could overflow the outboxes of everyone on a slow link.
const pace = BucketLimit { n: 10, per: 1s, burst: 50 }

const scan_ended = tasks.Notify.new()

// However the connection ends, even in a panic, its Member is dropped, and that runs the cleanup.
unique type Member { seat: Seat, name: Name } cleanup leave(seat, name)

fn leave(seat: Seat, name: Name) {
  farewell = Sender(name).announce(database.state(), :left)
  shared_state.change(Lobbies, (state, tx) => state.leave(edit tx, seat, farewell))
}

spec fn is_own_seat(seat: Seat) -> Bool {
  any lobbies.State.join returned given { given == seat }
}

spec fn is_own_id(id: PlayerId) -> Bool {
  any lobbies.State.join returned given { given.id == id }
}

// Fails with a Refusal only if the player can't join.
pub fn play(edit connection: listener.Connection, lobby: Name, name: Name) {
  // A session speaks and changes settings only in the seat that it was given.
  claim before lobbies.State.join(_, joined, _) { joined == lobby }
  claim before publish(seat, _) { is_own_seat(seat) }
  claim never uses lobbies.State.publish except [publish, leave]
  claim before lobbies.State.set_blocked(_, seat, _, _) { is_own_seat(seat) }

  // Replies, and explanations of this player's posts, go only to their outbox, and no other outbox
  // is read.
  claim before lobbies.State.answer_who(_, _, seat, _) { is_own_seat(seat) }
  claim before reply(id, _) { is_own_id(id) }
  claim before lobbies.State.take_outbox(_, id) { is_own_id(id) }
  claim never uses lobbies.State.tell except [
    lobbies.State.publish,
    lobbies.State.answer_who,
    reply,
    set_blocked,
  ]

  // Nothing reaches the player except through that outbox, apart from the reply to QUIT.
  claim before listener.Connection.send(_, bytes) {
    bytes == "OK\n" or (last lobbies.State.take_outbox returned outbox and bytes == outbox.text)
  }

  seat = shared_state.change(Lobbies, (state, _) => state.join(lobby, name))
  member = Member { seat, name }
  var sender = Sender(name), allowance = Bucket.full(pace, Clock.monotonic())
  publish(member.seat, sender.announce(database.state(), :joined))

  connection.idle_timeout = forever  // A player may only listen. TCP keepalive drops a dead one.
  var is_too_long = false            // This is about the line that's being read.
  loop {
    if not send_output(edit connection, seat.id) { return }

    {
      line = read_line_or_output(edit connection, seat.id, edit is_too_long) else continue
      match protocol.parse_player_command(line) {
        :say(message) => {
          if not wait_for_turn(edit connection, seat.id, edit allowance) { return }
          post = scan_message(edit connection, seat.id, edit sender, message) else return
          publish(member.seat, post)
          if not send_output(edit connection, seat.id) { return }
          let_others_run()
        }
        :show(category) => set_blocked(seat, category, false)
        :hide(category) => set_blocked(seat, category, true)
        :filters => reply(seat.id, describe_filters(seat))
        :who => {
          roll = scan_names(edit connection, seat) else return
          shared_state.change(Lobbies, (state, tx) => state.answer_who(edit tx, seat, roll))
        }
        :quit => return connection.send("OK\n")
      }
    } catch Refusal(refusal) {
      reply(seat.id, refusal.line())
    }
  }
}

fn has_output(id: PlayerId) -> Bool { shared_state.read(Lobbies, state => state.has_output(id)) }

// Empties the player's outbox. Returns false if they had fallen too far behind.
fn send_output(edit connection: listener.Connection, id: PlayerId) -> Bool {
  outbox = shared_state.change(Lobbies, (state, _) => state.take_outbox(id))
  connection.send(outbox.text)
  not outbox.is_last
}

// Returns none if there's something to send before a line has arrived. A line that's too long is
// dropped a piece at a time, since its end may be long in coming, and is refused at that end.
fn read_line_or_output(
  edit connection: listener.Connection,
  id: PlayerId,
  edit is_too_long: Bool,
) -> List<u8>? {
  connection.mark_idle()
  line = connection.read_line_or(
    protocol.max_line_size,
    lobbies.output_added_for(id),
    () => has_output(id),
  ) catch :too_long {
    // One byte is left, so that the time limit on part of a line still applies.
    connection.skip(connection.buffered().find_or_end('\n') - 1)
    is_too_long = true
    none
  }

  if line is not none and replace(edit is_too_long, false) { fail Refusal.too_long }
  line
}

// The player's outbox is emptied meanwhile. Returns false if it has overflowed.
fn wait_for_turn(
  edit connection: listener.Connection,
  id: PlayerId,
  edit allowance: Bucket,
) -> Bool {
  while allowance.try_take(pace, Clock.monotonic()) is :wait(delay) {
    connection.flush()
    _ = lobbies.output_added_for(id).wait_until(delay, () => has_output(id))
    if tasks.is_canceled() { fail listener.EndReason.aborted }
    if not send_output(edit connection, id) { return false }
  }

  true
}

// A player's outbox is emptied only when their task runs. If each speaker published several lines
// in a turn, a full lobby's would overflow it however fast the player read. A sleep of 0s isn't
// enough, since others can still get several turns during one.
fn let_others_run() {
  if tasks.sleep(1ms) is not :woke { fail listener.EndReason.aborted }
}

fn scan_message(
  edit connection: listener.Connection,
  id: PlayerId,
  edit sender: Sender,
  message: Str,
) -> Post? {
  (saved, now) = (database.state(), Clock.monotonic())
  (post, updated) = try scan_in_background(edit connection, id, () => {
    var speaker = copy sender
    (speaker.say(saved, message, now), speaker)
  })

  sender = updated
  post
}

fn scan_names(edit connection: listener.Connection, seat: Seat) -> Roll? {
  (saved, names) = (database.state(), shared_state.read(Lobbies, state => state.names(seat.lobby)))
  scan_in_background(edit connection, seat.id, () => Roll(saved, names))
}

// A line of symbols that could each be a letter or a gap can take seconds to scan. The other
// players shouldn't wait for that, and nor should this one's outbox. Returns none if that has
// overflowed.
fn scan_in_background<T: Copy + Owned>(
  edit connection: listener.Connection,
  id: PlayerId,
  work: pure fn() -> T,
) -> T? {
  ended = scan_ended.derive(Int(id))
  (is_keeping_up, scanned) = ended.watch(
    scan => tasks.all(
      () => send_output_until(edit connection, id, scan),
      () => {
        result = cores.compute(work)
        ended.wake_all()
        lobbies.output_added_for(id).wake_all()
        result
      },
    )
  )

  done = scanned else fail listener.EndReason.aborted
  if is_keeping_up { done } else { none }
}

fn send_output_until(edit connection: listener.Connection, id: PlayerId, end: tasks.Watch) -> Bool {
  while not end.was_woken() {
    if not send_output(edit connection, id) { return false }
    has_news =
      lobbies.output_added_for(id).wait_until(forever, () => end.was_woken() or has_output(id))
    if not has_news { fail listener.EndReason.aborted }
  }

  true
}

fn publish(seat: Seat, post: Post) {
  claim before lobbies.State.publish(_, _, from, sent) { from == seat and sent == post }

  // The post is explained for the readers that it went to, and each line of that goes to its
  // sender.
  claim before lobbies.State.explain(_, id, explained, readers) {
    id == seat.id
      and explained == post
      and last lobbies.State.publish(_, _, seat, post) returned audience
      and readers == audience
  }

  claim before reply(id, line) {
    id == seat.id
      and last lobbies.State.explain returned lines
      and lines.get(reply.calls.size) == line
  }

  claim if succeeds {
    last lobbies.State.explain returned lines and reply.calls.size == lines.size
  }

  explanation = shared_state.change(Lobbies, (state, tx) => {
    audience = state.publish(edit tx, seat, post)
    state.explain(seat.id, post, audience)
  })

  for line in explanation { reply(seat.id, line) }
}

// A misspelled category is refused, or a player would believe that they had hidden the real one.
// One that was shown and has since lost its words can still be hidden, in case it gets more.
fn set_blocked(seat: Seat, category: Category, is_blocked: Bool) {
  claim before lobbies.State.tell(_, _, id, lines) { id == seat.id and lines == "OK\n" }

  exists = database.state().has_category(category)
  shared_state.change(Lobbies, (state, tx) => {
    if not exists and state.settings(seat).blocks(category) { fail Refusal.no_category }
    state.set_blocked(seat, category, is_blocked)
    state.tell(edit tx, seat.id, "OK\n")
  })
}

fn describe_filters(seat: Seat) -> Text {
  settings = shared_state.read(Lobbies, state => state.settings(seat))
  var line = "OK"
  for category in database.state().categories() {
    line.add(" {category}={if settings.blocks(category) { "hidden" } else { "shown" }}")
  }

  "{line}\n"
}

fn reply(id: PlayerId, lines: Str) {
  claim before lobbies.State.tell(_, _, told, text) { told == id and text == lines }
  claim lobbies.State.tell called

  shared_state.change(Lobbies, (state, tx) => state.tell(edit tx, id, lines))
}
