// A player's session. Replies go through the player's outbox, so that they stay in order with the
// lobby's messages.
import shared_state
import server/listener
import ./lobbies { Lobbies, PlayerId, Seat }
import ./protocol { Name, Refusal }

// However the connection ends, even in a panic, its Member is dropped, and that runs the cleanup.
unique type Member { seat: Seat, name: Name } cleanup leave(seat, name)

fn leave(seat: Seat, name: Name) {
  shared_state.change(Lobbies, (state, tx) => state.leave(edit tx, seat, name))
}

// Fails with a Refusal only if the player can't join.
pub fn play(edit connection: listener.Connection, lobby: Name, name: Name) {
  seat = shared_state.change(Lobbies, (state, tx) => state.join(edit tx, lobby, name))
  member = Member { seat, name }
  connection.idle_timeout = forever  // A player may only listen. TCP keepalive drops a dead one.
  loop {
    outbox = shared_state.change(Lobbies, (state, _) => state.take_outbox(seat.id))
    connection.send(outbox.text)
    if outbox.is_last { return }

    {
      line = read_line_or_output(edit connection, seat.id) else continue
      match protocol.parse_player_command(line) {
        :say(message) => say(member, message)
        :quit => return connection.send("OK\n")
      }
    } catch Refusal(refusal) {
      reply(seat.id, refusal.line())
    }
  }
}

// Returns none if there's something to send before a line has arrived.
fn read_line_or_output(edit connection: listener.Connection, id: PlayerId) -> List<u8>? {
  connection.mark_idle()
  connection.read_line_or(
    protocol.max_line_size,
    lobbies.output_added_for(id),
    () => shared_state.read(Lobbies, state => state.has_output(id)),
  ) catch :too_long {
    connection.skip_line()
    fail Refusal.too_long
  }
}

fn say(member: Member, message: Str) {
  shared_state.change(Lobbies, (state, tx) => state.say(edit tx, member.seat, member.name, message))
}

fn reply(id: PlayerId, lines: Str) {
  shared_state.change(Lobbies, (state, tx) => state.tell(edit tx, id, lines))
}
