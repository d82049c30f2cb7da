// Who is in each lobby, and what each player has yet to be sent. Only a player's own task writes to
// their socket, so one who reads slowly delays nobody else.
import shared_state { SharedState, Table, Tx, Visitor }
import tasks
import ./protocol { Name, Refusal }

const max_lobby_size = 100
const max_outbox_size = 128 << 10  // A player who falls further behind than this is disconnected.
const output_added = tasks.Notify.new()

// An id is never used again, so leaving twice can't remove someone else.
pub type PlayerId = distinct Int

pub data Seat { lobby: Name, id: PlayerId }

data Player { id: PlayerId, name: Name }

// If `is_last` is set, the connection ends once `text` has been sent.
pub data Outbox { text: Text = "", is_last: Bool = false }

pub shared port Lobbies = SharedState<State>

pub type State {
  lobbies: Table<Text, List<Player>> = Table(),
  outboxes: Table<PlayerId, Outbox> = Table(),
  join_count: Int = 0,
}

fn State.visit_tables(edit self, edit visitor: Visitor) {
  @lobbies.visit(edit visitor)
  @outboxes.visit(edit visitor)
}

pub fn new() -> SharedState<State> { shared_state.new(State {}, State.visit_tables) }

// ## Joining, speaking and leaving

pub fn State.join(edit self, edit tx: Tx, lobby: Name, name: Name) -> Seat fails Refusal {
  edit players = @lobbies.get_or_insert(lobby, [])
  if players.any(player => player.name.equals_no_case_ascii(name)) { fail Refusal.name_taken }
  if players.size >= max_lobby_size { fail Refusal.lobby_full }

  id = PlayerId(@join_count)
  players.push(Player { id, name })
  @join_count += 1
  @outboxes.put(id, Outbox { text: "OK\n" })
  @broadcast(edit tx, lobby, "JOINED {name}\n")
  Seat { lobby, id }
}

pub fn State.say(edit self, edit tx: Tx, seat: Seat, name: Name, message: Str) {
  @broadcast(edit tx, seat.lobby, "MSG {name} {message}\n")
}

pub fn State.leave(edit self, edit tx: Tx, seat: Seat, name: Name) {
  if not @outboxes.has(seat.id) { return }
  @outboxes.remove(seat.id)

  edit players = @lobbies.at_to_edit(seat.lobby)
  players.retain(player => player.id != seat.id)
  if players.is_empty() { return @lobbies.remove(seat.lobby) }
  @broadcast(edit tx, seat.lobby, "LEFT {name}\n")
}

fn State.broadcast(edit self, edit tx: Tx, lobby: Name, line: Str) {
  for id in @lobbies.at(lobby).map(player => player.id) { @tell(edit tx, id, line) }
}

// ## Outboxes

pub fn State.tell(edit self, edit tx: Tx, id: PlayerId, lines: Str) {
  edit outbox = @outboxes.at_to_edit(id)
  if outbox.is_last { return }
  outbox.is_last = outbox.text.size + lines.size > max_outbox_size
  if outbox.is_last { outbox.text.add(Refusal.too_slow.line()) } else { outbox.text.add(lines) }
  tx.wake_all(output_added_for(id))
}

pub fn output_added_for(id: PlayerId) -> tasks.Notify { output_added.derive(Int(id)) }

pub fn State.has_output(self, id: PlayerId) -> Bool { not @outboxes.at(id).text.is_empty() }

pub fn State.take_outbox(edit self, id: PlayerId) -> Outbox {
  replace(edit @outboxes.at_to_edit(id), Outbox {})
}
