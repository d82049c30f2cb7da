// Who is in each lobby, and what each player has yet to be sent. Only a player's own task writes to
// their socket, so one who reads slowly delays nobody else.
import shared_state { SharedState, Table, Tx, Visitor }
import tasks
import ./masking { Settings }
import ./posts { Copies, Post }
import ./protocol { Name, Refusal }

const max_lobby_size = 100
const max_outbox_size = 128 << 10  // A player who falls further behind than this is disconnected.
const output_added = tasks.Notify.new()

// An id is never used again, so leaving twice can't remove someone else.
pub type PlayerId = distinct Int

pub data Seat { lobby: Name, id: PlayerId }

data Player { id: PlayerId, name: Name, settings: Settings = Settings() }

// If `is_last` is set, the connection ends once `text` has been sent.
pub data Outbox { text: Text = "", is_last: Bool = false }

pub shared port Lobbies = SharedState<State>

pub type State {
  lobbies: Table<Text, List<Player>> = Table(),
  outboxes: Table<PlayerId, Outbox> = Table(),
  join_count: Int = 0,
}

fn State.visit_tables(edit self, edit visitor: Visitor) {
  @lobbies.visit(edit visitor)
  @outboxes.visit(edit visitor)
}

pub fn new() -> SharedState<State> { shared_state.new(State {}, State.visit_tables) }

// ## Joining, speaking and leaving

pub fn State.join(edit self, lobby: Name, name: Name) -> Seat fails Refusal {
  edit players = @lobbies.get_or_insert(lobby, [])
  if players.any(player => player.name.equals_no_case_ascii(name)) { fail Refusal.name_taken }
  if players.size >= max_lobby_size { fail Refusal.lobby_full }

  id = PlayerId(@join_count)
  players.push(Player { id, name })
  @join_count += 1
  @outboxes.put(id, Outbox { text: "OK\n" })
  Seat { lobby, id }
}

// Returns the combinations of settings that its readers have.
pub fn State.publish(edit self, edit tx: Tx, seat: Seat, post: Post) -> List<Settings> {
  @deliver(edit tx, @lobbies.at(seat.lobby), post)
}

pub fn State.leave(edit self, edit tx: Tx, seat: Seat, farewell: Post) {
  if not @outboxes.has(seat.id) { return }
  @outboxes.remove(seat.id)

  edit players = @lobbies.at_to_edit(seat.lobby)
  players.retain(player => player.id != seat.id)
  if players.is_empty() { return @lobbies.remove(seat.lobby) }
  _ = @publish(edit tx, seat, farewell)
}

fn State.deliver(edit self, edit tx: Tx, readers: [Player], post: Post) -> List<Settings> {
  // Whoever is sent the post gets the copy for their own settings.
  claim before State.tell(_, _, id, lines) {
    any reader in readers { reader.id == id and lines == post.line_for(reader.settings) }
  }

  // Nobody is skipped or sent it twice: the nth copy goes to the nth reader.
  claim State.tell.calls.size == readers.size
  claim before State.tell(_, _, id, _) { readers.get(State.tell.calls.size)?.id == id }

  // The sender's explanation is for just the settings that the readers have.
  claim every reader in readers { result.has(reader.settings) }
  claim every settings in result {
    any reader in readers { reader.settings == settings }
  }

  var copies = Copies(post)
  for reader in readers { @tell(edit tx, reader.id, copies.line_for(reader.settings)) }
  copies.audience()
}

// ## Settings

pub fn State.settings(self, seat: Seat) -> Settings {
  (@lobbies.at(seat.lobby).first_where(player => player.id == seat.id)
    else panic("a seat has a player")).settings
}

pub fn State.set_blocked(edit self, seat: Seat, category: Str, is_blocked: Bool) {
  for edit player in @lobbies.at_to_edit(seat.lobby) {
    if player.id == seat.id { player.settings.set_blocked(category, is_blocked) }
  }
}

// ## Outboxes

pub fn State.tell(edit self, edit tx: Tx, id: PlayerId, lines: Str) {
  claim every other: PlayerId {
    other == id or @outboxes.get(other) == (old @outboxes).get(other)
  }

  claim @outboxes.at(id).is_last or @outboxes.at(id).text == (old @outboxes).at(id).text + lines

  edit outbox = @outboxes.at_to_edit(id)
  if outbox.is_last { return }
  outbox.is_last = outbox.text.size + lines.size > max_outbox_size
  if outbox.is_last { outbox.text.add(Refusal.too_slow.line()) } else { outbox.text.add(lines) }
  tx.wake_all(output_added_for(id))
}

pub fn output_added_for(id: PlayerId) -> tasks.Notify { output_added.derive(Int(id)) }

pub fn State.has_output(self, id: PlayerId) -> Bool { not @outboxes.at(id).text.is_empty() }

pub fn State.take_outbox(edit self, id: PlayerId) -> Outbox {
  replace(edit @outboxes.at_to_edit(id), Outbox {})
}
