// Who is in each lobby, and what each player has yet to be sent. Only a player's own task writes to
// their socket, so one who reads slowly delays nobody else.
import shared_state { SharedState, Table, Tx, Visitor }
import tasks
import ./masking { Settings }
import ./posts { Copies, Post }
import ./protocol { Name, Refusal }
import ./rolls { Roll }
import ./scanning
import ./senders { Explainer }

const max_lobby_size = 100
const max_outbox_size = 128 << 10  // A player who falls further behind than this is disconnected.
const output_added = tasks.Notify.new()

// An id is never used again, so leaving twice can't remove someone else.
pub type PlayerId = distinct Int

pub data Seat { lobby: Name, id: PlayerId }

data Player { id: PlayerId, name: Name, settings: Settings = Settings() }

// If `is_last` is set, the connection ends once `text` has been sent.
pub data Outbox { text: Text = "", is_last: Bool = false }

pub shared port Lobbies = SharedState<State>

pub type State {
  lobbies: Table<Text, List<Player>> = Table(),
  outboxes: Table<PlayerId, Outbox> = Table(),
  explainers: Table<PlayerId, Explainer> = Table(),
  join_count: Int = 0,
}
  // An id has at most one seat, in one lobby.
  claim every lobby: Text {
    every player in players_in(@lobbies, lobby) { Int(player.id) < @join_count }
  }
  claim every lobby: Text { has_distinct_ids(players_in(@lobbies, lobby)) }
  claim every one: Text {
    every other: Text {
      every player in players_in(@lobbies, one) {
        one == other or not has_id(players_in(@lobbies, other), player.id)
      }
    }
  }

spec fn players_in(lobbies: Table<Text, List<Player>>, lobby: Text) -> [Player] {
  if lobbies.get(lobby) is some(players) { players } else { [] }
}

spec fn has_id(players: [Player], id: PlayerId) -> Bool {
  any player in players { player.id == id }
}

spec fn has_distinct_ids(players: [Player]) -> Bool {
  every j in 0..players.size {
    every i in 0..j { players[i].id != players[j].id }
  }
}

spec fn keeps_other_lobbies(before: State, after: State, lobby: Text) -> Bool {
  every other: Text {
    other == lobby or after.lobbies.get(other) == before.lobbies.get(other)
  }
}

// An outbox gains the lines after all that it held. If they don't fit, its player is told that
// they're too slow, and is sent nothing more.
spec fn has_gained(before: Outbox?, after: Outbox?, lines: Str) -> Bool {
  was = before else return false
  now = after else return false
  if was.is_last { return now == was }
  if was.text.size + lines.size > max_outbox_size {
    now.is_last and now.text == was.text + Refusal.too_slow.line()
  } else {
    not now.is_last and now.text == was.text + lines
  }
}

fn State.visit_tables(edit self, edit visitor: Visitor) {
  @lobbies.visit(edit visitor)
  @outboxes.visit(edit visitor)
  @explainers.visit(edit visitor)
}

pub fn new() -> SharedState<State> { shared_state.new(State {}, State.visit_tables) }

// ## Joining, speaking and leaving

pub fn State.join(edit self, lobby: Name, name: Name) -> Seat fails Refusal {
  // A player gets a seat if there's room and the name is free, and starts with everything blocked.
  spec before = players_in(old @lobbies, lobby)
  claim succeeds
    == (before.size < 100 and not before.any(player => player.name.equals_no_case_ascii(name)))
  claim if succeeds {
    after = players_in(@lobbies, lobby)
    result.lobby == lobby
      and after.last() is some(joiner)
      and after == before + [joiner]
      and joiner.id == result.id
      and every category: Text { joiner.settings.blocks(category) }
  }

  claim keeps_other_lobbies(old self, self, lobby)
  claim every other: PlayerId {
    Int(other) >= old @join_count or @outboxes.get(other) == (old @outboxes).get(other)
  }

  edit players = @lobbies.get_or_insert(lobby, [])
  if players.any(player => player.name.equals_no_case_ascii(name)) { fail Refusal.name_taken }
  if players.size >= max_lobby_size { fail Refusal.lobby_full }

  id = PlayerId(@join_count)
  players.push(Player { id, name })
  @join_count += 1
  @outboxes.put(id, Outbox { text: "OK\n" })
  @explainers.put(id, Explainer())
  Seat { lobby, id }
}

// Returns the combinations of settings that its readers have.
pub fn State.publish(edit self, edit tx: Tx, seat: Seat, post: Post) -> List<Settings> {
  // Everyone in the lobby gets their own copy, once, after all that they were sent before.
  claim every reader in players_in(old @lobbies, seat.lobby) {
    has_gained(
      (old @outboxes).get(reader.id),
      @outboxes.get(reader.id),
      post.line_for(reader.settings),
    )
  }

  // Nobody else gets anything.
  claim every id: PlayerId {
    has_id(players_in(old @lobbies, seat.lobby), id) or @outboxes.get(id) == (old @outboxes).get(id)
  }

  claim every settings: Settings {
    result.has(settings)
      == any reader in players_in(old @lobbies, seat.lobby) { reader.settings == settings }
  }

  @deliver(edit tx, @lobbies.at(seat.lobby), post)
}

// What to tell a player whose post went to these readers. It's worked out here and not in their
// session, since someone else's WHO can be the first thing to withhold their name.
pub fn State.explain(edit self, id: PlayerId, post: Post, audience: [Settings]) -> List<Text> {
  claim before Explainer.explain(explainer, explained, readers) {
    (old @explainers).get(id) == explainer and explained == post and readers == audience
  }

  claim last Explainer.explain returned lines and result == lines

  @explainers.at_to_edit(id).explain(post, audience)
}

pub fn State.leave(edit self, edit tx: Tx, seat: Seat, farewell: Post) {
  // Only this player leaves, and only their lobby hears of it.
  claim every player in players_in(old @lobbies, seat.lobby) {
    player.id == seat.id or players_in(@lobbies, seat.lobby).has(player)
  }

  // The others keep their order.
  claim if (old @outboxes).has(seat.id) {
    players_in(@lobbies, seat.lobby)
      == players_in(old @lobbies, seat.lobby).filter(player => player.id != seat.id)
  }

  claim keeps_other_lobbies(old self, self, seat.lobby)
  claim every id: PlayerId {
    id == seat.id
      or has_id(players_in(old @lobbies, seat.lobby), id)
      or @outboxes.get(id) == (old @outboxes).get(id)
  }

  if not @outboxes.has(seat.id) { return }
  @outboxes.remove(seat.id)
  @explainers.remove(seat.id)

  edit players = @lobbies.at_to_edit(seat.lobby)
  players.retain(player => player.id != seat.id)
  if players.is_empty() { return @lobbies.remove(seat.lobby) }
  _ = @publish(edit tx, seat, farewell)
}

fn State.deliver(edit self, edit tx: Tx, readers: [Player], post: Post) -> List<Settings> {
  proved require has_distinct_ids(readers)
  claim identical(@lobbies, old @lobbies) and @join_count == old @join_count
  claim every reader in readers {
    has_gained(
      (old @outboxes).get(reader.id),
      @outboxes.get(reader.id),
      post.line_for(reader.settings),
    )
  }

  claim every id: PlayerId {
    has_id(readers, id) or @outboxes.get(id) == (old @outboxes).get(id)
  }

  // Whoever is sent the post gets the copy for their own settings.
  claim before State.tell(_, _, id, lines) {
    any reader in readers { reader.id == id and lines == post.line_for(reader.settings) }
  }

  // Each reader's copy goes through `tell`, which also wakes their session. The claims about the
  // outboxes would hold without that, and the copy would be left waiting.
  claim State.tell.calls.size == readers.size
  claim before State.tell(_, _, id, _) { readers.get(State.tell.calls.size)?.id == id }

  // The sender's explanation is for just the settings that the readers have.
  claim every reader in readers { result.has(reader.settings) }
  claim every settings in result {
    any reader in readers { reader.settings == settings }
  }

  var copies = Copies(post)
  for at, reader in readers {
    invariant every told in readers[..at] {
      has_gained((old @outboxes).get(told.id), @outboxes.get(told.id), post.line_for(told.settings))
    }

    invariant every id: PlayerId {
      has_id(readers[..at], id) or @outboxes.get(id) == (old @outboxes).get(id)
    }

    invariant every settings: Settings {
      copies.was_made_for(settings) == any told in readers[..at] { told.settings == settings }
    }

    @tell(edit tx, reader.id, copies.line_for(reader.settings))
  }

  copies.audience()
}

// ## Who is here

pub fn State.names(self, lobby: Name) -> List<Name> {
  @lobbies.at(lobby).map(player => player.name)
}

// The list is made and put in the outbox in one change, so no JOINED or LEFT can come in between.
pub fn State.answer_who(edit self, edit tx: Tx, seat: Seat, roll: Roll) {
  // The list has each player of the asker's lobby, in its order, and is for the asker's settings.
  spec present = players_in(old @lobbies, seat.lobby)
  claim before rolls.reply(listed, reader) {
    (any player in present { player.id == seat.id and player.settings == reader })
      and listed.size == present.size
      and every at, player in present {
        listed[at].name == scanning.scan(roll.lists, player.name).0 and listed[at].event is :here
      }
  }

  // It goes to the asker in one piece. All else that's sent is a player's own explanation.
  claim State.tell called
  claim before State.tell(_, _, id, text) {
    if State.tell.calls.size == 0 {
      id == seat.id and last rolls.reply returned reply and text == reply
    } else {
      last State.explain(_, id, _, _) returned lines and lines.has(text)
    }
  }

  claim before State.explain(_, id, post, _) {
    any player in present {
      player.id == id and post.name == scanning.scan(roll.lists, player.name).0
    }
  }

  claim identical(@lobbies, old @lobbies)

  (players, settings) = (copy @lobbies.at(seat.lobby), @settings(seat))
  var posts = List<Post>()
  for player in players { posts.push(roll.post_for(player.name)) }
  @tell(edit tx, seat.id, rolls.reply(posts, settings))

  audience = [settings]
  for at, player in players {
    for line in @explain(player.id, posts[at], audience) { @tell(edit tx, player.id, line) }
  }
}

// ## Settings

pub fn State.settings(self, seat: Seat) -> Settings {
  (@lobbies.at(seat.lobby).first_where(player => player.id == seat.id)
    else panic("a seat has a player")).settings
}

spec fn changes_just(was: Player, now: Player, category: Str, is_blocked: Bool) -> Bool {
  now.id == was.id and now.settings.blocks(category) == is_blocked and every other: Text {
    other == category or now.settings.blocks(other) == was.settings.blocks(other)
  }
}

pub fn State.set_blocked(edit self, seat: Seat, category: Str, is_blocked: Bool) {
  // It takes effect for this player, and changes nobody else's settings.
  spec before = players_in(old @lobbies, seat.lobby)
  claim players_in(@lobbies, seat.lobby).size == before.size and every at, player in before {
    now = players_in(@lobbies, seat.lobby)[at]
    if player.id == seat.id {
      changes_just(player, now, category, is_blocked)
    } else {
      now == player
    }
  }

  claim keeps_other_lobbies(old self, self, seat.lobby)

  edit players = @lobbies.at_to_edit(seat.lobby)
  for at, edit player in players {
    invariant players.size == before.size and every i, was in before {
      if i < at and was.id == seat.id {
        changes_just(was, players[i], category, is_blocked)
      } else {
        players[i] == was
      }
    }

    if player.id == seat.id { player.settings.set_blocked(category, is_blocked) }
  }
}

// ## Outboxes

pub fn State.tell(edit self, edit tx: Tx, id: PlayerId, lines: Str) {
  claim identical(@lobbies, old @lobbies) and @join_count == old @join_count
  claim every other: PlayerId {
    other == id or @outboxes.get(other) == (old @outboxes).get(other)
  }

  claim has_gained((old @outboxes).get(id), @outboxes.get(id), lines)

  edit outbox = @outboxes.at_to_edit(id)
  if outbox.is_last { return }
  outbox.is_last = outbox.text.size + lines.size > max_outbox_size
  if outbox.is_last { outbox.text.add(Refusal.too_slow.line()) } else { outbox.text.add(lines) }
  tx.wake_all(output_added_for(id))
}

pub fn output_added_for(id: PlayerId) -> tasks.Notify { output_added.derive(Int(id)) }

pub fn State.has_output(self, id: PlayerId) -> Bool { not @outboxes.at(id).text.is_empty() }

pub fn State.take_outbox(edit self, id: PlayerId) -> Outbox {
  // A player's task gets all that was waiting for them, once, and nothing of anyone else's.
  claim (old @outboxes).get(id) == result and @outboxes.get(id)?.text == ""
  claim every other: PlayerId {
    other == id or @outboxes.get(other) == (old @outboxes).get(other)
  }

  replace(edit @outboxes.at_to_edit(id), Outbox {})
}
