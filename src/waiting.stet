// Every way in which a player's session waits. Their outbox is emptied only by their own task, so a
// wait that didn't keep sending it would get a good reader cut off as a slow one. Build any new
// wait on `send_output_until`.
//
// Each of these fails with FellBehind if the outbox has overflowed, once the player has been told.
import cores
import shared_state
import tasks
import server/listener { Connection, EndReason }
import ./lobbies { Lobbies, PlayerId }
import ./protocol { Refusal }

pub data FellBehind {}

const work_ended = tasks.Notify.new()

// A line that's too long is dropped a piece at a time, since its end may be long in coming, and is
// refused at that end.
pub fn read_line(edit connection: Connection, id: PlayerId) -> List<u8> {
  var line = List<u8>(), is_too_long = false
  send_output_until(edit connection, id, reader => {
    reader.mark_idle()
    arrived = reader.read_line_or(
      protocol.max_line_size,
      lobbies.output_added_for(id),
      () => has_output(id),
    ) catch :too_long {
      // One byte is left, so that the time limit on part of a line still applies.
      reader.skip(reader.buffered().find_or_end('\n') - 1)
      is_too_long = true
      none
    }

    line = arrived else return false
    true
  })

  if is_too_long { fail Refusal.too_long }
  line
}

pub fn sleep(edit connection: Connection, id: PlayerId, delay: Duration) {
  end = Clock.monotonic() + delay
  send_output_until(edit connection, id, writer => {
    if Clock.monotonic() >= end { return true }
    writer.flush()
    _ = lobbies.output_added_for(id).wait_until(end - Clock.monotonic(), () => has_output(id))
    if tasks.is_canceled() { fail EndReason.aborted }
    false
  })
}

// Does slow work, such as a scan, without holding up the other players. The work runs to its end
// even if this player falls behind meanwhile.
pub fn compute<T: Copy + Owned>(
  edit connection: Connection,
  id: PlayerId,
  work: pure fn() -> T,
) -> T {
  ended = work_ended.derive(Int(id))
  var fell_behind = false
  (_, outcome) = ended.watch(
    watch => tasks.all(
      () => {
        wait_for_work(edit connection, id, watch) catch FellBehind(_) { fell_behind = true }
      },
      () => {
        result = cores.compute(work)
        ended.wake_all()
        lobbies.output_added_for(id).wake_all()
        result
      },
    )
  )

  done = outcome else fail EndReason.aborted
  if fell_behind { fail FellBehind {} }
  done
}

fn wait_for_work(edit connection: Connection, id: PlayerId, end: tasks.Watch) {
  if end.was_woken() { return }
  send_output_until(edit connection, id, _ => {
    has_news =
      lobbies.output_added_for(id).wait_until(forever, () => end.was_woken() or has_output(id))
    if not has_news { fail EndReason.aborted }
    end.was_woken()
  })
}

// If each speaker published several lines in a turn, a full lobby's would overflow an outbox
// however fast its player read. A sleep of 0s isn't enough, since others can still get several
// turns during one.
pub fn let_others_run(edit connection: Connection, id: PlayerId) {
  send_output(edit connection, id)
  if tasks.sleep(1ms) is not :woke { fail EndReason.aborted }
}

// Sends the outbox and calls `wait`, over and over, until that says that it's done. It has to
// return whenever there's more output.
fn send_output_until(
  edit connection: Connection,
  id: PlayerId,
  wait: fn(edit Connection) -> Bool fails EndReason,
) {
  loop {
    send_output(edit connection, id)
    if wait(edit connection) { return }
  }
}

fn send_output(edit connection: Connection, id: PlayerId) {
  outbox = shared_state.change(Lobbies, (state, _) => state.take_outbox(id))
  connection.send(outbox.text)
  if outbox.is_last { fail FellBehind {} }
}

fn has_output(id: PlayerId) -> Bool { shared_state.read(Lobbies, state => state.has_output(id)) }
