// Reads a connection's first line, and hands the connection to the session that it asks for.
import net
import tasks
import server/config
import server/listener
import server/saved_state
import ./lists
import ./moderating
import ./playing
import ./protocol { Refusal }
import ./trying

pub const options: listener.Options = listener.Options {
  read_timeout: 60s,
  shutdown_timeout: 4s,
  files_per_connection: 0,
  memory_per_connection: 256 << 10,  // A full outbox, and another that's being sent.
  limits: tasks.Limits { cpu: :per_slice(10s), memory: 64 << 20 },
}

// A first line that's refused closes the connection, since the client may be speaking some other
// protocol.
pub fn handle_connection(edit connection: listener.Connection, moderators: config.Tokens) {
  // A moderator's session is the only way to the lists' edits, and to TRY.
  claim never uses saved_state.Database.change except [moderating.save]
  claim never uses lists.Lists.apply except [moderating.save]
  claim never uses moderating.save except [moderating.moderate]
  claim never uses trying.report except [moderating.try_in_background]
  claim never uses moderating.try_in_background except [moderating.moderate]

  connection.mark_idle()
  line = connection.read_line(protocol.max_line_size)
  {
    match protocol.parse_greeting(line) {
      :join(lobby, name) => playing.play(edit connection, lobby, name)
      :moderate(token) => moderating.moderate(edit connection, token, moderators)
    }
  } catch Refusal(refusal) {
    connection.send(refusal.line())
  }
}

pub fn send_goodbye(socket: net.Conn, reason: listener.EndReason) {
  match reason {
    :full => _ = Net.write(socket, Refusal.server_full.line())
    :too_long => _ = Net.write(socket, Refusal.too_long.line())
    :draining | :idle | :stopped(_) | :closed | :aborted => {}
  }
}
