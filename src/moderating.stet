// A moderator's session. An edit gets its reply once it's on disk.
import cores
import server/auth_throttle
import server/config
import server/listener
import server/rules
import server/saved_state
import ./lists { Lists, database }
import ./lobbies { Lobbies }
import ./protocol { ListEdit, Refusal }
import ./trying

spec fn was_accepted(token: Str) -> Bool {
  any auth_throttle.verify_token_text(_, checked, _) returned :valid(_) { checked == token }
}

// Fails with a Refusal only if the token isn't accepted.
pub fn moderate(edit connection: listener.Connection, token: Str, tokens: config.Tokens) {
  // The lists aren't edited, listed or tried until the token has been accepted.
  claim before save(_, _) { was_accepted(token) }
  claim before listing() { was_accepted(token) }
  claim before try_in_background(_) { was_accepted(token) }

  moderator = match auth_throttle.verify_token_text(connection.socket, token, tokens) {
    :valid(name) => name
    :invalid => fail Refusal.bad_token
    :try_later => fail Refusal.try_later
  }

  connection.send("OK\n")
  connection.idle_timeout = 1h
  loop {
    {
      connection.mark_idle()
      match protocol.parse_moderator_command(connection.read_line(protocol.max_line_size)) {
        :change(list_edit) => {
          save(moderator, list_edit)
          connection.send("OK\n")
        }
        :list => connection.send(listing())
        :try_line(text) => {
          connection.flush()
          connection.send(try_in_background(text))
        }
        :quit => return connection.send("OK\n")
      }
    } catch Refusal(refusal) {
      connection.send(refusal.line())
    }
  }
}

fn save(moderator: Str, list_edit: ListEdit) {
  // It returns, so that the edit is confirmed, only if the store committed it without a refusal.
  claim if succeeds {
    any saved_state.Database<Lists>.change<Refusal?>(_, _) returned refusal { refusal is none }
  }

  outcome = database.change(rules.no_caller(), (state, _) => state.apply(list_edit)) catch e {
    Log.line("can't save the lists: {e}")
    fail Refusal.not_saved
  }

  if outcome is some(refusal) { fail refusal }
  Log.line("{moderator} edited the lists: {list_edit}")
}

fn listing() -> Text { with_count(database.state().as_commands()) }

// A line can take seconds to scan, and the players shouldn't wait for that.
fn try_in_background(text: Str) -> Text {
  // It changes no list, and reaches no player.
  claim never uses saved_state.Database.change
  claim never uses Lobbies

  saved = database.state()
  cores.compute(() => with_count(trying.report(saved, text))) else fail listener.EndReason.aborted
}

fn with_count(lines: [Text]) -> Text {
  var text = "OK {lines.size}\n"
  for line in lines { text.add("{line}\n") }
  text
}
