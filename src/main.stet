// chat --listen HOST:PORT
//
// A game chat broker that masks each message to suit each reader. README.md has the protocol.
// MODERATORS holds `name:token` pairs, and the word lists are saved in the folder DATA.

import cli
import net
import system
import tasks
import server/config
import server/listener
import server/rate
import server/saved_state
import ./lists { database }
import ./lobbies { Lobbies }
import ./talk

data Options is cli.Cli {
  listen: net.Address,  // where clients connect
}

// The exit code is 2 for a bad setting, 3 if the data is in use, 4 if it's damaged, and 1 for any
// other failure.
fn main() {
  system.private_file_modes()  // so that this machine's other users can't read what it saves
  Options { listen: address } = cli.read<Options>("chat")
  moderators = config.tokens_from_env("MODERATORS")
  with saved_state.Store = database.open(), Lobbies = lobbies.new(), rate.Rates = rate.Meter.new() {
    database.upkeep().run(() => serve(address, moderators))
  }
}

fn serve(address: net.Address, moderators: config.Tokens) {
  has_listened = listener.serve(
    address.host,
    address.port,
    talk.options,
    port => Console.line("listening on {address.line_with_port(port)}"),
    connection => talk.handle_connection(edit connection, moderators),
    talk.send_goodbye,
  )
  if not has_listened { tasks.quit(1) }
}
