// chat --listen HOST:PORT
//
// A game chat broker that masks each message to suit each reader. README.md has the protocol.

import cli
import net
import system
import tasks
import server/listener
import ./lobbies { Lobbies }
import ./talk

data Options is cli.Cli {
  listen: net.Address,  // where clients connect
}

// The exit code is 2 for a bad option, and 1 for any other failure.
fn main() {
  system.private_file_modes()  // so that this machine's other users can't read what it saves
  Options { listen: address } = cli.read<Options>("chat")
  with Lobbies = lobbies.new() {
    has_listened = listener.serve(
      address.host,
      address.port,
      talk.options,
      port => Console.line("listening on {address.line_with_port(port)}"),
      connection => talk.handle_connection(edit connection),
      talk.send_goodbye,
    )
    if not has_listened { tasks.quit(1) }
  }
}
