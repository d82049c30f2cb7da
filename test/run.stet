// A short check of the built server, for what a simulation can't show: real sockets, speed and
// memory. It runs in an empty folder, with the program's path in PROGRAM and a free port in PORT.
import exec
import net
import settings
import unix

const token: Literal = "a-token-for-this-script"

fn main() {
  program = Env.get("PROGRAM") else panic("PROGRAM isn't set")
  port = settings.port("PORT") else panic("PORT isn't set")
  command = exec.any_program(program, ["--listen", "127.0.0.1:{port}"])
  moderators = exec.EnvVar { name: "MODERATORS", value: "mia:{token}" }
  :started(server) = exec.start(command, exec.Start {
    output: :pipe,
    error: :inherit,
    settings: [moderators],
  }) else panic("the server didn't start")

  if Exec.stream(server, :output)?.next() is none { panic("the server didn't start") }

  client = net.connect("127.0.0.1", port)
  client.add("JOIN red ann\n".bytes)
  if not (client.next() else []).starts_with("OK\n") { panic("couldn't join") }

  // On Windows, :term is a kill.
  stopped = exec.stop(server, :term, 10s)
  if stopped is not :exited(0) and Process.system() is not :windows {
    panic("the server didn't stop cleanly")
  }
}
