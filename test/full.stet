// Fills the built server with clients, to see who keeps their place. A scene's server has too many
// places for that.
import exec
import net
import tasks
import ./harness { ask, check, connect, start_server }

fn main() {
  server = start_server(limits: [exec.ResourceLimit { resource: :files, soft: 64, hard: 64 }])
  spotter = connect()
  stalled = connect()
  stalled.add("PO".bytes)
  _ = tasks.sleep(6s)  // The listener leaves a new client alone for 5 s.

  var clients = List<net.Conn>(), reply = "OK\n"
  while reply == "OK\n" {
    client = connect()
    reply = ask(client, "RESET")
    clients.push(client)
  }

  // A client that's silent keeps its place, and one that stalled in its first line doesn't.
  if reply != "ERR server_full\n" { panic("a newcomer to a full server got {reply}") }
  check(spotter, "STOP", "OK\n")
  check(stalled, "LL", "ERR server_full\n")
  _ = exec.stop(server, :term, 10s)
}
