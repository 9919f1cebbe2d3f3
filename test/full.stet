// Fills the built server with clients, to see who keeps their place. A scene's server has too many
// places for that.
import exec
import net
import tasks
import ./harness { ask, connect, start_server }

fn expect_reply(reply: Str, expected: Str) {
  if reply.trim() != expected { panic("expected {expected}, and got {reply}") }
}

fn main() {
  server = start_server(limits: [exec.ResourceLimit { resource: :files, soft: 64, hard: 64 }])
  spotter = connect()
  stalled = connect()
  stalled.add("PO".bytes)
  _ = tasks.sleep(6s)  // The listener leaves a new client alone for 5 s.

  var clients = List<net.Conn>(), reply = "OK\n"
  while reply == "OK\n" {
    client = connect()
    reply = ask(client, "RESET")
    clients.push(client)
  }

  // A client that's silent keeps its place, and one that stalled in its first line doesn't.
  expect_reply(reply, "ERR server_full")
  expect_reply(ask(spotter, "STOP"), "OK")
  expect_reply(ask(stalled, "LL"), "ERR server_full")
  _ = exec.stop(server, :term, 10s)
}
