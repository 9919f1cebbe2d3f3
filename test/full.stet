// Fills the built server with clients, to see who keeps their place. A scene's server has too many
// places for that.
import exec
import net
import settings
import tasks

fn ask(client: net.Conn, command: Str) -> Text {
  client.add("{command}\n".bytes)
  (client.next() else panic("there was no reply")).utf8_lossy()
}

fn expect_reply(reply: Str, expected: Str) {
  if reply.trim() != expected { panic("expected {expected}, and got {reply}") }
}

fn main() {
  program = Env.get("PROGRAM") else panic("PROGRAM isn't set")
  port = settings.port("PORT") else panic("PORT isn't set")
  command = exec.any_program(program, ["--listen", "127.0.0.1:{port}"])
  limits: List<exec.ResourceLimit> = [exec.ResourceLimit { resource: :files, soft: 64, hard: 64 }]
  :started(server) = exec.start(command, exec.Start { output: :pipe, error: :inherit, limits })
    else panic("the server didn't start")
  if Exec.stream(server, :output)?.next() is none { panic("the server didn't start") }

  spotter = net.connect("127.0.0.1", port)
  stalled = net.connect("127.0.0.1", port)
  stalled.add("PO".bytes)
  _ = tasks.sleep(6s)  // The listener leaves a new client alone for 5 s.

  var clients = List<net.Conn>(), reply = "OK\n"
  while reply == "OK\n" {
    client = net.connect("127.0.0.1", port)
    reply = ask(client, "RESET")
    clients.push(client)
  }

  // A client that's silent keeps its place, and one that stalled in its first line doesn't.
  expect_reply(reply, "ERR server_full")
  expect_reply(ask(spotter, "STOP"), "OK")
  expect_reply(ask(stalled, "LL"), "ERR server_full")
  _ = exec.stop(server, :term, 10s)
}
