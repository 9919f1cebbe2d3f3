// Tries the built server on real sockets, with the largest map that it allows.
import exec
import net
import settings
import unix

fn ask(client: net.Conn, command: Str) -> Text {
  client.add("{command}\n".bytes)
  var reply = List<u8>()
  while not reply.ends_with("\n") {
    reply.extend(client.next() else panic("no reply to {command}"))
  }

  reply.utf8_lossy().trim()
}

fn check(client: net.Conn, command: Str, expected_start: Str) {
  reply = ask(client, command)
  if not reply.starts_with(expected_start) { panic("{command} got {reply}") }
}

fn main() {
  program = Env.get("PROGRAM") else panic("PROGRAM isn't set")
  port = settings.port("PORT") else panic("PORT isn't set")
  command = exec.any_program(program, ["--listen", "127.0.0.1:{port}"])
  :started(server) = exec.start(command, exec.Start { output: :pipe, error: :inherit })
    else panic("the server didn't start")
  if Exec.stream(server, :output)?.next() is none { panic("the server didn't start") }

  planner = net.connect("127.0.0.1", port)
  for i in 0..2_000 { check(planner, "OBSTACLE wall-{i} {i} 0 {i} 100 2500", "OK") }
  check(planner, "OCCUPIED crew 0 0 1 1", "ERR map_full")

  // On Windows, :term is a kill.
  stopped = exec.stop(server, :term, 10s)
  if stopped is not :exited(0) and Process.system() is not :windows {
    panic("the server didn't stop cleanly")
  }
}
