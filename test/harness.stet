// What the scripts here share. They try the built server on real sockets.
import exec
import net
import settings
import tasks

pub fn port() -> net.Port { settings.port("PORT") else panic("PORT isn't set") }

pub fn server_command(options: [Text]) -> Command {
  program = Env.get("PROGRAM") else panic("PROGRAM isn't set")
  exec.any_program(program, ["--listen", "127.0.0.1:{port()}"] + options)
}

// The server is killed once the result is dropped.
pub fn start_server(options: [Text] = [], limits: [exec.ResourceLimit] = []) -> exec.Child {
  command = server_command(options)
  :started(server) = exec.start(command, exec.Start { output: :pipe, error: :inherit, limits })
    else panic("the server didn't start")
  if Exec.stream(server, :output)?.next() is none { panic("the server didn't start") }
  server
}

pub fn connect() -> net.Conn { net.connect("127.0.0.1", port()) }

pub fn send(client: net.Conn, command: Str) { client.add("{command}\n".bytes) }

pub fn read_replies(client: net.Conn, lines: Int = 1) -> Text {
  var replies = List<u8>()
  while replies.count(byte => byte == '\n') < lines {
    replies.extend(client.next() else panic("there was no reply"))
  }

  text = replies.utf8_lossy()
  if text.lines().size > lines { panic("expected {lines} replies, and got {text}") }
  text
}

pub fn ask(client: net.Conn, command: Str) -> Text {
  send(client, command)
  read_replies(client, command.lines().size)
}

// To expect the whole reply, end `start` with its newline.
pub fn expect_reply(client: net.Conn, start: Str, lines: Int = 1) {
  reply = read_replies(client, lines)
  if not reply.starts_with(start) { panic("expected {start}, and got {reply}") }
}

pub fn check(client: net.Conn, command: Str, reply_start: Str) {
  send(client, command)
  expect_reply(client, reply_start, command.lines().size)
}

// Whatever clients do meanwhile has reached the server's machine before the server sees any of it.
pub fn while_paused<E>(server: exec.Child, action: fn() fails E) fails E {
  _ = Exec.signal(server, :stop, false)
  _ = tasks.sleep(5ms)
  action()
  _ = Exec.signal(server, :cont, false)
}
