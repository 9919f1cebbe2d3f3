// Clients that hang up without reading their replies. A scene can't try those, since its network
// drops unread input on a reset, where a real one keeps it.
import exec
import net
import tasks
import ./harness { ask, check, connect, send, start_server, while_paused }

fn send_and_hang_up(server: exec.Child, client: net.Conn, bytes: Str) {
  while_paused(server, () => {
    client.add(bytes)
    Net.close(client)
  })
}

fn leave_reply_unread(client: net.Conn) {
  send(client, "POLL")
  while Net.peek(client) is :quiet { _ = tasks.sleep(1ms) }
}

fn lines_for(count: Size, line: fn(Int) -> Text) -> Text { List.filled_by(count, line).join("\n") }

fn crews(count: Size) -> Text {
  lines_for(count, i => "OCCUPIED crew{i} 1000 1000 2000 2000")
}

// On this map, the GOTO takes most of a second to plan.
fn stop_own_planning() {
  server = start_server()
  (watcher, client) = (connect(), connect())
  check(watcher, "OBSTACLE part 54000 3000 54100 40000 9000", "OK")
  for y in [4_000, 36_000] {
    row = lines_for(990, i => "OCCUPIED o{i}-{y} {3_000 + 48 * i} {y} {3_020 + 48 * i} {y + 20}")
    check(watcher, row, "OK\n".repeat(990))
  }

  leave_reply_unread(client)
  send(client, "GOTO 55000 39000")
  _ = tasks.sleep(100ms)
  send_and_hang_up(server, client, "STOP\n")
  _ = tasks.sleep(2s)
  check(watcher, "POLL", "OK state=idle x=30000 y=20000 ")

  // On a slow machine the first might still be being planned, and would get there before this.
  check(watcher, "GOTO 55000 39000", "OK ")
}

fn stop_moving_crane(bytes: Str, has_unread_reply: Bool, halt: Str) {
  server = start_server()
  (watcher, client) = (connect(), connect())
  check(watcher, "GOTO 50000 20000", "OK ")
  if has_unread_reply { leave_reply_unread(client) }
  send_and_hang_up(server, client, bytes)
  _ = tasks.sleep(300ms)
  status = ask(watcher, "POLL")
  if not status.ends_with(" halt={halt}\n") { panic("expected halt={halt}, and got {status}") }
}

fn map_people() {
  server = start_server()
  send_and_hang_up(server, connect(), "{crews(500)}\n")
  _ = tasks.sleep(1s)
  check(connect(), lines_for(500, i => "REMOVE crew{i}"), "OK\n".repeat(500))
}

fn main() {
  stop_own_planning()
  for has_unread_reply in [false, true] {
    stop_moving_crane("POLL\nPLAN a 1 1\nPLAN a 1 1\nSTOP\n", has_unread_reply, "stopped")
    stop_moving_crane("POLL\nGOTO 1000 1000\nSTOP\n", has_unread_reply, "stopped")
    stop_moving_crane("{crews(300)}\nSTOP\n", has_unread_reply, "stopped")
    stop_moving_crane("STOP", has_unread_reply, "none")
  }

  map_people()
}
