// Clients that hang up without reading their replies. A scene can't try those, since its network
// drops unread input on a reset, where a real one keeps it.
import exec
import net
import random
import tasks
import ./harness { ask, check, connect, send, start_server, while_paused }

// Waits for it to end, since the next one needs its port.
fn kill(server: exec.Child) { _ = exec.stop(server, :kill, 10s) }

fn send_and_hang_up(server: exec.Child, client: net.Conn, bytes: Str) {
  while_paused(server, () => {
    client.add(bytes)
    Net.close(client)
  })
}

fn leave_reply_unread(client: net.Conn) {
  send(client, "POLL")
  while Net.peek(client) is :quiet and tasks.sleep(1ms) is :woke {}
}

fn lines_for(count: Size, line: fn(Int) -> Text) -> Text { List.filled_by(count, line).join("\n") }

fn crews(count: Size) -> Text {
  lines_for(count, i => "OCCUPIED crew{i} 1000 1000 2000 2000")
}

// On this map, the GOTO takes most of a second to plan.
fn stop_own_planning() {
  server = start_server()
  (watcher, client) = (connect(), connect())
  check(watcher, "OBSTACLE part 54000 3000 54100 40000 9000", "OK")
  for y in [4_000, 36_000] {
    row = lines_for(990, i => "OCCUPIED o{i}-{y} {3_000 + 48 * i} {y} {3_020 + 48 * i} {y + 20}")
    check(watcher, row, "OK\n".repeat(990))
  }

  leave_reply_unread(client)
  send(client, "GOTO 55000 39000")
  _ = tasks.sleep(100ms)
  send_and_hang_up(server, client, "STOP\n")
  _ = tasks.sleep(2s)
  check(watcher, "POLL", "OK state=idle x=30000 y=20000 ")

  // On a slow machine the first might still be being planned, and would get there before this.
  check(watcher, "GOTO 55000 39000", "OK ")
  kill(server)
}

fn stop_moving_crane(bytes: Str, has_unread_reply: Bool, halt: Str) {
  server = start_server()
  (watcher, client) = (connect(), connect())
  check(watcher, "GOTO 50000 20000", "OK ")
  if has_unread_reply { leave_reply_unread(client) }
  send_and_hang_up(server, client, bytes)
  _ = tasks.sleep(300ms)
  status = ask(watcher, "POLL")
  if not status.ends_with(" halt={halt}\n") { panic("expected halt={halt}, and got {status}") }
  kill(server)
}

fn map_people() {
  server = start_server()
  send_and_hang_up(server, connect(), "{crews(500)}\n")
  _ = tasks.sleep(1s)
  check(connect(), lines_for(500, i => "REMOVE crew{i}"), "OK\n".repeat(500))
  kill(server)
}

// ## Any lines, and any way of hanging up

const crew_count = 8

// What a client writes, and what that has to come to.
type Script { bytes: Text = "", crews: Set<Int> = Set(), has_stop: Bool = false }

// A crew is on the map if it was mapped after it was last removed, so the order shows too.
fn Script.draw_line(edit self, edit rng: random.Rng) {
  crew = rng.below(crew_count)
  match rng.below(12) {
    0..=3 => {
      @bytes.add("OCCUPIED crew{crew} 0 0 1 1\n")
      @crews.add(crew)
    }
    4..=6 => {
      @bytes.add("REMOVE crew{crew}\n")
      @crews.swap_remove(crew)
    }
    7 => @bytes.add("GOTO 0 0\n")
    8 => @bytes.add("PLAN bull 1 1\n")
    9 | 10 => @bytes.add("POLL\n".repeat(rng.below(500)))
    else => {
      @bytes.add("STOP\n")
      @has_stop = true
    }
  }
}

// The last line that counts maps `done`.
fn draw_script(edit rng: random.Rng) -> Script {
  var script = Script {}
  for _ in 0..rng.below(16) { script.draw_line(edit rng) }
  script.bytes.add("OCCUPIED done 0 0 1 1\n")

  ignored = ["STOP\n", "OCCUPIED crew0 0 0 1 1\n"][rng.below(2)]
  match rng.below(4) {
    0 => script.bytes.add(ignored.trim())
    1 => script.bytes.add("HALT\n{ignored}")
    2 => script.bytes.add("POLL{" ".repeat(300)}\n{ignored}")
    else => {}
  }

  script
}

// The server may see none of the bytes before the hang-up, or some, or all. With 5,000 replies
// unread, it's waiting to write.
fn write_and_hang_up(server: exec.Child, bytes: Str, edit rng: random.Rng) {
  client = connect()
  if rng.chance(0.5) { Net.reset_on_close(client) }
  cut = [0, rng.below(bytes.size), bytes.size][rng.below(3)]
  client.add("POLL\n".repeat([0, 1, 5_000][rng.below(3)]) + bytes[..cut])
  _ = tasks.sleep(1ms * rng.below(20))
  while_paused(server, () => {
    _ = Net.write(client, bytes[cut..])  // A bad line may have closed it.
    Net.close(client)
  })
}

fn wait_until_done(watcher: net.Conn) {
  deadline = Clock.monotonic() + 20s
  while ask(watcher, "REMOVE done") != "OK\n" {
    if Clock.monotonic() > deadline { panic("a client's last line was lost") }
    _ = tasks.sleep(2ms)
  }

  _ = tasks.sleep(10ms)
}

// The hook is coming down for a LIFT all the while, so that a STOP shows.
fn carry_out_drawn_script(seed: Int) {
  var rng = random.new(seed)
  script = draw_script(edit rng)
  server = start_server()
  watcher = connect()
  check(watcher, "SCULPTURE bull 30000 20000 600 1800 900\nLIFT bull", "OK\nOK\n")
  write_and_hang_up(server, script.bytes, edit rng)
  wait_until_done(watcher)

  check(watcher, "POLL", if script.has_stop { "OK state=idle " } else { "OK state=hoisting " })
  for crew in 0..crew_count {
    check(watcher, "REMOVE crew{crew}", if script.crews.has(crew) { "OK" } else { "ERR" })
  }

  kill(server)
}

fn main() {
  for seed in 0..150 { carry_out_drawn_script(seed) }
  stop_own_planning()
  for has_unread_reply in [false, true] {
    stop_moving_crane("POLL\nPLAN a 1 1\nPLAN a 1 1\nSTOP\n", has_unread_reply, "stopped")
    stop_moving_crane("POLL\nGOTO 1000 1000\nSTOP\n", has_unread_reply, "stopped")
    stop_moving_crane("{crews(300)}\nSTOP\n", has_unread_reply, "stopped")
    stop_moving_crane("STOP", has_unread_reply, "none")
  }

  map_people()
}
