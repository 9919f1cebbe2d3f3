// Races moves against STOPs on the built server, while 16 other clients flood it.
import exec
import net
import tasks
import ./harness { ask, check, connect, read_replies, send, start_server }

fn flood() {
  client = connect()
  loop { _ = ask(client, "POLL\n".repeat(2_000).trim()) }
}

fn wait_until_idle(spotter: net.Conn) {
  while not ask(spotter, "POLL").starts_with("OK state=idle ") { _ = tasks.sleep(20ms) }
}

fn race_with_stop(mover: net.Conn, move: Str, spotter: net.Conn) {
  send(mover, move)
  _ = tasks.sleep(5ms)
  check(spotter, "STOP", "OK")
  reply = read_replies(mover)
  is_halted = reply.starts_with("OK") and ask(spotter, "POLL").ends_with(" halt=stopped\n")
  if reply != "ERR interrupted\n" and not is_halted { panic("a move outran its STOP") }
  wait_until_idle(spotter)
}

// A GOTO that's halted takes seconds to brake, and so comes last.
fn race_over_and_over(mover: net.Conn, spotter: net.Conn) {
  for move in ["LIFT bull", "GOTO 32000 20000"] {
    end = Clock.monotonic() + 4s
    while Clock.monotonic() < end {
      check(mover, "POLL\n".repeat(10).trim(), "OK ")
      race_with_stop(mover, move, spotter)
      race_with_stop(connect(), move, spotter)
    }
  }
}

// Each try is on a new connection, and follows the last at once.
fn retry_after_stop(spotter: net.Conn) {
  check(spotter, "STOP", "OK")
  var tries = 0
  while ask(connect(), "LOWER") == "ERR interrupted\n" {
    tries += 1
    if tries > 20 { panic("a STOP still counts against new clients") }
  }
}

fn main() {
  server = start_server()
  (mover, spotter) = (connect(), connect())
  check(spotter, "SCULPTURE bull 30000 20000 600 1800 900", "OK")
  for i in 0..1_990 {
    check(spotter, "OBSTACLE t{i} {20 * i} 0 {20 * i + 10} 100 100", "OK")
  }

  tasks.cancel_when(
    () => race_over_and_over(mover, spotter),
    () => tasks.each_index(16, _ => flood() catch _ {}),
  )

  // Once the server is quiet, a STOP counts against nothing that's sent 100 ms later, or behind it.
  _ = tasks.sleep(2s)
  for _ in 0..50 { retry_after_stop(spotter) }
  check(spotter, "STOP", "OK")
  _ = tasks.sleep(100ms)
  check(connect(), "LOWER", "ERR not_loaded")
  check(mover, "GOTO 32000 20000", "OK ")
  wait_until_idle(spotter)
  check(mover, "STOP\nGOTO 34000 20000", "OK\nOK ")
  _ = exec.stop(server, :term, 10s)
}
