// Tries the built server on real sockets, with the largest map that it allows.
import exec
import net
import random
import tasks
import unix
import ./harness { check, connect, expect_reply, send, start_server }

// Another client's move may be refused for up to 100 ms afterwards.
fn stop(spotter: net.Conn) {
  check(spotter, "STOP", "OK")
  _ = tasks.sleep(100ms)
}

// Scatters walls that are too tall to cross, and shuts off the far corner with the last two.
fn fill_map(planner: net.Conn) {
  var rng = random.new(1)
  for i in 0..1_998 {
    (x, y) = (rng.below(960_000), rng.below(960_000))
    (length, width) = if i % 2 == 0 { (20_000, 100) } else { (100, 20_000) }
    check(planner, "OBSTACLE wall-{i} {x} {y} {x + length} {y + width} 9000", "OK")
  }

  check(planner, "OBSTACLE fence 990000 990000 1000000 990100 9000", "OK")
  check(planner, "OBSTACLE gate 990000 990000 990100 1000000 9000", "OK")
  check(planner, "OCCUPIED crew 0 0 1 1", "ERR map_full")
}

// Moves the last thing on the full map to and fro, and another client never finds its name free.
fn remap_gate(planner: net.Conn, other: net.Conn) {
  gate = "OBSTACLE gate 990000 990000 990100 1000000 9000"
  send(planner, "REMAP OBSTACLE gate 0 0 1 1 1\nREMAP {gate}\n".repeat(1_000).trim())
  for _ in 0..100 { check(other, gate, "ERR name_taken") }
  expect_reply(planner, "OK\n".repeat(2_000), lines: 2_000)
}

// Finding that there's no route takes the longest, and other clients are served meanwhile. Returns
// those clients.
fn poll_during_planning(planner: net.Conn) -> List<net.Conn> {
  send(planner, "GOTO 995000 995000")
  watchers = List.filled_by(100, _ => connect())
  for watcher in watchers { send(watcher, "POLL") }
  for watcher in watchers { expect_reply(watcher, "OK state=idle ") }
  expect_reply(planner, "ERR no_route")
  watchers
}

// A jog that waits behind a GOTO is still held, however long the planning takes.
fn hold_jog_behind_planning(planner: net.Conn, spotter: net.Conn) {
  check(planner, "JOG +z", "ERR out_of_reach")
  stop(spotter)
  send(planner, "GOTO 995000 995000")
  _ = tasks.sleep(50ms)
  send(planner, "JOG -z")
  expect_reply(planner, "ERR no_route\nERR stopped", lines: 2)
}

// A RESET that waits behind a GOTO doesn't end a snag that was freed meanwhile.
fn reset_before_others_freeing(planner: net.Conn, spotter: net.Conn) {
  send(planner, "GOTO 995000 995000\nRESET\nGOTO 500500 500000")
  _ = tasks.sleep(50ms)
  check(spotter, "SNAG 50\nSNAG 0", "OK\nOK")
  expect_reply(planner, "ERR no_route\nERR snagged\nERR snagged", lines: 3)
  check(planner, "POLL", "OK state=snagged x=500000 ")
  check(planner, "RESET", "OK")
}

// A RESET that waits does end a snag that its own client freed just before it.
fn reset_behind_own_freeing(planner: net.Conn) {
  check(
    planner,
    "GOTO 995000 995000\nSNAG 50\nSNAG 0\nRESET\nGOTO 500500 500000",
    "ERR no_route\nOK\nOK\nOK\nOK z=8000 seconds=2.6 route=500500,500000",
  )
  _ = tasks.sleep(3s)
  check(planner, "GOTO 500000 500000", "OK ")
  _ = tasks.sleep(3s)
}

// A STOP doesn't wait for its own client's GOTO to be refused.
fn stop_own_planning(planner: net.Conn) {
  check(planner, "GOTO 995000 995000\nSTOP", "ERR interrupted\nOK")
}

// A STOP counts against clients that have only just connected, on a server that's been busy.
// It comes from the spotter, or else from one more new client.
fn stop_newcomers(planner: net.Conn, spotter: read net.Conn?) {
  for _ in 0..10 {
    check(planner, "POLL\n".repeat(1_000).trim(), "OK state=idle ")
  }

  newcomers = List.filled_by(100, _ => connect())
  for newcomer in newcomers { send(newcomer, "GOTO 995000 995000") }
  _ = tasks.sleep(100ms)
  if spotter is some(client) { check(client, "STOP", "OK") } else { check(connect(), "STOP", "OK") }

  for newcomer in newcomers { expect_reply(newcomer, "ERR interrupted") }
}

// A STOP that comes while a route is planned keeps it from starting, and the same GOTO is then
// accepted. Planning takes about 400 ms.
fn stop_others_planning(planner: net.Conn, spotter: net.Conn) {
  send(planner, "GOTO 995000 995000")
  while Net.peek(planner) is :quiet {
    check(spotter, "STOP", "OK")
    _ = tasks.sleep(10ms)
  }

  expect_reply(planner, "ERR interrupted")
  _ = tasks.sleep(100ms)
  check(planner, "POLL", "OK state=idle x=500000 y=500000 z=8000 ")

  check(planner, "GOTO 995000 995000", "OK z=8000 ")
  check(spotter, "STOP", "OK")
  _ = tasks.sleep(2s)
}

// Takes 20 sculptures with the longest names across the full map. Planning all that takes more
// processor time than a connection may use at one go.
fn carry_longest_list(planner: net.Conn, spotter: net.Conn) {
  var list = ""
  for i in 0..20 {
    name = i.zero_pad(64)
    check(planner, "REMOVE wall-{i}", "OK")
    check(planner, "SCULPTURE {name} {450_000 + 3_000 * i} 985000 500 1500 900", "OK")
    list.add(" {name} 985000 {450_000 + 3_000 * i}")
  }

  send(planner, "PLAN{list}")
  _ = tasks.sleep(1s)
  stop(spotter)
  expect_reply(planner, "ERR interrupted")

  send(planner, "CARRY{list}")
  while Net.peek(planner) is :quiet {
    check(spotter, "POLL", "OK state=")
    _ = tasks.sleep(100ms)
  }

  expect_reply(planner, "OK seconds=")
  check(spotter, "LOWER", "ERR busy")
}

// On Windows, :term is a kill.
fn shut_down(server: exec.Child) {
  stopped = exec.stop(server, :term, 10s)
  if stopped is not :exited(0) and Process.system() is not :windows {
    panic("the server didn't stop cleanly")
  }
}

// The checks share one server, and each leaves its crane at rest, apart from the last.
fn main() {
  server = start_server(["--length", "1000000", "--width", "1000000"])
  planner = connect()
  fill_map(planner)
  remap_gate(planner, connect())

  // The far corner is shut off, so a GOTO there takes long to refuse.
  watchers = poll_during_planning(planner)
  spotter = watchers[0]
  hold_jog_behind_planning(planner, spotter)
  reset_before_others_freeing(planner, spotter)
  reset_behind_own_freeing(planner)
  stop_own_planning(planner)

  // If new clients waited in line, a new spotter could wait behind them and hide that.
  for _ in 0..3 { stop_newcomers(planner, spotter) }
  stop_newcomers(planner, none)

  // Now there's a route to the far corner.
  check(planner, "REMOVE gate", "OK")
  stop_others_planning(planner, spotter)
  carry_longest_list(planner, spotter)
  shut_down(server)
}
