// The helpers for the tests in scenes/, which run the real main on a simulated network and clock.
// A connection is known by a name, and opens when it's first used. `ask` waits for the reply, and
// `send` leaves that to `replies_to`.
import tasks
import server/scenarios { checkpoint, wait, write_bytes, write_bytes_until }
import ./clearance { Body }
import ./geometry { Mm, Point }
import ./planner
import ./planning { Planning }

// ## The server

pub fn with_server(options: Str = "", scenario: fn()) {
  scenarios.run(main, settings: "--listen 127.0.0.1:8090 {options}".words().list(), scenario)
}

// Work takes no time in a scene, so this stands in for a full map. It takes 1 s for each 10 m of y.
pub data SlowPlanning {}

pub SlowPlanning is Planning {
  fn plan(self, hall: Hall, body: Body, from: Point, x: Mm, y: Mm) -> Planning.plan {
    if tasks.sleep(100us * y) is not :woke { return :canceled }
    :found(planner.plan(hall, body, from, x, y) catch refusal { return :refused(refusal) })
  }
}

// ## Talking to it

// Sends one command on the named connection, which stays open, and returns the reply.
// That takes about 100 ms of the scene's time.
pub fn ask(connection: Str, command: Str) -> Text {
  reply = write_bytes_until(connection, "{command}\n", 5s, reply => reply.bytes().ends_with("\n"))
  reply.bytes().utf8_lossy().trim()
}

// Sends each command on connection a, and expects `OK`.
pub fn ask_all(lines: [Str]) {
  for line in lines { expect ask("a", line) == "OK" }
}

// Sends commands, and returns what's answered within 1 ms. That takes 100 ms more if anything is.
pub fn send(connection: Str, commands: Str) -> Text {
  write_bytes(connection, "{commands}\n", 1ms).bytes().utf8_lossy()
}

// Returns the replies that are still to come.
pub fn replies_to(connection: Str, count: Int) -> List<Text> {
  reply =
    write_bytes_until(connection, "", 30s, reply => reply.bytes().count(b => b == '\n') >= count)
  reply.bytes().utf8_lossy().lines().map(line => Text(line))
}

// ## Polling

pub fn field_of(reply: Str, field: Str) -> Text {
  reply.words().filter_map(word => word.strip_prefix("{field}=")).first() else panic("no {field}")
}

pub fn number_in(reply: Str, field: Str) -> Int {
  field_of(reply, field).to_int() else panic("{field} isn't a number")
}

// Polls the crane, and returns one field of the reply.
pub fn poll(field: Str) -> Text { field_of(ask("watcher", "POLL"), field) }

pub fn poll_number(field: Str) -> Int { number_in(ask("watcher", "POLL"), field) }

pub fn expect_rest(place: Str, ending: Str) {
  status = ask("b", "POLL")
  expect status.starts_with("OK state=idle {place}") and status.ends_with(ending)
}

pub fn wait_until_idle() {
  while poll("state") != "idle" { wait(1s) }
}

// Waits until this long after `began`, which is in ms.
pub fn wait_till(began: Int, time: Duration) { wait(time - 1ms * (checkpoint().at - began)) }

// ## Common steps

pub const the_bull = "SCULPTURE bull 30000 20000 600 1800 900"

pub const the_crew = "OCCUPIED crew 39000 19000 41000 21000"

// Sends a JOG every 100 ms, which is how long a command takes, and expects the same reply to each.
pub fn hold_jog(connection: Str, way: Str, time: Duration, reply: Str) {
  end = checkpoint().at + time.ms()
  while checkpoint().at < end { expect ask(connection, "JOG {way}") == reply }
}

// Client a holds a jog for 6 s, and b stops it after 1 s. Returns the hook's height.
pub fn stop_held_hoist() -> Int {
  hold_jog("a", "-z", 1s, "OK")
  expect ask("b", "STOP") == "OK"
  z = poll_number("z")
  hold_jog("a", "-z", 5s, "ERR stopped")
  z
}

pub fn free_and_reset() { expect ask("b", "SNAG 0\nRESET") == "OK\nOK" }

// ## For drawn tests

pub type Client = operator | spotter

pub type Tenths = Int where 0 <= it <= 70  // of a second

// A command takes 100 ms, so `almost` puts the next one 499 ms after it, and `enough` 500 ms.
pub table Pause | time: Duration {
  brief         | 3ms
  half          | 200ms
  almost        | 399ms
  enough        | 400ms
  long          | 3s
}
