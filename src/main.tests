// These tests run the real main on a simulated network and clock.
import net
import tasks
import server/scenarios { checkpoint, close, send_sigterm, wait, write_bytes, write_bytes_until }
import ./clearance { Body }
import ./geometry { Mm, Point }
import ./jog { Direction }
import ./planner
import ./planning { Planning }

fn with_server(scenario: fn()) {
  scenarios.run(main, settings: ["--listen", "127.0.0.1:8090"], scenario)
}

// Sends one command on the named connection, which stays open, and returns the reply.
// That takes about 100 ms of the scene's time.
fn ask(connection: Str, command: Str) -> Text {
  reply = write_bytes_until(connection, "{command}\n", 5s, reply => reply.bytes().ends_with("\n"))
  reply.bytes().utf8_lossy().trim()
}

fn field_of(reply: Str, field: Str) -> Text {
  reply.words().filter_map(word => word.strip_prefix("{field}=")).first() else panic("no {field}")
}

// Polls the crane, and returns one field of the reply.
fn poll(field: Str) -> Text { field_of(ask("watcher", "POLL"), field) }

fn number_in(reply: Str, field: Str) -> Int {
  field_of(reply, field).to_int() else panic("{field} isn't a number")
}

fn poll_number(field: Str) -> Int { number_in(ask("watcher", "POLL"), field) }

test "a poll gives the hook's position, sway and clearance" with scenarios {
  with_server(() => {
    expect ask("a", "OBSTACLE booth 29000 19000 31000 21000 2500") == "OK"
    expect ask("a", "POLL")
      == "OK state=idle x=30000 y=20000 z=8000 sway_x=0 sway_y=0 clearance=5500 nearest=booth"
        + " load=(none) kg=0 halt=none"
  })
}

test "a jog stops when its client goes quiet or hangs up" with scenarios {
  with_server(() => {
    var sent_at = List<Int>()
    for _ in 0..10 {
      sent_at.push(checkpoint().at)
      expect ask("a", "JOG -y") == "OK"
      wait(200ms)
    }

    expect poll("state") == "traveling"
    if each(true, false) { close("a") }
    wait(200ms)
    expect poll("state") == "braking"
    wait(2s)
    expect poll("state") == "idle" and poll("halt") == "jog_timeout"

    // It ran at 200 mm/s until 500 ms after the last command, give or take a tick.
    distance = (sent_at[9] + 500 - sent_at[0]) / 5
    expect (20_000 - poll_number("y") - distance).abs() <= 3
  })
}

test "the load lags as the trolley starts, and any client can stop it" with scenarios {
  with_server(() => {
    expect ask("a", "JOG +x") == "OK"
    wait(200ms)
    expect poll_number("sway_x") < 0
    expect ask("b", "STOP") == "OK"
    expect ask("a", "JOG +x") == "ERR busy"
    wait(3s)
    expect poll("halt") == "stopped" and poll("sway_x") == "0"
  })
}

test "of the clients that jog different ways at once, just one moves the crane" with scenarios {
  with_server(() => {
    ways = ["+x", "-x", "-z"]
    replies = simulate(only: [], () => tasks.map(ways, way => ask("client{way}", "JOG {way}")))
    expect replies.sorted() == ["ERR busy", "ERR busy", "OK"]
  })
}

test "a GOTO gives its route, and arrives when it said that it would" with scenarios {
  with_server(() => {
    expect ask("a", "OCCUPIED crew 34000 0 36000 22000") == "OK"
    expect ask("a", "GOTO 35000 5000") == "ERR blocked crew"
    expect ask("a", "GOTO 40000 20000")
      == "OK z=8000 seconds=20.1 route=33699,22301;36301,22301;40000,20000"
    expect ask("b", "GOTO 1000 1000") == "ERR busy"
    wait(19.7s)
    expect poll("state") == "traveling"
    wait(200ms)
    expect ask("a", "POLL").starts_with("OK state=idle x=40000 y=20000 z=8000 ")
  })
}

test "of the clients that send a GOTO at once, just one gets its way" with scenarios {
  with_server(() => {
    xs = [27_000, 28_000, 29_000]
    replies = simulate(only: [], () => tasks.map(xs, x => ask("client-{x}", "GOTO {x} 20000")))
    expect replies.count(reply => reply == "ERR busy") == 2
    winner = replies.find_where(reply => reply.starts_with("OK ")) else panic("nobody won")
    wait(10s)
    expect poll_number("x") == xs[winner]
  })
}

test "an area that's mapped during a GOTO is never crossed" with scenarios {
  with_server(() => {
    commands = ["GOTO 40000 20000", "OCCUPIED crew 34000 0 36000 40000"]
    replies = simulate(only: [], () => tasks.map_index(2, i => ask("client-{i}", commands[i])))
    expect replies[1] == "OK"
    wait(30s)
    expect poll("state") == "idle" and poll_number("x") < 30_100
  })
}

fn wait_until_idle() {
  while poll("state") != "idle" { wait(1s) }
}

test "a sculpture is lifted, carried over a wall and set down" with scenarios {
  with_server(() => {
    expect ask("a", "OBSTACLE wall 34000 0 34100 40000 2500") == "OK"
    expect ask("a", "SCULPTURE bull 28000 20000 600 1800 900") == "OK"
    expect ask("a", "LIFT bull") == "ERR not_above"
    expect ask("a", "GOTO 28000 20000").starts_with("OK ")
    wait_until_idle()
    expect ask("a", "LIFT bull") == "OK"
    wait_until_idle()
    expect poll("load") == "bull" and poll("z") == "2000" and poll("clearance") == "200"

    expect ask("a", "GOTO 38000 22000").starts_with("OK z=4500 ")
    while poll("state") != "idle" { expect poll_number("clearance") >= 200 }
    expect poll_number("sway_x").abs() <= 3 and poll_number("sway_y").abs() <= 3
    expect ask("a", "LOWER") == "OK"
    wait_until_idle()
    expect ask("a", "POLL")
      == "OK state=idle x=38000 y=22000 z=1800 sway_x=0 sway_y=0 clearance=0 nearest=bull"
        + " load=(none) kg=0 halt=none"
  })
}

// Lifts a totem, and sends it over a wall. Returns the reply to that GOTO.
fn carry_totem(height: Int, wall_height: Int) -> Text {
  expect ask("a", "SCULPTURE totem 30000 20000 400 {height} 900") == "OK"
  expect ask("a", "LIFT totem") == "OK"
  wait_until_idle()
  expect ask("a", "OBSTACLE wall 34000 0 34100 40000 {wall_height}") == "OK"
  ask("a", "GOTO 40000 20000")
}

test "a load that's 2 m tall isn't slowed for its height" with scenarios {
  with_server(() => {
    expect carry_totem(2_000, 5_300) == "OK z=7500 seconds=36.4 route=40000,20000"
  })
}

test "a tall load's foot stays within its allowance, and it arrives on time" with scenarios {
  with_server(() => {
    reply = carry_totem(6_000, 1_800)
    began = checkpoint().at - 100
    seconds = field_of(reply, "seconds").to_float() else panic("the time isn't a number")
    expect reply.starts_with("OK z=8000 ") and reply.ends_with(" route=40000,20000")
    expect seconds <= 43.0

    loop {
      elapsed = F64(checkpoint().at - began) / 1_000.0
      status = ask("a", "POLL")
      expect number_in(status, "sway_x").abs() <= 171
      if field_of(status, "state") == "idle" {
        expect (elapsed - seconds).abs() < 0.2 and field_of(status, "x") == "40000"
        break
      }
    }
  })
}

test "a refused LIFT or LOWER says why, and moves nothing" with scenarios {
  with_server(() => {
    expect ask("a", "OBSTACLE booth 0 0 100 100 2500") == "OK"
    expect ask("a", "SCULPTURE bull 30000 20000 600 7000 5001") == "OK"
    before = ask("a", "POLL")
    expect ask("a", "LIFT bull") == "ERR too_heavy"
    expect ask("a", "LIFT booth") == "ERR not_a_sculpture"
    expect ask("a", "LOWER") == "ERR not_loaded"
    expect ask("a", "POLL") == before

    expect ask("a", "REMOVE bull") == "OK"
    expect ask("a", "SCULPTURE bull 30000 20000 600 7000 5000") == "OK"
    expect ask("a", "LIFT bull") == "OK"
    wait_until_idle()
    expect poll("kg") == "5000" and ask("a", "LIFT bull") == "ERR loaded"
  })
}

test "however a STOP races with a LOWER, the load is on the hook or on the floor" with scenarios {
  with_server(() => {
    expect ask("a", "SCULPTURE bull 30000 20000 600 7000 900") == "OK"
    expect ask("a", "LIFT bull") == "OK"
    wait_until_idle()
    expect ask("a", "LOWER") == "OK"
    wait(each(680ms, 690ms, 700ms))  // A LOWER takes 800 ms, and its command took 100.
    commands = ["STOP", "SCULPTURE bull 1000 1000 1 1 1", "POLL"]
    replies = simulate(only: [], () => tasks.map_index(3, i => ask("client-{i}", commands[i])))
    expect replies[0] == "OK" and replies[1] == "ERR name_taken"

    wait(5s)
    if poll("load") == "bull" {
      expect poll("halt") == "stopped" and poll_number("z") > 7_000
    } else {
      expect poll("halt") == "none" and poll("z") == "7000" and poll("nearest") == "bull"
    }
  })
}

test "a snag stops the hoist until it's freed and reset" with scenarios {
  with_server(() => {
    expect ask("a", "JOG -z") == "OK"
    expect ask("b", "SNAG -40") == "OK"
    z = poll("z")
    expect poll("state") == "snagged" and poll("halt") == "snag" and poll("kg") == "-40"
    expect ask("a", "RESET") == "ERR snagged"
    expect ask("b", "SNAG 0") == "OK"
    expect ask("a", "JOG -z") == "ERR snagged"
    expect ask("a", "GOTO 1000 1000") == "ERR snagged"
    expect ask("a", "RESET") == "OK"
    expect poll("state") == "idle" and poll("z") == z
    expect ask("a", "JOG -z") == "OK"
  })
}

// The commands are sent together, so no tick comes between them.
test "a snag counts from the moment that it happens, however soon it's freed" with scenarios {
  with_server(() => {
    expect ask("a", "JOG -z") == "OK"
    expect ask("b", "SNAG 50\nJOG -z\nSNAG 0\nJOG -z") == "OK\nERR snagged\nOK\nERR snagged"
    expect poll("state") == "snagged" and poll("halt") == "snag"
  })
}

test "clients share one map" with scenarios {
  with_server(() => {
    expect ask("a", "OBSTACLE wall 0 0 100 3000 2500") == "OK"
    expect ask("b", "OCCUPIED wall 0 0 100 100") == "ERR name_taken"
    expect ask("b", "REMOVE wall") == "OK"
    expect ask("a", "REMOVE wall") == "ERR unknown_name"
  })
}

test "of the clients that map one name at once, just one succeeds" with scenarios {
  with_server(() => {
    replies = simulate(
      only: [],
      () => tasks.map_index(3, i => ask("client-{i}", "OCCUPIED crew 0 0 100 100")),
    )
    expect replies.sorted() == ["ERR name_taken", "ERR name_taken", "OK"]
  })
}

test "a bad line closes the connection, and nothing after it is carried out" with scenarios {
  with_server(() => {
    line = each("OBSTACLE wall", "x".repeat(300))
    reply = write_bytes("a", "{line}\nOCCUPIED crew 0 0 1 1\n", 1s)
    expect reply.bytes() == "ERR bad_command\n"
    expect reply.is_closed()
    expect ask("b", "REMOVE crew") == "ERR unknown_name"
  })
}

test "a shutdown doesn't wait for an idle client" with scenarios {
  with_server(() => {
    expect ask("a", "OCCUPIED crew 0 0 1 1") == "OK"
    since = checkpoint()
    send_sigterm()
    expect since.exit_codes() == [0]
    expect checkpoint().at - since.at < 1000
  })
}

// ## People just ahead

test "people who are mapped within the allowance are warned of" with scenarios {
  with_server(() => {
    expect ask("a", "OCCUPIED a 30300 19000 31000 21000") == "OK"
    expect ask("a", "OCCUPIED b 30299 19000 31000 21000") == "OK too_close"
    expect ask("a", "OCCUPIED b 30299 19000 31000 21000") == "ERR name_taken"
    expect ask("a", "OBSTACLE c 29000 19000 31000 21000 9000") == "OK"
    expect ask("a", "SCULPTURE d 30000 20000 500 8500 900") == "OK"
  })
}

fn lift_small_bull() {
  expect ask("a", "SCULPTURE bull 30000 20000 500 1500 900") == "OK"
  expect ask("a", "LIFT bull") == "OK"
  wait_until_idle()
}

test "people that the crane can't stop short of are warned of" with scenarios {
  with_server(() => {
    (ahead, reply) = each((1_500, "OK too_close"), (2_500, "OK"))
    lift_small_bull()
    expect ask("a", "GOTO 55000 20000").starts_with("OK ")
    wait(7s)
    x = poll_number("x") + ahead
    expect ask("a", "OCCUPIED crew {x} 19000 {x + 1_000} 21000") == reply
    wait_until_idle()
    expect poll("halt") == "blocked"
  })
}

table Heading | command: Str {
  east        | "GOTO 34000 20000"
  south       | "GOTO 30000 10000"
  slanting    | "GOTO 24000 24000"
  jog         | "JOG +y"
  down        | "JOG -z"
  nowhere     | "POLL"
}

type Tenths = Int where 0 <= it <= 70    // of a second
type Offset = Int where -15 <= it <= 15  // in steps of 130 mm

fn position_in(status: Str) -> (Int, Int) { (number_in(status, "x"), number_in(status, "y")) }

// It's judged by polls alone, from the moment of mapping to where the hook comes to rest.
test "OCCUPIED warns just when the load is or will be within its allowance of the people" (
  is_loaded: Bool,
  heading: Heading,
  tenths: Tenths,
  is_stopped: Bool,
  is_remapped: Bool,
  offset: (Offset, Offset),
) with scenarios {
  with_server(() => {
    if is_loaded { lift_small_bull() }
    if is_remapped { expect ask("b", "OCCUPIED crew 0 0 1 1") == "OK" }
    _ = ask("a", heading.command)
    wait(100ms * tenths)
    if is_stopped { expect ask("b", "STOP") == "OK" }
    x = poll_number("x") + 130 * offset.0
    y = poll_number("y") + 130 * offset.1
    words = if is_remapped { "REMAP OCCUPIED" } else { "OCCUPIED" }
    replies = ask("b", "POLL\n{words} crew {x - 200} {y - 200} {x + 200} {y + 200}")
    [status, reply] = replies.lines() else panic("there weren't two replies")
    wait_until_idle()

    (from, to) = (position_in(status), position_in(ask("b", "POLL")))
    gaps = List.filled_by(20_001, i => {
      along_x = from.0 + (to.0 - from.0) * i / 20_000
      along_y = from.1 + (to.1 - from.1) * i / 20_000
      max((along_x - x).abs(), (along_y - y).abs()) - 200 - if is_loaded { 500 } else { 0 }
    })

    // The polls and this line between them are each rounded, which shows on a slant.
    doubt = if heading is :slanting { 3 } else { 0 }
    if gaps.any(gap => gap < 300 - doubt) { expect reply == "OK too_close" }
    if gaps.all(gap => gap >= 300 + doubt) { expect reply == "OK" }
  })
}

// ## A STOP while a jog is held

// Sends a JOG every 100 ms, which is how long a command takes, and expects the same reply to each.
fn hold_jog(connection: Str, way: Str, time: Duration, reply: Str) {
  end = checkpoint().at + time.ms()
  while checkpoint().at < end { expect ask(connection, "JOG {way}") == reply }
}

// Client a holds a jog for 6 s, and b stops it after 1 s. Returns the hook's height.
fn stop_held_hoist() -> Int {
  hold_jog("a", "-z", 1s, "OK")
  expect ask("b", "STOP") == "OK"
  z = poll_number("z")
  hold_jog("a", "-z", 5s, "ERR stopped")
  z
}

test "a STOP keeps the hoist still while its jog is held" with scenarios {
  with_server(() => {
    z = stop_held_hoist()
    expect poll("state") == "idle" and poll("halt") == "stopped" and poll_number("z") == z
  })
}

test "a STOP brakes the trolley for good while its jog is held" with scenarios {
  with_server(() => {
    hold_jog("a", "+x", 1s, "OK")
    expect ask("b", "STOP") == "OK"
    expect poll("state") == "braking"
    hold_jog("a", "+x", 3.8s, "ERR stopped")
    x = poll("x")
    expect poll("state") == "idle"
    hold_jog("a", "+x", 800ms, "ERR stopped")
    expect poll("x") == x and poll("state") == "idle"
  })
}

test "a jog that has been let go of can be jogged again" with scenarios {
  with_server(() => {
    z = stop_held_hoist()
    wait(500ms)
    expect ask("a", "JOG -z") == "OK"
    expect poll_number("z") < z
  })
}

test "hanging up, another client's jog and a RESET don't end the jog lock" with scenarios {
  with_server(() => {
    _ = stop_held_hoist()
    close("a")
    hold_jog("b", "+y", 1s, "ERR stopped")
    expect ask("b", "RESET") == "OK"
    hold_jog("b", "+y", 1s, "ERR stopped")
  })
}

test "a STOP with no jog held locks nothing" with scenarios {
  with_server(() => {
    expect ask("b", "STOP") == "OK"
    expect ask("a", "JOG -z") == "OK"
  })
}

test "a jog that's being refused is held, so a STOP locks it" with scenarios {
  with_server(() => {
    hold_jog("a", "+z", 1s, "ERR out_of_reach")
    expect ask("b", "STOP") == "OK"
    hold_jog("a", "-z", 1s, "ERR stopped")
    hold_jog("a", "+z", 1s, "ERR stopped")
    expect poll("z") == "8000"
  })
}

test "a GOTO arrives while jogging is locked, and doesn't end the lock" with scenarios {
  with_server(() => {
    _ = stop_held_hoist()
    expect ask("b", "GOTO 32000 20000").starts_with("OK ")
    hold_jog("a", "-z", 10s, "ERR stopped")
    expect ask("b", "POLL").starts_with("OK state=idle x=32000 y=20000 ")
    hold_jog("a", "-z", 1s, "ERR stopped")
  })
}

test "a snag is reported before the jog lock, which outlasts it" with scenarios {
  with_server(() => {
    z = stop_held_hoist()
    expect ask("b", "SNAG 50") == "OK"
    hold_jog("a", "-z", 1s, "ERR snagged")
    expect ask("b", "SNAG 0") == "OK" and ask("b", "RESET") == "OK"
    hold_jog("a", "-z", 1s, "ERR stopped")
    expect poll_number("z") == z
  })
}

test "a sculpture is lifted and set down while jogging is locked" with scenarios {
  with_server(() => {
    expect ask("b", "SCULPTURE bull 30000 20000 600 7000 900") == "OK"
    _ = stop_held_hoist()
    expect ask("b", "LIFT bull") == "OK"
    hold_jog("a", "-z", 6s, "ERR stopped")
    expect poll("load") == "bull" and ask("b", "LOWER") == "OK"
    hold_jog("a", "-z", 2s, "ERR stopped")
    expect poll("load") == "(none)" and poll("z") == "7000"
  })
}

test "however a STOP races with two clients' jogs, the hoist stays stopped" with scenarios {
  with_server(() => {
    hold_jog("a", "-z", 1s, "OK")
    commands = ["JOG -z", "STOP", "JOG -z"]
    replies = simulate(only: [], () => tasks.map_index(3, i => ask("client-{i}", commands[i])))
    expect replies[1] == "OK"
    z = poll("z")
    hold_jog("a", "-z", 1s, "ERR stopped")
    expect poll("z") == z
  })
}

// ## A snag while a jog is held

fn free_and_reset() { expect ask("b", "SNAG 0\nRESET") == "OK\nOK" }

test "a RESET that ends a snag doesn't restart a jog that's still held" with scenarios {
  with_server(() => {
    if each(true, false) {
      hold_jog("a", "-z", 1s, "OK")
      expect ask("b", "RESET") == "OK"
      hold_jog("a", "-z", 1s, "OK")
    }

    expect ask("b", "SNAG 100") == "OK"
    z = poll("z")
    hold_jog("a", "-z", 1s, "ERR snagged")
    free_and_reset()
    hold_jog("a", "-z", 2s, "ERR stopped")
    expect poll("z") == z
    wait(400ms)
    expect ask("a", "JOG -z") == "OK"
  })
}

test "a RESET that comes after the jog was let go of locks nothing" with scenarios {
  with_server(() => {
    expect ask("b", "SNAG 100") == "OK"
    hold_jog("a", "-z", 1s, "ERR snagged")
    wait(500ms)
    free_and_reset()
    expect ask("a", "JOG -z") == "OK"
  })
}

test "other moves are accepted while a RESET has jogging locked" with scenarios {
  with_server(() => {
    expect ask("b", "SNAG 100") == "OK"
    hold_jog("a", "-z", 1s, "ERR snagged")
    free_and_reset()
    expect ask("b", "GOTO 32000 20000").starts_with("OK ")
    hold_jog("a", "-z", 6s, "ERR stopped")
    expect poll("x") == "32000"
  })
}

// ## Any order of jogs and stops

type Client = operator | spotter

// A command takes 100 ms, so `almost` puts the next one 499 ms after it, and `enough` 500 ms.
table Pause | time: Duration {
  brief     | 3ms
  half      | 200ms
  almost    | 399ms
  enough    | 400ms
  long      | 3s
}

type Act = jog(Direction) | stop | pause(Pause) | hang_up | go_to | snag | free | reset

// When each JOG and STOP was sent, in ms, and whether the crane needs a RESET. A RESET that ends a
// snag counts as a STOP here.
type Session { jogs: List<Int> = [], stops: List<Int> = [], is_snagged: Bool = false }

// Whether there's a STOP after which jogging has never been let go of for 500 ms.
fn Session.is_stopped(self, now: Int) -> Bool {
  @stops.any(stop => {
    moments = [stop] + @jogs.filter(jog => jog > stop) + [now]
    moments.all(moment => @jogs.any(jog => jog < moment and moment - jog < 500))
  })
}

// Sends a JOG between two polls, all at one moment, and judges its reply and what it did.
fn Session.jog(edit self, client: Str, direction: Direction) {
  now = checkpoint().at
  replies = ask(client, "POLL\nJOG {direction.word}\nPOLL")
  [before, reply, after] = replies.lines() else panic("there weren't three replies")
  is_at_top = direction is :up and before.contains(" z=8000 ")
  if @is_snagged {
    expect reply == "ERR snagged"
  } else if @is_stopped(now) {
    expect reply == "ERR stopped"
  } else if before.contains("state=idle") {
    expect reply == if is_at_top { "ERR out_of_reach" } else { "OK" }
  } else {
    expect reply == "OK" or reply == "ERR busy"
  }

  expect reply == "OK" or after == before
  @jogs.push(now)
}

fn Session.act(edit self, client: Str, act: Act) {
  match act {
    :jog(direction) => @jog(client, direction)
    :stop => {
      @stops.push(checkpoint().at)
      expect ask(client, "STOP") == "OK"
    }
    :pause(pause) => wait(pause.time)
    :hang_up => {
      _ = write_bytes(client, "", 0s)  // It may not be connected.
      close(client)
    }
    :go_to => _ = ask(client, "GOTO 30100 20000")
    :snag => {
      expect ask(client, "SNAG 50") == "OK"
      @is_snagged = true
    }
    :free => {
      expect ask(client, "SNAG 0") == "OK"
      if @is_snagged { @stops.push(checkpoint().at) }
      expect ask(client, "RESET") == "OK"
      @is_snagged = false
    }
    :reset => expect ask(client, "RESET") == if @is_snagged { "ERR snagged" } else { "OK" }
  }
}

test "after a STOP or a snag no JOG is accepted until it's let go of, and then a safe one is" (
  rounds: List<(List<(Client, Act)>, Client, Direction)>,
) with scenarios {
  with_server(() => {
    var session = Session {}
    for (acts, jogger, direction) in rounds {
      for (client, act) in acts { session.act(client.name, act) }
      session.jog(jogger.name, direction)
    }
  })
}

test "a jog is accepted after a STOP and a long silence" with scenarios {
  with_server(() => {
    var session = Session {}
    session.jog("operator", :plus_y)
    session.act("spotter", :stop)
    wait(1m)
    session.jog("operator", :plus_y)
  })
}

// ## Slow planning

// Work takes no time in a scene, so this stands in for a full map. It takes 1 s for each 10 m of y.
data SlowPlanning {}

SlowPlanning is Planning {
  fn plan(self, hall: Hall, body: Body, from: Point, x: Mm, y: Mm) -> Planning.plan {
    if tasks.sleep(100us * y) is not :woke { return :canceled }
    :found(planner.plan(hall, body, from, x, y) catch refusal { return :refused(refusal) })
  }
}

// Sends commands, and returns what's answered within 1 ms. That takes 100 ms more if anything is.
fn send(connection: Str, commands: Str) -> Text {
  write_bytes(connection, "{commands}\n", 1ms).bytes().utf8_lossy()
}

// Returns the replies that are still to come.
fn replies_to(connection: Str, count: Int) -> List<Text> {
  reply =
    write_bytes_until(connection, "", 30s, reply => reply.bytes().count(b => b == '\n') >= count)
  reply.bytes().utf8_lossy().lines().map(line => Text(line))
}

test "a STOP during planning keeps the route from starting"
    with scenarios, Planning = SlowPlanning {} {
  with_server(() => {
    expect send("a", "GOTO 40000 20000") == ""
    expect ask("b", "STOP") == "OK"
    expect replies_to("a", 1) == ["ERR interrupted"]
    expect poll("state") == "idle" and poll("x") == "30000"
  })
}

test "a move that was waiting when someone else's STOP came is refused"
    with scenarios, Planning = SlowPlanning {} {
  with_server(() => {
    move = each("GOTO 20000 20000", "LIFT bull", "LOWER")
    expect ask("a", "SCULPTURE bull 30000 20000 600 7000 900") == "OK"
    if move == "LOWER" {
      expect ask("a", "LIFT bull") == "OK"
      wait_until_idle()
    }

    before = ask("b", "POLL")
    expect send("a", "GOTO 40000 20000\n{move}") == ""
    expect ask("b", "STOP") == "OK"
    expect replies_to("a", 2) == ["ERR interrupted", "ERR interrupted"]
    expect ask("b", "POLL") == before
    expect ask("a", move).starts_with("OK")
  })
}

test "anyone's STOP ends the planning, and a move that's sent after it is accepted"
    with scenarios, Planning = SlowPlanning {} {
  with_server(() => {
    expect ask("a", "SCULPTURE bull 30000 20000 600 7000 900") == "OK"
    expect send("a", "GOTO 0 20000\nLOWER") == ""
    expect ask("b", "STOP") == "OK"
    expect ask("a", "LIFT bull") == "ERR interrupted\nERR interrupted\nOK"
  })
}

test "a STOP doesn't wait for its own client's GOTO" with scenarios, Planning = SlowPlanning {} {
  with_server(() => {
    expect ask("b", the_bull) == "OK"
    expect send("a", "GOTO 0 20000") == ""
    expect ask("b", "LIFT bull") == "OK"
    expect send("a", "STOP") == ""
    wait(10ms)
    expect poll("state") == "idle" and poll("halt") == "stopped"
    expect replies_to("a", 2) == ["ERR interrupted", "OK"]
  })
}

test "a client can take back a GOTO, and send another at once"
    with scenarios, Planning = SlowPlanning {} {
  with_server(() => {
    expect send("a", "GOTO 40000 20000\nSTOP\nGOTO 20000 20000") == ""
    expect replies_to("a", 3)
      == ["ERR interrupted", "OK", "OK z=8000 seconds=14.5 route=20000,20000"]
  })
}

test "a JOG that waits behind a GOTO has only what's left of its 500 ms"
    with scenarios, Planning = SlowPlanning {} {
  with_server(() => {
    // Planning takes 2 s or 300 ms, and a jog hoists at 100 mm/s.
    (y, reply, z) = each((20_000, "ERR too_late", 8_000), (3_000, "OK", 7_980))
    expect send("a", "GOTO 0 {y}\nJOG -z") == ""
    expect replies_to("a", 2) == ["ERR out_of_reach", reply]
    wait(1s)
    expect poll_number("z") == z
  })
}

test "a JOG isn't taken to be as old as the commands before it"
    with scenarios, Planning = SlowPlanning {} {
  with_server(() => {
    expect send("a", "GOTO 0 20000\nJOG -z") == ""
    wait(1.8s)
    expect ask("a", "JOG -z") == "ERR out_of_reach\nERR too_late\nOK"
  })
}

test "a client that stops reading can't move the crane later with what it sent meanwhile"
    with scenarios {
  with_server(() => {
    (move, reply) = each(("JOG -z", "ERR too_late"), ("GOTO 20000 20000", "ERR interrupted"))
    _ = write_bytes("a", "{"POLL\n".repeat(5_000)}{move}\n", 0s)
    wait(1s)
    if move != "JOG -z" { expect ask("b", "STOP") == "OK" }
    expect replies_to("a", 5_001).last() == reply
    expect poll("state") == "idle" and poll("z") == "8000"
  })
}

test "a JOG that waits behind many quick GOTOs is held" with scenarios, Planning = SlowPlanning {} {
  with_server(() => {
    expect ask("a", "JOG -z") == "OK"
    expect ask("b", "STOP") == "OK"

    // Each takes 5 ms.
    expect ask("a", "{"GOTO 0 50\n".repeat(200)}JOG -z").ends_with("ERR stopped")
    expect ask("a", "JOG -z") == "ERR stopped"
  })
}

// ## A RESET that waits

test "a RESET that was sent before a snag was freed doesn't end it"
    with scenarios, Planning = SlowPlanning {} {
  with_server(() => {
    (before_snag, during_snag) =
      each(("RESET\nGOTO 30500 20000\n", ""), ("", "RESET\nGOTO 30500 20000\n"))
    _ = write_bytes("a", "GOTO 0 20000\n{before_snag}", 1ms)
    expect ask("b", "SNAG 50") == "OK"
    _ = write_bytes("a", during_snag, 1ms)
    expect ask("b", "SNAG 0") == "OK"
    expect replies_to("a", 3) == ["ERR out_of_reach", "ERR snagged", "ERR snagged"]
    expect ask("b", "POLL").starts_with("OK state=snagged x=30000 ")
    expect ask("a", "RESET") == "OK" and poll("state") == "idle"
  })
}

test "a RESET behind its own client's SNAG 0 counts" with scenarios, Planning = SlowPlanning {} {
  with_server(() => {
    expect send("a", "GOTO 0 20000\nSNAG 50\nSNAG 0\nRESET\nGOTO 30500 20000") == ""
    expect replies_to("a", 5)
      == ["ERR out_of_reach", "OK", "OK", "OK", "OK z=8000 seconds=2.6 route=30500,20000"]
  })
}

// With the empty hook, a pull of 5 kg or less is no snag.
table SnagCommand | line: Str  | is_caught: Bool? {
  pull            | "SNAG 50"  | true
  bear_up         | "SNAG -50" | true
  free            | "SNAG 0"   | false
  ease            | "SNAG 3"   | false
  reset           | "RESET"    | none
}

type SnagModel {
  is_caught: Bool = false,
  is_snagged: Bool = false,
  freed_by: Int = 0,  // the `order` of the command that last freed it
}

// Carries out a command, whose `order` is its place among all that were sent.
fn SnagModel.reply(edit self, command: SnagCommand, order: Int) -> Text {
  if command.is_caught is some(is_caught) {
    if @is_caught and not is_caught { @freed_by = order }
    @is_caught = is_caught
    @is_snagged = @is_snagged or is_caught
  } else if @is_caught or (@is_snagged and order < @freed_by) {
    return "ERR snagged"
  } else {
    @is_snagged = false
  }

  "OK"
}

type SnagCommands = List<(Client, SnagCommand)> where it.size <= 20

test "a RESET ends a snag just when it was sent after that was last freed" (commands: SnagCommands)
    with scenarios, Planning = SlowPlanning {} {
  with_server(() => {
    // The spotter's commands are carried out at once, and all of the operator's wait.
    var model = SnagModel {}
    expect send("operator", "GOTO 0 40000") == ""
    for order, (client, command) in commands {
      if client is :spotter {
        expect ask("spotter", command.line) == model.reply(command, order)
      } else {
        expect send("operator", command.line) == ""
        wait(20ms)
      }
    }

    var expected: List<Text> = ["ERR out_of_reach"]
    for order, (client, command) in commands {
      if client is :operator { expected.push(model.reply(command, order)) }
    }

    expect replies_to("operator", expected.size) == expected
    expect poll("state") == if model.is_snagged { "snagged" } else { "idle" }
  })
}

// ## Any commands, sent without waiting for replies

table Request   | line: Str               | times: Size {
  travel        | "GOTO 30050 20000"      | 1
  travel_soon   | "GOTO 30000 500"        | 1
  slow_refusal  | "GOTO 0 20000"          | 1
  quick_refusal | "GOTO 0 50"             | 1
  many_refusals | "GOTO 0 50"             | 150
  jog_down      | "JOG -z"                | 1
  jog_along     | "JOG +y"                | 1
  lift          | "LIFT bull"             | 1
  lower         | "LOWER"                 | 1
  carry         | "CARRY bull 30000 1000" | 1
  plan          | "PLAN bull 30000 1000"  | 1
  poll          | "POLL"                  | 1
}

fn lines_of(requests: [Request]) -> Text {
  requests.map(request => "{request.line}\n".repeat(request.times)).join("").trim()
}

// Leaves nothing but a JOG that can move a crane with an empty hook.
fn only_jogs_move(burst: Burst) -> Burst {
  burst.map(request => if request is :travel | :travel_soon | :lift | :carry {
    Request.slow_refusal
  } else {
    request
  })
}

type Burst = List<Request> where 1 <= it.size <= 4
type Bursts = List<Burst> where it.size <= 8

// Client a sends a burst every 100 or 200 ms.
fn send_bursts(starts_loaded: Bool, bursts: Bursts) {
  expect ask("a", "SCULPTURE bull 30000 20000 600 7000 900") == "OK"
  if starts_loaded {
    expect ask("a", "LIFT bull") == "OK"
    wait_until_idle()
  }

  for burst in bursts {
    wait(100ms)
    _ = send("a", lines_of(burst))
  }
}

// Waits until all of client a's commands have been answered, and returns a poll.
fn poll_once_answered() -> Text {
  last = "ERR unknown_name\n"
  reply = write_bytes_until("a", "REMOVE nothing\n", 2m, reply => reply.bytes().ends_with(last))
  expect reply.bytes().ends_with(last)
  ask("a", "POLL")
}

// Expects that the crane is stopped now, and that no command that's waiting starts it.
fn expect_to_stay_stopped() {
  before = ask("b", "POLL")
  after = poll_once_answered()
  for reply in [before, after] { expect field_of(reply, "state") is "idle" | "braking" }
  for field in ["z", "load", "halt"] { expect field_of(after, field) == field_of(before, field) }
  if field_of(before, "state") == "idle" {
    for field in ["state", "x", "y"] { expect field_of(after, field) == field_of(before, field) }
  }
}

test "nothing that was sent before a STOP starts the crane after it" (
  starts_loaded: Bool,
  bursts: Bursts,
) with scenarios, Planning = SlowPlanning {} {
  with_server(() => {
    send_bursts(starts_loaded, bursts)
    expect ask("b", "STOP") == "OK"
    expect_to_stay_stopped()
  })
}

test "a STOP takes effect within a tick, whatever its own client sent before it" (
  starts_loaded: Bool,
  bursts: Bursts,
  others: Burst,
) with scenarios, Planning = SlowPlanning {} {
  with_server(() => {
    send_bursts(starts_loaded, bursts)
    _ = send("c", lines_of(others))
    _ = send("a", "STOP")
    wait(10ms)
    expect_to_stay_stopped()
  })
}

test "no jog runs later than 500 ms after the last JOG was sent" (bursts: Bursts)
    with scenarios, Planning = SlowPlanning {} {
  with_server(() => {
    send_bursts(false, bursts.map(only_jogs_move))
    wait(510ms)
    expect_to_stay_stopped()
  })
}

test "jogging stays locked while it's held, whatever each JOG waits behind" (bursts: Bursts)
    with scenarios, Planning = SlowPlanning {} {
  with_server(() => {
    expect ask("a", "JOG +z") == "ERR out_of_reach"
    expect ask("b", "STOP") == "OK"
    for burst in bursts {
      _ = send("a", lines_of(only_jogs_move(burst) + [Request.jog_down]))
      wait(100ms)
    }

    expect poll_once_answered().starts_with("OK state=idle x=30000 y=20000 z=8000 ")
    expect ask("a", "JOG -z") == "ERR stopped"
  })
}

// ## What came first

// Work takes no time in a scene, so this stands in for a server that's busy with other clients.
fn hold_up_server(time: Duration) { scenarios.main_host().pause(time) }

// A named connection takes 100 ms over each reply, and can't read just some of them. These tests
// need a client that takes no time, and reads only when it's told to. It connects when it first
// writes.
type RawClient { connection: net.Conn? = none, replies_owed: Int = 0 }

fn RawClient.socket(edit self) -> net.ConnId {
  if @connection is none { @connection = net.connect("127.0.0.1", 8090) }
  @connection?.id() else panic("it isn't connected")
}

fn RawClient.write(edit self, bytes: Str) {
  @socket().add(bytes)
  @replies_owed += bytes.count("\n")
}

fn RawClient.read_some(edit self) -> List<u8> {
  bytes = @socket().next() else panic("the server hung up")
  @replies_owed -= bytes.count(byte => byte == '\n')
  bytes
}

// Reads all the replies that it's owed.
fn RawClient.catch_up(edit self) -> List<Text> {
  var bytes = List<u8>()
  while @replies_owed > 0 { bytes.extend(@read_some()) }
  bytes.utf8_lossy().lines().map(line => Text(line))
}

// Each write ends in the middle of a line, as a buffered writer's do. The server soon has to wait
// for the client to read.
fn RawClient.fall_behind(edit self, writes: Size) {
  @write("PO")
  for _ in 0..writes {
    wait(4ms)
    @write("LL\nPO".repeat(100))
  }

  @write("LL\n")
}

test "what a client sent while it was behind on its replies isn't taken to be new" with scenarios {
  with_server(() => {
    (command, meanwhile, refusal) = each(
      ("GOTO 32000 20000", "STOP", "ERR interrupted"),
      ("JOG -z", "STOP", "ERR stopped"),
      ("JOG -z", "POLL", "ERR too_late"),
      ("RESET", "SNAG 100\nSNAG 0", "ERR snagged"),
    )
    var client = RawClient {}
    client.fall_behind(40)
    client.write("{command}\n")
    wait(2s)
    _ = ask("b", meanwhile)
    wait(2s)
    expect client.catch_up().last() == refusal

    client.write("POLL\nRESET\nGOTO 32000 20000\n")
    [status, reset, go_to] = client.catch_up() else panic("there weren't three replies")
    expect status.contains(" x=30000 y=20000 z=8000 ") and reset == "OK"
    expect go_to == "OK z=8000 seconds=4.5 route=32000,20000"
  })
}

test "a move that was just ahead of a STOP on a busy server is refused or halted" with scenarios {
  with_server(() => {
    expect ask("b", the_bull) == "OK"
    var clients = [RawClient {}, RawClient {}]
    (mover, stopper) = each((0, 1), (1, 0))
    for edit client in clients { client.write("POLL\n") }
    for edit client in clients { _ = client.catch_up() }

    hold_up_server(20ms)
    clients[stopper].write("ST")
    clients[mover].write("{each("GOTO 32000 20000", "LIFT bull")}\n")
    wait(5ms)
    clients[stopper].write("OP\n")
    expect clients[stopper].catch_up() == ["OK"]
    expect clients[mover].catch_up() == ["ERR interrupted"] or poll("halt") == "stopped"
  })
}

// For all that the server can tell, the client's machine had been holding the GOTO back.
test "what follows a flood is taken to be as old as that, until the flood has been answered"
    with scenarios {
  with_server(() => {
    var client = RawClient {}
    client.write("POLL\n".repeat(9_000))
    wait(1s)
    expect ask("b", "STOP") == "OK"
    for _ in 0..5 {
      _ = client.read_some()
      wait(20ms)
    }

    client.write("GOTO 32000 2000\n")
    expect client.catch_up().last() == "ERR interrupted"
    client.write("GOTO 32000 2000\n")
    expect client.catch_up()[0].starts_with("OK ")
  })
}

// Whatever can have happened to a connection before the command that matters.
type Past =
  | poll
  | fall_behind
  | catch_up
  | slow_plan
  | own_stop
  | other_stop
  | reconnect
  | hold_up
  | pause(Pause)

type Pasts = List<Past> where it.size <= 5

fn client_after(pasts: Pasts) -> RawClient {
  expect ask("b", the_bull) == "OK"
  var client = RawClient {}
  for past in pasts {
    match past {
      :poll => client.write("POLL\n")
      :fall_behind => client.fall_behind(8)
      :catch_up => _ = client.catch_up()
      :slow_plan => client.write("GOTO 0 2000\n")
      :own_stop => client.write("STOP\n")
      :other_stop => expect ask("b", "STOP") == "OK"
      :reconnect => {
        _ = client.catch_up()
        client.connection = none
      }
      :hold_up => hold_up_server(20ms)
      :pause(pause) => wait(pause.time)
    }
  }

  client
}

// A command, and what has to keep it from doing anything afterwards.
table Rival | line: Str               | undone_by: Str {
  go_to     | "GOTO 50000 2000"       | "STOP"
  jog       | "JOG -z"                | "STOP"
  lift      | "LIFT bull"             | "STOP"
  carry     | "CARRY bull 30000 2000" | "STOP"
  reset     | "RESET"                 | "SNAG 100\nSNAG 0"
}

// The spotter begins its line first, so a server that has been held up comes to it first.
test "nothing that reached the server before a STOP or a snag undoes it" (
  pasts: Pasts,
  rival: Rival,
  is_busy: Bool,
  is_spotter_new: Bool,
  lead: Pause,
) with scenarios, Planning = SlowPlanning {} {
  with_server(() => {
    var spotter = RawClient {}
    if not is_spotter_new { spotter.write("POLL\n") }
    var client = client_after(pasts)
    if is_busy { hold_up_server(lead.time + 20ms) }
    spotter.write(rival.undone_by[..1])
    client.write("{rival.line}\n")
    wait(lead.time)
    spotter.write("{rival.undone_by[1..]}\n")
    expect spotter.catch_up().last() == "OK"

    _ = client.catch_up()
    expect if rival is :reset {
      poll("state") == "snagged"
    } else {
      poll("state") is "idle" | "braking"
    }
  })
}

fn RawClient.keep_jogging(edit self, time: Duration) {
  for _ in 0..time.ms() / 100 {
    @write("JOG -z\n")
    wait(100ms)
  }
}

test "a jog that's held through a snag moves nothing, whatever its connection has been through" (
  pasts: Pasts,
  before: Tenths,
  after: Tenths,
) with scenarios, Planning = SlowPlanning {} {
  with_server(() => {
    expect ask("b", "SNAG 100") == "OK"
    var client = client_after(pasts)
    client.keep_jogging(100ms * (1 + before))
    free_and_reset()
    client.keep_jogging(100ms * after)
    _ = client.catch_up()
    client.keep_jogging(200ms)
    expect client.catch_up().last() == "ERR stopped" and poll("z") == "8000"
  })
}

// It may have begun its line long before.
test "on a quiet server, a client that isn't behind is served 100 ms after a STOP or a freeing" (
  pasts: Pasts,
  rival: Rival,
  begun: Bool,
  is_own: Bool,
) with scenarios, Planning = SlowPlanning {} {
  with_server(() => {
    var client = client_after(pasts), spotter = RawClient {}
    if is_own {
      _ = client.catch_up()
      wait(120ms)
      client.write("{rival.undone_by}\n{rival.line}\n")
    } else {
      cut = if begun { 3 } else { 0 }
      if begun { client.write(rival.line[..cut]) }
      spotter.write("{rival.undone_by}\n")
      expect spotter.catch_up().last() == "OK"
      answered = checkpoint().at
      _ = client.catch_up()
      wait_till(answered, 100ms)
      client.write("{rival.line[cut..]}\n")
    }

    expect client.catch_up().last() is some(reply) and reply.starts_with("OK")
  })
}

// ## Silent clients

fn connect(connection: Str) { _ = write_bytes(connection, "", 1ms) }

fn is_open(connection: Str) -> Bool { not write_bytes(connection, "", 1ms).is_closed() }

test "a spotter's STOP stops the crane after 11 hours of silence" with scenarios {
  with_server(() => {
    connect("a")
    connect("b")
    wait(11h)
    expect ask("a", "GOTO 59000 20000").starts_with("OK ")
    wait(5s)
    expect ask("b", "STOP") == "OK"
    wait(5s)
    expect poll("state") == "idle" and poll("halt") == "stopped"

    wait(12h)
    expect not is_open("a") and not is_open("b")
  })
}

test "a client may be silent for 12 hours between commands, and for a minute in the middle of one"
    with scenarios, Planning = SlowPlanning {} {
  with_server(() => {
    commands = each("", "POLL\n", "JOG -z\nLOWER\n", "GOTO 0 20000\n")
    (begun, rest, limit) = each(("", "STOP", 12h), ("ST", "OP", 1m))
    for client in ["a", "b"] { _ = write_bytes(client, "{commands}{begun}", 3s) }
    wait(limit / 2)
    expect ask("spotter", "STOP") == "OK"  // This has the server look at every connection.
    wait(limit / 2 - 10s)
    expect is_open("b") and ask("a", rest) == "OK"

    // Each command begins the time again.
    wait(20s)
    expect is_open("a") and not is_open("b")
  })
}

test "a client that has read nothing for a minute is cut off, once its lines are carried out"
    with scenarios {
  with_server(() => {
    _ = write_bytes("a", "{"POLL\n".repeat(5_000)}OCCUPIED crew 0 0 1 1\nREMOVE crew", 0s)
    wait(50s)
    expect ask("b", "REMOVE crew") == "ERR unknown_name"
    wait(20s)
    expect ask("b", "REMOVE crew") == "OK" and not is_open("a")
  })
}

// ## Lists

// Sends each command on connection a, and expects `OK`.
fn ask_all(lines: [Str]) {
  for line in lines { expect ask("a", line) == "OK" }
}

fn map_pair() {
  ask_all(["SCULPTURE a 30000 20000 500 1500 900", "SCULPTURE b 34000 20000 500 1500 900"])
}

const the_shift = "CARRY a 34000 20000 b 38000 20000"
const shift_routes = " load=b z=1700 route=38000,20000 load=a z=1700 route=34000,20000"

// Maps the pair and sends the shift. Returns when that was, in ms.
fn begin_shift() -> Int {
  map_pair()
  began = checkpoint().at
  expect ask("a", the_shift) == "OK seconds=84.6{shift_routes}"
  began
}

// Waits until this long after `began`, which is in ms.
fn wait_till(began: Int, time: Duration) { wait(time - 1ms * (checkpoint().at - began)) }

fn expect_rest(place: Str, ending: Str) {
  status = ask("b", "POLL")
  expect status.starts_with("OK state=idle {place}") and status.ends_with(ending)
}

fn expect_shifted() {
  wait_until_idle()
  expect_rest("x=34000 y=20000 z=1500 ", " load=(none) kg=0 halt=none")
  expect ask("b", the_shift) == "OK seconds=0.0"
}

test "a PLAN changes nothing, and a CARRY is one move that ends when both said" with scenarios {
  with_server(() => {
    ask_all([
      "OBSTACLE wall 34000 0 34100 40000 2500",
      "OCCUPIED crew 36000 18000 37000 21000",
      the_bull,
    ])
    before = ask("b", "POLL")
    reply = ask("a", "PLAN bull 40000 20000")
    seconds = field_of(reply, "seconds")
    expect reply
      == "OK seconds={seconds} load=bull z=4500 route=35099,21901;37901,21901;40000,20000"
    expect seconds.to_float() is some(time) and (time - 76.9).abs() <= 0.2
    expect ask("b", "POLL") == before

    began = checkpoint().at
    expect ask("a", "CARRY bull 40000 20000") == reply
    while checkpoint().at - began < 30_000 { expect poll("state") != "idle" }
    expect ask("a", "LOWER") == "ERR busy"
    while checkpoint().at - began < 76_900 { expect poll("state") != "idle" }
    wait(100ms)
    expect_rest("x=40000 y=20000 z=1800 ", " load=(none) kg=0 halt=none")
  })
}

test "a refused list names the sculpture, and moves nothing" with scenarios {
  with_server(() => {
    ask_all([
      the_bull,
      "OBSTACLE plinth 40899 19000 42000 21000 500",
      "SCULPTURE anvil 10000 10000 500 1000 5001",
    ])
    before = ask("b", "POLL")
    word = each("CARRY", "PLAN")
    expect ask("a", "{word} bull 40000 20000") == "ERR blocked plinth load=bull"
    expect ask("a", "{word} bull 40000 20000 anvil 12000 10000") == "ERR too_heavy load=anvil"
    expect ask("a", "{word} ghost 5000 5000 plinth 9000 5000") == "ERR unknown_name load=ghost"
    expect ask("a", "{word} bull 899 20000") == "ERR out_of_reach load=bull"
    expect ask("a", "PLAN anvil 10000 10000 bull 39999 20000")
      == "OK seconds=52.7 load=bull z=2000 route=39999,20000"
    expect ask("b", "POLL") == before
  })
}

test "a list is put in order, polls say how far it has got, and it outlasts its client"
    with scenarios {
  with_server(() => {
    began = begin_shift()
    close("a")
    wait_till(began, 10s)
    expect ask("b", "POLL").ends_with(" load=(none) kg=0 halt=none carry=b left=1")
    wait_till(began, 75s)
    expect ask("b", "POLL").ends_with(" load=a kg=900 halt=none carry=a left=0")
    expect_shifted()
  })
}

test "sculptures can't swap places, or share one" with scenarios {
  with_server(() => {
    map_pair()
    expect ask("a", "PLAN a 34000 20000 b 30000 20000") == "ERR blocked b load=a"
    expect ask("a", "PLAN a 30000 24000 b 30000 24000") == "ERR blocked a load=b"
  })
}

test "a halt ends a list with the load on the hook, and the same line finishes the job"
    with scenarios {
  with_server(() => {
    (commands, halt) = each(("STOP", "stopped"), ("SNAG 100\nSNAG 0\nRESET", "snag"))
    wait_till(begin_shift(), 40s)
    expect ask("b", commands).lines().all(reply => reply == "OK")
    expect ask("b", "POLL").ends_with(" halt={halt} carry=b left=1")
    wait_until_idle()
    x = poll("x")
    wait(1m)
    expect_rest("x={x} y=20000 z=1700 ", " load=b kg=900 halt={halt}")

    expect ask("a", "CARRY a 20000 20000") == "ERR loaded"
    reply = ask("a", the_shift)
    expect reply == "OK seconds={field_of(reply, "seconds")}{shift_routes}"
    expect_shifted()
  })
}

test "people on the current carry's spot stop the hook at once" with scenarios {
  with_server(() => {
    wait_till(begin_shift(), 10s)
    replies = ask("b", "POLL\nOCCUPIED crew 38000 19000 39000 21000")
    expect replies.ends_with("\nOK")
    place = "x=34000 y=20000 z={field_of(replies, "z")} "
    expect_rest(place, " load=(none) kg=0 halt=blocked")
    expect ask("a", the_shift) == "ERR blocked b load=a"
    expect ask("a", "PLAN b 38000 20000") == "ERR blocked crew load=b"

    // With nothing to carry, not even the halt changes.
    expect ask("a", "CARRY a 30000 20000") == "OK seconds=0.0"
    expect_rest(place, " halt=blocked")
  })
}

test "people in the way of a later carry end the list only if they're there at its turn"
    with scenarios {
  with_server(() => {
    began = begin_shift()
    wait_till(began, 10s)
    expect ask("b", "OCCUPIED crew 29000 19000 31000 21000") == "OK"
    if each(true, false) {
      wait_till(began, 20s)
      expect ask("b", "REMOVE crew") == "OK"
      expect_shifted()
    } else {
      wait_till(began, 49s)
      expect_rest("x=38000 y=20000 z=1500 ", " load=(none) kg=0 halt=blocked")
    }
  })
}

test "a sculpture whose weight has changed is never lifted" with scenarios {
  with_server(() => {
    began = begin_shift()
    wait_till(began, 10s)
    ask_all(["REMOVE a", "SCULPTURE a 30000 20000 500 1500 4000"])
    while checkpoint().at - began < 72_000 { expect poll("load") != "a" }
    expect_rest("", " load=(none) kg=0 halt=lift_refused")
    expect ask("a", "PLAN b 38000 20000") == "OK seconds=0.0"
  })
}

test "a list has 1 to 20 different names, each with a spot, and only a list may be a long line"
    with scenarios {
  with_server(() => {
    too_many = List.filled_by(21, i => "s{i} 1 2").join(" ")
    line = each(
      "CARRY\n",
      "PLAN a 1 2 b 3\n",
      "CARRY a 1 2 a 3 4\n",
      "CARRY {too_many}\n",
      "CARRY a 1 2{" ".repeat(5_200)}",
      "POLL{" ".repeat(300)}",
    )
    reply = write_bytes("a", line, 1s)
    expect reply.bytes() == "ERR bad_command\n" and reply.is_closed()
  })
}

test "a list may have 20 of the longest names, and come in pieces" with scenarios {
  settings = ["--listen", "127.0.0.1:8090", "--length", "1000000", "--width", "1000000"]
  scenarios.run(main, settings: settings, () => {
    var line = "PLAN", carries = ""
    for i in 0..20 {
      (name, x) = ("{Char(u8('a' + i))}".repeat(64), 500_000 + 3_000 * i)
      expect ask("a", "SCULPTURE {name} {x} 500000 500 1500 900") == "OK"
      line.add(" {name} {x} 504000")
      carries.add(" load={name} z=1700 route={x},504000")
    }

    cut = each(0, 3, 256, 1_000)
    _ = write_bytes("a", line[..cut], 1s)
    reply = ask("a", line[cut..])
    expect reply == "OK seconds={field_of(reply, "seconds")}{carries}"
  })
}

test "a list's first refusals are those of a GOTO, even with nothing to carry" with scenarios {
  with_server(() => {
    map_pair()
    line = "{each("CARRY", "PLAN")} {each("ghost 1 2", "b 34000 20000")}"
    expect ask("a", "LIFT a") == "OK" and ask("a", line) == "ERR busy"
    wait_until_idle()
    expect ask("a", line) == "ERR loaded"
    expect ask("a", "SNAG 100") == "OK" and ask("a", line) == "ERR snagged"
  })
}

test "a list runs while jogging is locked, and other moves are refused meanwhile" with scenarios {
  with_server(() => {
    map_pair()
    _ = stop_held_hoist()
    expect ask("b", the_shift).ends_with(shift_routes)
    hold_jog("a", "-z", 50s, "ERR stopped")
    wait(1s)
    for move in ["JOG -z", "GOTO 1000 1000", "LIFT a", "LOWER", the_shift, "PLAN a 9000 9000"] {
      expect ask("b", move) == "ERR busy"
    }

    expect_shifted()
  })
}

test "of the clients that send a list at once, just one gets its way"
    with scenarios, Planning = SlowPlanning {} {
  with_server(() => {
    ask_all(["SCULPTURE a 30000 2000 500 1500 900"])
    xs = [27_000, 28_000, 29_000]
    replies = simulate(only: [], () => tasks.map(xs, x => ask("client-{x}", "CARRY a {x} 2000")))
    expect replies.count(reply => reply == "ERR busy") == 2
    winner = replies.find_where(reply => reply.starts_with("OK ")) else panic("nobody won")
    wait_until_idle()
    expect poll_number("x") == xs[winner] and poll("halt") == "none"
  })
}

test "however a list races with people on its spot, it lifts nothing" with scenarios {
  with_server(() => {
    map_pair()
    commands = [the_shift, "OCCUPIED crew 38000 19000 39000 21000"]
    replies = simulate(only: [], () => tasks.map_index(2, i => ask("client-{i}", commands[i])))
    is_accepted = replies[0] == "OK seconds=84.6{shift_routes}"
    expect is_accepted or replies[0] is "ERR blocked b load=a" | "ERR blocked crew load=b"
    wait(5s)
    expect_rest("x=300", " load=(none) kg=0 halt={if is_accepted { "blocked" } else { "none" }}")
  })
}

// The shift takes 8 s to plan.
test "anyone's STOP ends a list's planning, and refuses one that's waiting"
    with scenarios, Planning = SlowPlanning {} {
  with_server(() => {
    map_pair()
    before = ask("b", "POLL")
    line = each(the_shift, the_shift.replace("CARRY", "PLAN"))
    expect send("a", "{line}\n{line}") == ""
    wait(each(1s, 3s, 7s))
    expect ask("b", "POLL") == before
    stopper = each("a", "spotter")
    _ = send(stopper, "STOP")
    replies = write_bytes("a", "", 20ms).bytes().utf8_lossy()
    expect replies == "ERR interrupted\n".repeat(2) + if stopper == "a" { "OK\n" } else { "" }
    wait(10s)
    expect ask("b", "POLL") == before
  })
}

test "a list is answered for the map as it is once it has been planned"
    with scenarios, Planning = SlowPlanning {} {
  with_server(() => {
    map_pair()
    (change, reply) = each(
      ("OCCUPIED crew 29000 19000 29500 21000", "ERR blocked crew load=a"),
      ("REMOVE a", "ERR unknown_name load=a"),
      ("REMOVE a\nSCULPTURE a 30000 20000 500 1500 901", "ERR interrupted"),
      ("OCCUPIED crew 0 0 1 1", "OK seconds=84.6{shift_routes}"),
    )
    expect send("a", each(the_shift, the_shift.replace("CARRY", "PLAN"))) == ""
    _ = ask("b", change)
    expect replies_to("a", 1) == [reply]
  })
}

// ## Remapping

const the_crew = "OCCUPIED crew 39000 19000 41000 21000"

test "a remapped crew blocks its new place and not its old, and is on the map once" with scenarios {
  with_server(() => {
    ask_all([the_crew])
    expect ask("a", "GOTO 40000 20000") == "ERR blocked crew"
    expect ask("a", "REMAP OCCUPIED crew 9000 19000 11000 21000") == "OK"
    expect ask("a", "GOTO 10000 20000") == "ERR blocked crew"
    expect ask("a", "GOTO 40000 20000") == "OK z=8000 seconds=14.5 route=40000,20000"
    expect ask("a", "REMOVE crew") == "OK"
    expect ask("a", "REMOVE crew") == "ERR unknown_name"
  })
}

test "routes go by a wall's new height" with scenarios {
  with_server(() => {
    ask_all([the_bull, "OBSTACLE wall 34000 0 34100 40000 2500"])
    expect ask("a", "REMAP OBSTACLE wall 34000 0 34100 40000 3500") == "OK"
    expect ask("a", "PLAN bull 40000 20000") == "OK seconds=74.3 load=bull z=5500 route=40000,20000"
    expect ask("a", "REMAP OBSTACLE wall 34000 0 34100 40000 6001") == "OK"
    expect ask("a", "PLAN bull 40000 20000") == "ERR no_route load=bull"
  })
}

test "a lift goes by a sculpture's new numbers, which stay while it's on the hook" with scenarios {
  with_server(() => {
    ask_all(["SCULPTURE bull 10000 10000 600 1800 5001"])
    expect ask("a", "REMAP SCULPTURE bull 30000 20000 600 2000 1200") == "OK"
    expect ask("a", "LIFT bull") == "OK"
    wait_until_idle()
    expect_rest("x=30000 y=20000 z=2200 ", " load=bull kg=1200 halt=none")

    expect ask("a", "REMAP SCULPTURE bull 30000 20000 600 1800 5001") == "ERR loaded"
    expect_rest("x=30000 y=20000 z=2200 ", " load=bull kg=1200 halt=none")
  })
}

test "a crew that's remapped clear of a move doesn't stop it" with scenarios {
  with_server(() => {
    ask_all(["OCCUPIED crew 5000 5000 7000 7000"])
    began = checkpoint().at
    expect ask("a", "GOTO 50000 20000").starts_with("OK ")
    wait_till(began, 5s)
    for _ in 0..2 {
      expect ask("b", "REMAP OCCUPIED crew 5000 30000 7000 32000") == "OK"
    }

    wait_till(began, 27.2s)
    expect_rest("x=50000 y=20000 ", " halt=none")
  })
}

test "a crew that's remapped into a move's way brakes it, with a warning if that's too late"
    with scenarios {
  with_server(() => {
    (ahead, reply) = each((1_500, "OK too_close"), (2_500, "OK"))
    ask_all(["OCCUPIED crew 5000 5000 7000 7000"])
    lift_small_bull()
    expect ask("a", "GOTO 55000 20000").starts_with("OK ")
    wait(7s)
    x = poll_number("x") + ahead
    expect ask("b", "REMAP OCCUPIED crew {x} 19000 {x + 1_000} 21000") == reply
    wait_until_idle()
    expect poll("halt") == "blocked" and (poll_number("x") + 800 <= x) == (reply == "OK")
  })
}

test "a thing is remapped while the crane is snagged" with scenarios {
  with_server(() => {
    ask_all(["OBSTACLE wall 34000 0 34100 40000 9000", "SNAG 100"])
    expect ask("a", "REMAP OBSTACLE wall 32000 0 32100 40000 9000") == "OK"
    expect poll("state") == "snagged" and poll("clearance") == "2000" and poll("nearest") == "wall"
  })
}

test "only a REMAP corrects a thing, and only one that's mapped as that kind" with scenarios {
  with_server(() => {
    ask_all([the_crew])
    expect ask("a", "REMAP OCCUPIED ghost 0 0 1000 1000") == "ERR unknown_name"
    expect ask("a", "REMAP OBSTACLE crew 39000 19000 41000 21000 100") == "ERR wrong_kind"
    expect ask("a", "OCCUPIED crew 0 0 1000 1000") == "ERR name_taken"
    expect ask("a", "GOTO 40000 20000") == "ERR blocked crew"
  })
}

fn map_obstacles(count: Size) {
  _ = write_bytes("a", List.filled_by(count, i => "OBSTACLE t{i} 0 0 100 100 100\n").join(""), 0s)
  expect replies_to("a", count).all(reply => reply == "OK")
}

test "a name that's in use is taken, even on a full map with a load on the hook" with scenarios {
  with_server(() => {
    map_obstacles(1_999)
    lift_small_bull()
    expect ask("a", "OBSTACLE t7 0 0 1 1 1") == "ERR name_taken"
    expect ask("a", "OBSTACLE bull 0 0 1 1 1") == "ERR name_taken"
    expect ask("a", "OBSTACLE extra 0 0 1 1 1") == "ERR map_full"
  })
}

test "a thing is remapped on a full map, which stays full" with scenarios {
  with_server(() => {
    map_obstacles(2_000)
    expect ask("a", "REMAP OBSTACLE t7 32000 0 32100 40000 9000") == "OK"
    expect poll("clearance") == "2000" and poll("nearest") == "t7"
    expect ask("a", "OBSTACLE extra 0 0 100 100 100") == "ERR map_full"
  })
}

test "a REMAP is followed by one whole command to map a thing, in 256 bytes" with scenarios {
  with_server(() => {
    ask_all([the_crew, "REMAP {the_crew}".pad_end(256)])
    line = each(
      "REMAP",
      "REMAP POLL",
      "REMAP REMOVE crew",
      "REMAP OCCUPIED crew 1 2 3",
      "REMAP REMAP OCCUPIED crew 1 2 3 4",
      "REMAP SCULPTURE bull 30000 20000 600 1800 0",
      "REMAP {the_crew}".pad_end(257),
    )
    reply = write_bytes("a", "{line}\n", 1s)
    expect reply.bytes() == "ERR bad_command\n" and reply.is_closed()
  })
}

test "however REMAPs race with other clients, each finds the crew on the map" with scenarios {
  with_server(() => {
    ask_all([the_crew])
    commands = [
      "REMAP OCCUPIED crew 39500 19000 41000 21000",
      "REMAP OCCUPIED crew 39000 19000 40500 21000",
      "GOTO 40000 20000",
      the_crew,
    ]
    replies = simulate(only: [], () => tasks.map_index(4, i => ask("client-{i}", commands[i])))
    expect replies == ["OK", "OK", "ERR blocked crew", "ERR name_taken"]
    expect ask("a", "REMOVE crew\nREMOVE crew") == "OK\nERR unknown_name"
  })
}

test "however a REMAP races with a REMOVE, it doesn't bring the crew back" with scenarios {
  with_server(() => {
    ask_all([the_crew])
    commands = ["REMAP {the_crew}", "REMOVE crew"]
    replies = simulate(only: [], () => tasks.map_index(2, i => ask("client-{i}", commands[i])))
    expect replies[0] is "OK" | "ERR unknown_name" and replies[1] == "OK"
    expect ask("a", "REMOVE crew") == "ERR unknown_name"
  })
}

test "what's being planned is answered for the map as a REMAP has left it"
    with scenarios, Planning = SlowPlanning {} {
  with_server(() => {
    map_pair()
    ask_all(["OCCUPIED crew 0 0 1 1"])
    (command, change, reply) = each(
      ("GOTO 40000 20000", "OCCUPIED crew 36000 0 36001 40000", "ERR blocked crew"),
      (the_shift, "OCCUPIED crew 29000 19000 29500 21000", "ERR blocked crew load=a"),
      (the_shift, "SCULPTURE a 30000 20000 500 1500 901", "ERR interrupted"),
      (the_shift, "SCULPTURE a 30000 20000 500 1500 5001", "ERR too_heavy load=a"),
      (the_shift, "SCULPTURE a 30000 20000 500 1500 900", "OK seconds=84.6{shift_routes}"),
    )
    expect send("a", command) == ""
    expect ask("b", "REMAP {change}") == "OK"
    expect replies_to("a", 1) == [reply]
  })
}

// ## A sculpture around the empty hook

const taller_bull = "REMAP SCULPTURE bull 32000 20000 600 2000 1200"

// Sets the bull down, and then remaps it with its top above the hook.
fn correct_bull() {
  ask_all([the_bull])
  expect ask("a", "CARRY bull 32000 20000").starts_with("OK ")
  wait_until_idle()
  expect poll("z") == "1800" and ask("a", taller_bull) == "OK"
  expect ask("a", "JOG +x") == "ERR blocked bull" and ask("a", "JOG -z") == "ERR blocked bull"
  expect ask("a", "LIFT bull") == "ERR not_above"
}

test "the hook is jogged up out of a sculpture, even if that's remapped on the way" with scenarios {
  with_server(() => {
    correct_bull()
    hold_jog("a", "+z", 1s, "OK")
    expect ask("b", taller_bull) == "OK"
    hold_jog("a", "+z", 4s, "OK")
    expect poll_number("z") > 2_200
  })
}

test "a GOTO begins by rising out of a sculpture that's around the hook" with scenarios {
  with_server(() => {
    correct_bull()
    expect ask("a", "GOTO 30000 20000") == "OK z=2200 seconds=9.4 route=30000,20000"
    expect ask("b", taller_bull) == "OK"
    wait_until_idle()
    expect_rest("x=30000 y=20000 z=2200 ", " halt=none")
  })
}

test "a carry begins by rising out of a sculpture, even the one that it's for" with scenarios {
  with_server(() => {
    correct_bull()
    reply = ask("a", "PLAN bull 30000 20000")
    expect reply.starts_with("OK ") and ask("a", "CARRY bull 30000 20000") == reply
    expect ask("b", taller_bull) == "OK"
    wait_until_idle()
    expect_rest("x=30000 y=20000 z=2000 ", " halt=none")
  })
}

test "people and obstacles keep the hook from rising out of a sculpture" with scenarios {
  with_server(() => {
    correct_bull()
    (line, reply) = each(
      ("OCCUPIED crew 32100 19000 33000 21000", "OK too_close"),
      ("OBSTACLE crew 32100 19000 33000 21000 1801", "OK"),
    )
    expect ask("b", line) == reply
    expect ask("a", each("JOG +z", "GOTO 30000 20000")) == "ERR blocked crew"
  })
}

test "the hook rises in a sculpture that it can't get over, but doesn't travel" with scenarios {
  with_server(() => {
    correct_bull()
    expect ask("a", "REMAP SCULPTURE bull 32000 20000 600 {each(7_801, 9_000)} 1200") == "OK"
    expect ask("a", "GOTO 30000 20000") == "ERR blocked bull"
    expect ask("a", "JOG +z") == "OK"
  })
}

// ## Odd halls, lines and limits

test "the options give the hall's size and the crane's capacity" with scenarios {
  options = "--listen 127.0.0.1:8090 --length 10001 --width 8000 --height 3000 --capacity 100"
  scenarios.run(main, settings: options.words().list(), () => {
    expect ask("a", "POLL").contains(" x=5000 y=4000 z=2000 ")
    expect ask("a", "SCULPTURE a 5000 4000 100 500 101") == "OK"
    expect ask("a", "LIFT a") == "ERR too_heavy"
    expect ask("a", "GOTO 9702 4000") == "ERR out_of_reach"
    expect ask("a", "GOTO 9701 4000") == "OK z=2000 seconds=7.9 route=9701,4000"
  })
}

test "a blank line or a lower-case stop closes the connection, and stops nothing" with scenarios {
  with_server(() => {
    expect ask("a", "GOTO 50000 20000").starts_with("OK ")
    reply = write_bytes("b", each("\nSTOP\n", "stop\n"), 1s)
    expect reply.bytes() == "ERR bad_command\n" and reply.is_closed()
    expect poll("halt") == "none"
  })
}

test "a STOP may end in CR LF, or have spaces on either side" with scenarios {
  with_server(() => {
    expect ask("a", "GOTO 50000 20000").starts_with("OK ")
    expect ask("b", each("STOP\r", " STOP", "STOP ", "  STOP  ")) == "OK"
    expect poll("halt") == "stopped"
  })
}

test "of two things that are equally near, a poll names the one that was first mapped"
    with scenarios {
  with_server(() => {
    west = "OBSTACLE west 27000 0 28000 40000 9000"
    ask_all([west, "OBSTACLE east 32000 0 33000 40000 9000"])
    expect ask("a", "POLL").contains(" clearance=2000 nearest=west ")
    ask_all(["REMAP OBSTACLE west 26000 0 28000 40000 9000"])
    expect ask("a", "POLL").contains(" clearance=2000 nearest=west ")
    ask_all(["REMOVE west", west])
    expect ask("a", "POLL").contains(" clearance=2000 nearest=east ")
  })
}

const the_bull = "SCULPTURE bull 30000 20000 600 1800 900"

test "a GOTO or a CARRY to where the hook already is has an empty route" with scenarios {
  with_server(() => {
    expect ask("a", "GOTO 30000 20000") == "OK z=8000 seconds=0.0 route="
    wait_until_idle()
    ask_all([the_bull, "LIFT bull"])
    wait_until_idle()
    expect ask("a", "CARRY bull 30000 20000") == "OK seconds=0.8 load=bull z=2000 route="
    wait_until_idle()
    expect_rest("x=30000 y=20000 z=1800 ", " load=(none) kg=0 halt=none")
  })
}

test "a load that's too close to people can't move until their area does" with scenarios {
  with_server(() => {
    ask_all([the_bull, "LIFT bull"])
    wait_until_idle()
    expect ask("a", "OCCUPIED crew 30800 19000 32000 21000") == "OK too_close"
    for move in ["JOG -x", "JOG +z", "GOTO 20000 20000", "LOWER"] {
      expect ask("a", move) == "ERR blocked crew"
    }

    expect ask("a", "CARRY bull 20000 20000") == "ERR blocked crew load=bull"
    expect ask("a", "REMAP OCCUPIED crew 30900 19000 32000 21000") == "OK"
    expect ask("a", "JOG +x") == "ERR blocked crew"
    expect ask("a", "LOWER") == "OK"
  })
}

test "a later carry whose sculpture is changed and whose way is blocked halts as lift_refused"
    with scenarios {
  with_server(() => {
    map_pair()
    expect ask("a", "CARRY a 26000 20000 b 38000 20000")
      == "OK seconds=77.6 load=a z=1700 route=26000,20000 load=b z=1700 route=38000,20000"
    wait(5s)
    ask_all(["REMAP SCULPTURE b 34000 20000 500 1500 901", "OCCUPIED crew 38000 19000 39000 21000"])
    expect poll("state") != "idle" and poll("halt") == "none"
    wait_until_idle()
    expect_rest("x=26000 y=20000 z=1500 ", " load=(none) kg=0 halt=lift_refused")
  })
}

test "a radius may be 25 m and a pull a million kg, and no more" with scenarios {
  with_server(() => {
    ask_all(["SCULPTURE disc 30000 30000 25000 100 1", "SNAG -1000000"])
    expect poll("state") == "snagged" and poll("kg") == "-1000000"
    expect poll("clearance") == "7900" and poll("nearest") == "disc"
    expect ask("a", "SCULPTURE wider 30000 30000 25001 100 1") == "ERR bad_command"
    expect ask("b", "SNAG 1000001") == "ERR bad_command"
  })
}
