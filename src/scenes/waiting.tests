// Commands that wait their turn, behind planning or unread replies.
import server/scenarios { wait, write_bytes, write_bytes_until }
import ../main {
  Client, SlowPlanning, ask, field_of, poll, poll_number, replies_to, send, the_bull,
  wait_until_idle, with_server,
}
import ../planning { Planning }

// ## Moves that wait

test "a STOP during planning keeps the route from starting"
    with scenarios, Planning = SlowPlanning {} {
  with_server(() => {
    expect send("a", "GOTO 40000 20000") == ""
    expect ask("b", "STOP") == "OK"
    expect replies_to("a", 1) == ["ERR interrupted"]
    expect poll("state") == "idle" and poll("x") == "30000"
  })
}

test "a move that was waiting when someone else's STOP came is refused"
    with scenarios, Planning = SlowPlanning {} {
  with_server(() => {
    move = each("GOTO 20000 20000", "LIFT bull", "LOWER")
    expect ask("a", "SCULPTURE bull 30000 20000 600 7000 900") == "OK"
    if move == "LOWER" {
      expect ask("a", "LIFT bull") == "OK"
      wait_until_idle()
    }

    before = ask("b", "POLL")
    expect send("a", "GOTO 40000 20000\n{move}") == ""
    expect ask("b", "STOP") == "OK"
    expect replies_to("a", 2) == ["ERR interrupted", "ERR interrupted"]
    expect ask("b", "POLL") == before
    expect ask("a", move).starts_with("OK")
  })
}

test "anyone's STOP ends the planning, and a move that's sent after it is accepted"
    with scenarios, Planning = SlowPlanning {} {
  with_server(() => {
    expect ask("a", "SCULPTURE bull 30000 20000 600 7000 900") == "OK"
    expect send("a", "GOTO 0 20000\nLOWER") == ""
    expect ask("b", "STOP") == "OK"
    expect ask("a", "LIFT bull") == "ERR interrupted\nERR interrupted\nOK"
  })
}

test "a STOP doesn't wait for its own client's GOTO" with scenarios, Planning = SlowPlanning {} {
  with_server(() => {
    expect ask("b", the_bull) == "OK"
    expect send("a", "GOTO 0 20000") == ""
    expect ask("b", "LIFT bull") == "OK"
    expect send("a", "STOP") == ""
    wait(10ms)
    expect poll("state") == "idle" and poll("halt") == "stopped"
    expect replies_to("a", 2) == ["ERR interrupted", "OK"]
  })
}

test "a client can take back a GOTO, and send another at once"
    with scenarios, Planning = SlowPlanning {} {
  with_server(() => {
    expect send("a", "GOTO 40000 20000\nSTOP\nGOTO 20000 20000") == ""
    expect replies_to("a", 3)
      == ["ERR interrupted", "OK", "OK z=8000 seconds=14.5 route=20000,20000"]
  })
}

test "a JOG that waits behind a GOTO has only what's left of its 500 ms"
    with scenarios, Planning = SlowPlanning {} {
  with_server(() => {
    // Planning takes 2 s or 300 ms, and a jog hoists at 100 mm/s.
    (y, reply, z) = each((20_000, "ERR too_late", 8_000), (3_000, "OK", 7_980))
    expect send("a", "GOTO 0 {y}\nJOG -z") == ""
    expect replies_to("a", 2) == ["ERR out_of_reach", reply]
    wait(1s)
    expect poll_number("z") == z
  })
}

test "a JOG isn't taken to be as old as the commands before it"
    with scenarios, Planning = SlowPlanning {} {
  with_server(() => {
    expect send("a", "GOTO 0 20000\nJOG -z") == ""
    wait(1.8s)
    expect ask("a", "JOG -z") == "ERR out_of_reach\nERR too_late\nOK"
  })
}

test "a client that stops reading can't move the crane later with what it sent meanwhile"
    with scenarios {
  with_server(() => {
    (move, reply) = each(("JOG -z", "ERR too_late"), ("GOTO 20000 20000", "ERR interrupted"))
    _ = write_bytes("a", "{"POLL\n".repeat(5_000)}{move}\n", 0s)
    wait(1s)
    if move != "JOG -z" { expect ask("b", "STOP") == "OK" }
    expect replies_to("a", 5_001).last() == reply
    expect poll("state") == "idle" and poll("z") == "8000"
  })
}

test "a JOG that waits behind many quick GOTOs is held" with scenarios, Planning = SlowPlanning {} {
  with_server(() => {
    expect ask("a", "JOG -z") == "OK"
    expect ask("b", "STOP") == "OK"

    // Each takes 5 ms.
    expect ask("a", "{"GOTO 0 50\n".repeat(200)}JOG -z").ends_with("ERR stopped")
    expect ask("a", "JOG -z") == "ERR stopped"
  })
}

// ## A RESET that waits

test "a RESET that was sent before a snag was freed doesn't end it"
    with scenarios, Planning = SlowPlanning {} {
  with_server(() => {
    (before_snag, during_snag) =
      each(("RESET\nGOTO 30500 20000\n", ""), ("", "RESET\nGOTO 30500 20000\n"))
    _ = write_bytes("a", "GOTO 0 20000\n{before_snag}", 1ms)
    expect ask("b", "SNAG 50") == "OK"
    _ = write_bytes("a", during_snag, 1ms)
    expect ask("b", "SNAG 0") == "OK"
    expect replies_to("a", 3) == ["ERR out_of_reach", "ERR snagged", "ERR snagged"]
    expect ask("b", "POLL").starts_with("OK state=snagged x=30000 ")
    expect ask("a", "RESET") == "OK" and poll("state") == "idle"
  })
}

test "a RESET behind its own client's SNAG 0 counts" with scenarios, Planning = SlowPlanning {} {
  with_server(() => {
    expect send("a", "GOTO 0 20000\nSNAG 50\nSNAG 0\nRESET\nGOTO 30500 20000") == ""
    expect replies_to("a", 5)
      == ["ERR out_of_reach", "OK", "OK", "OK", "OK z=8000 seconds=2.6 route=30500,20000"]
  })
}

type SnagModel {
  is_caught: Bool = false,
  is_snagged: Bool = false,
  freed_by: Int = 0,  // the `order` of the command that last freed it
}

// With the empty hook, a pull of 5 kg or less is no snag.
table SnagCommand | line: Str  | is_caught: Bool? {
  pull            | "SNAG 50"  | true
  bear_up         | "SNAG -50" | true
  free            | "SNAG 0"   | false
  ease            | "SNAG 3"   | false
  reset           | "RESET"    | none
}

// Carries out a command, whose `order` is its place among all that were sent.
fn SnagModel.reply(edit self, command: SnagCommand, order: Int) -> Text {
  if command.is_caught is some(is_caught) {
    if @is_caught and not is_caught { @freed_by = order }
    @is_caught = is_caught
    @is_snagged = @is_snagged or is_caught
  } else if @is_caught or (@is_snagged and order < @freed_by) {
    return "ERR snagged"
  } else {
    @is_snagged = false
  }

  "OK"
}

type SnagCommands = List<(Client, SnagCommand)> where it.size <= 20

test "a RESET ends a snag just when it was sent after that was last freed" (commands: SnagCommands)
    with scenarios, Planning = SlowPlanning {} {
  with_server(() => {
    // The spotter's commands are carried out at once, and all of the operator's wait.
    var model = SnagModel {}
    expect send("operator", "GOTO 0 40000") == ""
    for order, (client, command) in commands {
      if client is :spotter {
        expect ask("spotter", command.line) == model.reply(command, order)
      } else {
        expect send("operator", command.line) == ""
        wait(20ms)
      }
    }

    var expected: List<Text> = ["ERR out_of_reach"]
    for order, (client, command) in commands {
      if client is :operator { expected.push(model.reply(command, order)) }
    }

    expect replies_to("operator", expected.size) == expected
    expect poll("state") == if model.is_snagged { "snagged" } else { "idle" }
  })
}

// ## Any commands, sent without waiting for replies

table Request   | line: Str               | times: Size {
  travel        | "GOTO 30050 20000"      | 1
  travel_soon   | "GOTO 30000 500"        | 1
  slow_refusal  | "GOTO 0 20000"          | 1
  quick_refusal | "GOTO 0 50"             | 1
  many_refusals | "GOTO 0 50"             | 150
  jog_down      | "JOG -z"                | 1
  jog_along     | "JOG +y"                | 1
  lift          | "LIFT bull"             | 1
  lower         | "LOWER"                 | 1
  carry         | "CARRY bull 30000 1000" | 1
  plan          | "PLAN bull 30000 1000"  | 1
  poll          | "POLL"                  | 1
}

type Burst = List<Request> where 1 <= it.size <= 4

type Bursts = List<Burst> where it.size <= 8

fn lines_of(requests: [Request]) -> Text {
  requests.map(request => "{request.line}\n".repeat(request.times)).join("").trim()
}

// Client a sends a burst every 100 or 200 ms.
fn send_bursts(starts_loaded: Bool, bursts: Bursts) {
  expect ask("a", "SCULPTURE bull 30000 20000 600 7000 900") == "OK"
  if starts_loaded {
    expect ask("a", "LIFT bull") == "OK"
    wait_until_idle()
  }

  for burst in bursts {
    wait(100ms)
    _ = send("a", lines_of(burst))
  }
}

// Waits until all of client a's commands have been answered, and returns a poll.
fn poll_once_answered() -> Text {
  last = "ERR unknown_name\n"
  reply = write_bytes_until("a", "REMOVE nothing\n", 2m, reply => reply.bytes().ends_with(last))
  expect reply.bytes().ends_with(last)
  ask("a", "POLL")
}

// Expects that the crane is stopped now, and that no command that's waiting starts it.
fn expect_to_stay_stopped() {
  before = ask("b", "POLL")
  after = poll_once_answered()
  for reply in [before, after] { expect field_of(reply, "state") is "idle" | "braking" }
  for field in ["z", "load", "halt"] { expect field_of(after, field) == field_of(before, field) }
  if field_of(before, "state") == "idle" {
    for field in ["state", "x", "y"] { expect field_of(after, field) == field_of(before, field) }
  }
}

test "nothing that was sent before a STOP starts the crane after it" (
  starts_loaded: Bool,
  bursts: Bursts,
) with scenarios, Planning = SlowPlanning {} {
  with_server(() => {
    send_bursts(starts_loaded, bursts)
    expect ask("b", "STOP") == "OK"
    expect_to_stay_stopped()
  })
}

test "a STOP takes effect within a tick, whatever its own client sent before it" (
  starts_loaded: Bool,
  bursts: Bursts,
  others: Burst,
) with scenarios, Planning = SlowPlanning {} {
  with_server(() => {
    send_bursts(starts_loaded, bursts)
    _ = send("c", lines_of(others))
    _ = send("a", "STOP")
    wait(10ms)
    expect_to_stay_stopped()
  })
}

// Leaves nothing but a JOG that can move a crane with an empty hook.
fn only_jogs_move(burst: Burst) -> Burst {
  burst.map(request => if request is :travel | :travel_soon | :lift | :carry {
    Request.slow_refusal
  } else {
    request
  })
}

test "no jog runs later than 500 ms after the last JOG was sent" (bursts: Bursts)
    with scenarios, Planning = SlowPlanning {} {
  with_server(() => {
    send_bursts(false, bursts.map(only_jogs_move))
    wait(510ms)
    expect_to_stay_stopped()
  })
}

test "jogging stays locked while it's held, whatever each JOG waits behind" (bursts: Bursts)
    with scenarios, Planning = SlowPlanning {} {
  with_server(() => {
    expect ask("a", "JOG +z") == "ERR out_of_reach"
    expect ask("b", "STOP") == "OK"
    for burst in bursts {
      _ = send("a", lines_of(only_jogs_move(burst) + [Request.jog_down]))
      wait(100ms)
    }

    expect poll_once_answered().starts_with("OK state=idle x=30000 y=20000 z=8000 ")
    expect ask("a", "JOG -z") == "ERR stopped"
  })
}
