// GOTO, LIFT and LOWER.
import tasks
import server/scenarios { checkpoint, wait }
import ../main {
  ask, ask_all, expect_rest, field_of, hold_jog, number_in, poll, poll_number, the_bull,
  wait_until_idle, with_server,
}

// ## Routes

test "a GOTO gives its route, and arrives when it said that it would" with scenarios {
  with_server(() => {
    expect ask("a", "OCCUPIED crew 34000 0 36000 22000") == "OK"
    expect ask("a", "GOTO 35000 5000") == "ERR blocked crew"
    expect ask("a", "GOTO 40000 20000")
      == "OK z=8000 seconds=20.1 route=33699,22301;36301,22301;40000,20000"
    expect ask("b", "GOTO 1000 1000") == "ERR busy"
    wait(19.7s)
    expect poll("state") == "traveling"
    wait(200ms)
    expect ask("a", "POLL").starts_with("OK state=idle x=40000 y=20000 z=8000 ")
  })
}

test "of the clients that send a GOTO at once, just one gets its way" with scenarios {
  with_server(() => {
    xs = [27_000, 28_000, 29_000]
    replies = simulate(only: [], () => tasks.map(xs, x => ask("client-{x}", "GOTO {x} 20000")))
    expect replies.count(reply => reply == "ERR busy") == 2
    winner = replies.find_where(reply => reply.starts_with("OK ")) else panic("nobody won")
    wait(10s)
    expect poll_number("x") == xs[winner]
  })
}

test "an area that's mapped during a GOTO is never crossed" with scenarios {
  with_server(() => {
    commands = ["GOTO 40000 20000", "OCCUPIED crew 34000 0 36000 40000"]
    replies = simulate(only: [], () => tasks.map_index(2, i => ask("client-{i}", commands[i])))
    expect replies[1] == "OK"
    wait(30s)
    expect poll("state") == "idle" and poll_number("x") < 30_100
  })
}

test "a GOTO or a CARRY to where the hook already is has an empty route" with scenarios {
  with_server(() => {
    expect ask("a", "GOTO 30000 20000") == "OK z=8000 seconds=0.0 route="
    wait_until_idle()
    ask_all([the_bull, "LIFT bull"])
    wait_until_idle()
    expect ask("a", "CARRY bull 30000 20000") == "OK seconds=0.8 load=bull z=2000 route="
    wait_until_idle()
    expect_rest("x=30000 y=20000 z=1800 ", " load=(none) kg=0 halt=none")
  })
}

// ## Loads

test "a sculpture is lifted, carried over a wall and set down" with scenarios {
  with_server(() => {
    expect ask("a", "OBSTACLE wall 34000 0 34100 40000 2500") == "OK"
    expect ask("a", "SCULPTURE bull 28000 20000 600 1800 900") == "OK"
    expect ask("a", "LIFT bull") == "ERR not_above"
    expect ask("a", "GOTO 28000 20000").starts_with("OK ")
    wait_until_idle()
    expect ask("a", "LIFT bull") == "OK"
    wait_until_idle()
    expect poll("load") == "bull" and poll("z") == "2000" and poll("clearance") == "200"

    expect ask("a", "GOTO 38000 22000").starts_with("OK z=4500 ")
    while poll("state") != "idle" { expect poll_number("clearance") >= 200 }
    expect poll_number("sway_x").abs() <= 3 and poll_number("sway_y").abs() <= 3
    expect ask("a", "LOWER") == "OK"
    wait_until_idle()
    expect ask("a", "POLL")
      == "OK state=idle x=38000 y=22000 z=1800 sway_x=0 sway_y=0 clearance=0 nearest=bull"
        + " load=(none) kg=0 halt=none"
  })
}

// Lifts a totem, and sends it over a wall. Returns the reply to that GOTO.
fn carry_totem(height: Int, wall_height: Int) -> Text {
  expect ask("a", "SCULPTURE totem 30000 20000 400 {height} 900") == "OK"
  expect ask("a", "LIFT totem") == "OK"
  wait_until_idle()
  expect ask("a", "OBSTACLE wall 34000 0 34100 40000 {wall_height}") == "OK"
  ask("a", "GOTO 40000 20000")
}

test "a load that's 2 m tall isn't slowed for its height" with scenarios {
  with_server(() => {
    expect carry_totem(2_000, 5_300) == "OK z=7500 seconds=36.4 route=40000,20000"
  })
}

test "a tall load's foot stays within its allowance, and it arrives on time" with scenarios {
  with_server(() => {
    reply = carry_totem(6_000, 1_800)
    began = checkpoint().at - 100
    seconds = field_of(reply, "seconds").to_float() else panic("the time isn't a number")
    expect reply.starts_with("OK z=8000 ") and reply.ends_with(" route=40000,20000")
    expect seconds <= 43.0

    loop {
      elapsed = F64(checkpoint().at - began) / 1_000.0
      status = ask("a", "POLL")
      expect number_in(status, "sway_x").abs() <= 171
      if field_of(status, "state") == "idle" {
        expect (elapsed - seconds).abs() < 0.2 and field_of(status, "x") == "40000"
        break
      }
    }
  })
}

test "a refused LIFT or LOWER says why, and moves nothing" with scenarios {
  with_server(() => {
    expect ask("a", "OBSTACLE booth 0 0 100 100 2500") == "OK"
    expect ask("a", "SCULPTURE bull 30000 20000 600 7000 5001") == "OK"
    before = ask("a", "POLL")
    expect ask("a", "LIFT bull") == "ERR too_heavy"
    expect ask("a", "LIFT booth") == "ERR not_a_sculpture"
    expect ask("a", "LOWER") == "ERR not_loaded"
    expect ask("a", "POLL") == before

    expect ask("a", "REMOVE bull") == "OK"
    expect ask("a", "SCULPTURE bull 30000 20000 600 7000 5000") == "OK"
    expect ask("a", "LIFT bull") == "OK"
    wait_until_idle()
    expect poll("kg") == "5000" and ask("a", "LIFT bull") == "ERR loaded"
  })
}

test "however a STOP races with a LOWER, the load is on the hook or on the floor" with scenarios {
  with_server(() => {
    expect ask("a", "SCULPTURE bull 30000 20000 600 7000 900") == "OK"
    expect ask("a", "LIFT bull") == "OK"
    wait_until_idle()
    expect ask("a", "LOWER") == "OK"
    wait(each(680ms, 690ms, 700ms))  // A LOWER takes 800 ms, and its command took 100.
    commands = ["STOP", "SCULPTURE bull 1000 1000 1 1 1", "POLL"]
    replies = simulate(only: [], () => tasks.map_index(3, i => ask("client-{i}", commands[i])))
    expect replies[0] == "OK" and replies[1] == "ERR name_taken"

    wait(5s)
    if poll("load") == "bull" {
      expect poll("halt") == "stopped" and poll_number("z") > 7_000
    } else {
      expect poll("halt") == "none" and poll("z") == "7000" and poll("nearest") == "bull"
    }
  })
}

// ## A sculpture around the empty hook

const taller_bull = "REMAP SCULPTURE bull 32000 20000 600 2000 1200"

// Sets the bull down, and then remaps it with its top above the hook.
fn correct_bull() {
  ask_all([the_bull])
  expect ask("a", "CARRY bull 32000 20000").starts_with("OK ")
  wait_until_idle()
  expect poll("z") == "1800" and ask("a", taller_bull) == "OK"
  expect ask("a", "JOG +x") == "ERR blocked bull" and ask("a", "JOG -z") == "ERR blocked bull"
  expect ask("a", "LIFT bull") == "ERR not_above"
}

test "the hook is jogged up out of a sculpture, even if that's remapped on the way" with scenarios {
  with_server(() => {
    correct_bull()
    hold_jog("a", "+z", 1s, "OK")
    expect ask("b", taller_bull) == "OK"
    hold_jog("a", "+z", 4s, "OK")
    expect poll_number("z") > 2_200
  })
}

test "a GOTO begins by rising out of a sculpture that's around the hook" with scenarios {
  with_server(() => {
    correct_bull()
    expect ask("a", "GOTO 30000 20000") == "OK z=2200 seconds=9.4 route=30000,20000"
    expect ask("b", taller_bull) == "OK"
    wait_until_idle()
    expect_rest("x=30000 y=20000 z=2200 ", " halt=none")
  })
}

test "a carry begins by rising out of a sculpture, even the one that it's for" with scenarios {
  with_server(() => {
    correct_bull()
    reply = ask("a", "PLAN bull 30000 20000")
    expect reply.starts_with("OK ") and ask("a", "CARRY bull 30000 20000") == reply
    expect ask("b", taller_bull) == "OK"
    wait_until_idle()
    expect_rest("x=30000 y=20000 z=2000 ", " halt=none")
  })
}

test "people and obstacles keep the hook from rising out of a sculpture" with scenarios {
  with_server(() => {
    correct_bull()
    (line, reply) = each(
      ("OCCUPIED crew 32100 19000 33000 21000", "OK too_close"),
      ("OBSTACLE crew 32100 19000 33000 21000 1801", "OK"),
    )
    expect ask("b", line) == reply
    expect ask("a", each("JOG +z", "GOTO 30000 20000")) == "ERR blocked crew"
  })
}

test "the hook rises in a sculpture that it can't get over, but doesn't travel" with scenarios {
  with_server(() => {
    correct_bull()
    expect ask("a", "REMAP SCULPTURE bull 32000 20000 600 {each(7_801, 9_000)} 1200") == "OK"
    expect ask("a", "GOTO 30000 20000") == "ERR blocked bull"
    expect ask("a", "JOG +z") == "OK"
  })
}
