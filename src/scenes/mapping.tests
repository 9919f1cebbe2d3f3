// The map, and what a poll and a move make of it.
import tasks
import server/scenarios { checkpoint, wait, write_bytes }
import ../main {
  Tenths, ask, ask_all, expect_rest, number_in, poll, poll_number, replies_to, the_bull, the_crew,
  wait_till, wait_until_idle, with_server,
}

// ## Mapping

test "a poll gives the hook's position, sway and clearance" with scenarios {
  with_server(() => {
    expect ask("a", "OBSTACLE booth 29000 19000 31000 21000 2500") == "OK"
    expect ask("a", "POLL")
      == "OK state=idle x=30000 y=20000 z=8000 sway_x=0 sway_y=0 clearance=5500 nearest=booth"
        + " load=(none) kg=0 halt=none"
  })
}

test "of two things that are equally near, a poll names the one that was first mapped"
    with scenarios {
  with_server(() => {
    west = "OBSTACLE west 27000 0 28000 40000 9000"
    ask_all([west, "OBSTACLE east 32000 0 33000 40000 9000"])
    expect ask("a", "POLL").contains(" clearance=2000 nearest=west ")
    ask_all(["REMAP OBSTACLE west 26000 0 28000 40000 9000"])
    expect ask("a", "POLL").contains(" clearance=2000 nearest=west ")
    ask_all(["REMOVE west", west])
    expect ask("a", "POLL").contains(" clearance=2000 nearest=east ")
  })
}

test "clients share one map" with scenarios {
  with_server(() => {
    expect ask("a", "OBSTACLE wall 0 0 100 3000 2500") == "OK"
    expect ask("b", "OCCUPIED wall 0 0 100 100") == "ERR name_taken"
    expect ask("b", "REMOVE wall") == "OK"
    expect ask("a", "REMOVE wall") == "ERR unknown_name"
  })
}

test "of the clients that map one name at once, just one succeeds" with scenarios {
  with_server(() => {
    replies = simulate(
      only: [],
      () => tasks.map_index(3, i => ask("client-{i}", "OCCUPIED crew 0 0 100 100")),
    )
    expect replies.sorted() == ["ERR name_taken", "ERR name_taken", "OK"]
  })
}

fn lift_small_bull() {
  expect ask("a", "SCULPTURE bull 30000 20000 500 1500 900") == "OK"
  expect ask("a", "LIFT bull") == "OK"
  wait_until_idle()
}

fn map_obstacles(count: Size) {
  _ = write_bytes("a", List.filled_by(count, i => "OBSTACLE t{i} 0 0 100 100 100\n").join(""), 0s)
  expect replies_to("a", count).all(reply => reply == "OK")
}

test "a name that's in use is taken, even on a full map with a load on the hook" with scenarios {
  with_server(() => {
    map_obstacles(1_999)
    lift_small_bull()
    expect ask("a", "OBSTACLE t7 0 0 1 1 1") == "ERR name_taken"
    expect ask("a", "OBSTACLE bull 0 0 1 1 1") == "ERR name_taken"
    expect ask("a", "OBSTACLE extra 0 0 1 1 1") == "ERR map_full"
  })
}

// ## People who are too close

test "people who are mapped within the allowance are warned of" with scenarios {
  with_server(() => {
    expect ask("a", "OCCUPIED a 30300 19000 31000 21000") == "OK"
    expect ask("a", "OCCUPIED b 30299 19000 31000 21000") == "OK too_close"
    expect ask("a", "OCCUPIED b 30299 19000 31000 21000") == "ERR name_taken"
    expect ask("a", "OBSTACLE c 29000 19000 31000 21000 9000") == "OK"
    expect ask("a", "SCULPTURE d 30000 20000 500 8500 900") == "OK"
  })
}

test "people that the crane can't stop short of are warned of" with scenarios {
  with_server(() => {
    (ahead, reply) = each((1_500, "OK too_close"), (2_500, "OK"))
    lift_small_bull()
    expect ask("a", "GOTO 55000 20000").starts_with("OK ")
    wait(7s)
    x = poll_number("x") + ahead
    expect ask("a", "OCCUPIED crew {x} 19000 {x + 1_000} 21000") == reply
    wait_until_idle()
    expect poll("halt") == "blocked"
  })
}

table Heading | command: Str {
  east        | "GOTO 34000 20000"
  south       | "GOTO 30000 10000"
  slanting    | "GOTO 24000 24000"
  jog         | "JOG +y"
  down        | "JOG -z"
  nowhere     | "POLL"
}

type Offset = Int where -15 <= it <= 15  // in steps of 130 mm

fn position_in(status: Str) -> (Int, Int) { (number_in(status, "x"), number_in(status, "y")) }

// It's judged by polls alone, from the moment of mapping to where the hook comes to rest.
test "OCCUPIED warns just when the load is or will be within its allowance of the people" (
  is_loaded: Bool,
  heading: Heading,
  tenths: Tenths,
  is_stopped: Bool,
  is_remapped: Bool,
  offset: (Offset, Offset),
) with scenarios {
  with_server(() => {
    if is_loaded { lift_small_bull() }
    if is_remapped { expect ask("b", "OCCUPIED crew 0 0 1 1") == "OK" }
    _ = ask("a", heading.command)
    wait(100ms * tenths)
    if is_stopped { expect ask("b", "STOP") == "OK" }
    x = poll_number("x") + 130 * offset.0
    y = poll_number("y") + 130 * offset.1
    words = if is_remapped { "REMAP OCCUPIED" } else { "OCCUPIED" }
    replies = ask("b", "POLL\n{words} crew {x - 200} {y - 200} {x + 200} {y + 200}")
    [status, reply] = replies.lines() else panic("there weren't two replies")
    wait_until_idle()

    (from, to) = (position_in(status), position_in(ask("b", "POLL")))
    gaps = List.filled_by(20_001, i => {
      along_x = from.0 + (to.0 - from.0) * i / 20_000
      along_y = from.1 + (to.1 - from.1) * i / 20_000
      max((along_x - x).abs(), (along_y - y).abs()) - 200 - if is_loaded { 500 } else { 0 }
    })

    // The polls and this line between them are each rounded, which shows on a slant.
    doubt = if heading is :slanting { 3 } else { 0 }
    if gaps.any(gap => gap < 300 - doubt) { expect reply == "OK too_close" }
    if gaps.all(gap => gap >= 300 + doubt) { expect reply == "OK" }
  })
}

test "a crew that's remapped into a move's way brakes it, with a warning if that's too late"
    with scenarios {
  with_server(() => {
    (ahead, reply) = each((1_500, "OK too_close"), (2_500, "OK"))
    ask_all(["OCCUPIED crew 5000 5000 7000 7000"])
    lift_small_bull()
    expect ask("a", "GOTO 55000 20000").starts_with("OK ")
    wait(7s)
    x = poll_number("x") + ahead
    expect ask("b", "REMAP OCCUPIED crew {x} 19000 {x + 1_000} 21000") == reply
    wait_until_idle()
    expect poll("halt") == "blocked" and (poll_number("x") + 800 <= x) == (reply == "OK")
  })
}

test "a load that's too close to people can't move until their area does" with scenarios {
  with_server(() => {
    ask_all([the_bull, "LIFT bull"])
    wait_until_idle()
    expect ask("a", "OCCUPIED crew 30800 19000 32000 21000") == "OK too_close"
    for move in ["JOG -x", "JOG +z", "GOTO 20000 20000", "LOWER"] {
      expect ask("a", move) == "ERR blocked crew"
    }

    expect ask("a", "CARRY bull 20000 20000") == "ERR blocked crew load=bull"
    expect ask("a", "REMAP OCCUPIED crew 30900 19000 32000 21000") == "OK"
    expect ask("a", "JOG +x") == "ERR blocked crew"
    expect ask("a", "LOWER") == "OK"
  })
}

// ## Remapping

test "a remapped crew blocks its new place and not its old, and is on the map once" with scenarios {
  with_server(() => {
    ask_all([the_crew])
    expect ask("a", "GOTO 40000 20000") == "ERR blocked crew"
    expect ask("a", "REMAP OCCUPIED crew 9000 19000 11000 21000") == "OK"
    expect ask("a", "GOTO 10000 20000") == "ERR blocked crew"
    expect ask("a", "GOTO 40000 20000") == "OK z=8000 seconds=14.5 route=40000,20000"
    expect ask("a", "REMOVE crew") == "OK"
    expect ask("a", "REMOVE crew") == "ERR unknown_name"
  })
}

test "routes go by a wall's new height" with scenarios {
  with_server(() => {
    ask_all([the_bull, "OBSTACLE wall 34000 0 34100 40000 2500"])
    expect ask("a", "REMAP OBSTACLE wall 34000 0 34100 40000 3500") == "OK"
    expect ask("a", "PLAN bull 40000 20000") == "OK seconds=74.3 load=bull z=5500 route=40000,20000"
    expect ask("a", "REMAP OBSTACLE wall 34000 0 34100 40000 6001") == "OK"
    expect ask("a", "PLAN bull 40000 20000") == "ERR no_route load=bull"
  })
}

test "a lift goes by a sculpture's new numbers, which stay while it's on the hook" with scenarios {
  with_server(() => {
    ask_all(["SCULPTURE bull 10000 10000 600 1800 5001"])
    expect ask("a", "REMAP SCULPTURE bull 30000 20000 600 2000 1200") == "OK"
    expect ask("a", "LIFT bull") == "OK"
    wait_until_idle()
    expect_rest("x=30000 y=20000 z=2200 ", " load=bull kg=1200 halt=none")

    expect ask("a", "REMAP SCULPTURE bull 30000 20000 600 1800 5001") == "ERR loaded"
    expect_rest("x=30000 y=20000 z=2200 ", " load=bull kg=1200 halt=none")
  })
}

test "a crew that's remapped clear of a move doesn't stop it" with scenarios {
  with_server(() => {
    ask_all(["OCCUPIED crew 5000 5000 7000 7000"])
    began = checkpoint().at
    expect ask("a", "GOTO 50000 20000").starts_with("OK ")
    wait_till(began, 5s)
    for _ in 0..2 {
      expect ask("b", "REMAP OCCUPIED crew 5000 30000 7000 32000") == "OK"
    }

    wait_till(began, 27.2s)
    expect_rest("x=50000 y=20000 ", " halt=none")
  })
}

test "a thing is remapped while the crane is snagged" with scenarios {
  with_server(() => {
    ask_all(["OBSTACLE wall 34000 0 34100 40000 9000", "SNAG 100"])
    expect ask("a", "REMAP OBSTACLE wall 32000 0 32100 40000 9000") == "OK"
    expect poll("state") == "snagged" and poll("clearance") == "2000" and poll("nearest") == "wall"
  })
}

test "only a REMAP corrects a thing, and only one that's mapped as that kind" with scenarios {
  with_server(() => {
    ask_all([the_crew])
    expect ask("a", "REMAP OCCUPIED ghost 0 0 1000 1000") == "ERR unknown_name"
    expect ask("a", "REMAP OBSTACLE crew 39000 19000 41000 21000 100") == "ERR wrong_kind"
    expect ask("a", "OCCUPIED crew 0 0 1000 1000") == "ERR name_taken"
    expect ask("a", "GOTO 40000 20000") == "ERR blocked crew"
  })
}

test "a thing is remapped on a full map, which stays full" with scenarios {
  with_server(() => {
    map_obstacles(2_000)
    expect ask("a", "REMAP OBSTACLE t7 32000 0 32100 40000 9000") == "OK"
    expect poll("clearance") == "2000" and poll("nearest") == "t7"
    expect ask("a", "OBSTACLE extra 0 0 100 100 100") == "ERR map_full"
  })
}

test "however REMAPs race with other clients, each finds the crew on the map" with scenarios {
  with_server(() => {
    ask_all([the_crew])
    commands = [
      "REMAP OCCUPIED crew 39500 19000 41000 21000",
      "REMAP OCCUPIED crew 39000 19000 40500 21000",
      "GOTO 40000 20000",
      the_crew,
    ]
    replies = simulate(only: [], () => tasks.map_index(4, i => ask("client-{i}", commands[i])))
    expect replies == ["OK", "OK", "ERR blocked crew", "ERR name_taken"]
    expect ask("a", "REMOVE crew\nREMOVE crew") == "OK\nERR unknown_name"
  })
}

test "however a REMAP races with a REMOVE, it doesn't bring the crew back" with scenarios {
  with_server(() => {
    ask_all([the_crew])
    commands = ["REMAP {the_crew}", "REMOVE crew"]
    replies = simulate(only: [], () => tasks.map_index(2, i => ask("client-{i}", commands[i])))
    expect replies[0] is "OK" | "ERR unknown_name" and replies[1] == "OK"
    expect ask("a", "REMOVE crew") == "ERR unknown_name"
  })
}
