// CARRY and PLAN.
import tasks
import server/scenarios { checkpoint, close, wait, write_bytes }
import ../main {
  SlowPlanning, ask, ask_all, expect_rest, field_of, hold_jog, poll, poll_number, replies_to, send,
  stop_held_hoist, the_bull, wait_till, wait_until_idle, with_server,
}
import ../planning { Planning }

// ## Carrying

test "the README's example runs as it's shown" with scenarios {
  with_server(() => {
    wall = "OBSTACLE wall 34000 0 34100 40000 2500"
    crew = "OCCUPIED crew 36000 18000 37000 21000"
    expect ask("a", "{wall}\n{crew}\n{the_bull}\nCARRY bull 40000 20000")
      == "OK\nOK\nOK\nOK seconds=77.0 load=bull z=4500 route=35099,21901;37901,21901;40000,20000"
    wait(80s)
    expect ask("a", "POLL")
      == "OK state=idle x=40000 y=20000 z=1800 sway_x=0 sway_y=0 clearance=0 nearest=bull"
        + " load=(none) kg=0 halt=none"
  })
}

test "a PLAN changes nothing, and a CARRY is one move that ends when both said" with scenarios {
  with_server(() => {
    ask_all([
      "OBSTACLE wall 34000 0 34100 40000 2500",
      "OCCUPIED crew 36000 18000 37000 21000",
      the_bull,
    ])
    before = ask("b", "POLL")
    reply = ask("a", "PLAN bull 40000 20000")
    seconds = field_of(reply, "seconds")
    expect reply
      == "OK seconds={seconds} load=bull z=4500 route=35099,21901;37901,21901;40000,20000"
    expect seconds.to_float() is some(time) and (time - 76.9).abs() <= 0.2
    expect ask("b", "POLL") == before

    began = checkpoint().at
    expect ask("a", "CARRY bull 40000 20000") == reply
    while checkpoint().at - began < 30_000 { expect poll("state") != "idle" }
    expect ask("a", "LOWER") == "ERR busy"
    while checkpoint().at - began < 76_900 { expect poll("state") != "idle" }
    wait(100ms)
    expect_rest("x=40000 y=20000 z=1800 ", " load=(none) kg=0 halt=none")
  })
}

fn map_pair() {
  ask_all(["SCULPTURE a 30000 20000 500 1500 900", "SCULPTURE b 34000 20000 500 1500 900"])
}

const the_shift = "CARRY a 34000 20000 b 38000 20000"

const shift_routes = " load=b z=1700 route=38000,20000 load=a z=1700 route=34000,20000"

// Maps the pair and sends the shift. Returns when that was, in ms.
fn begin_shift() -> Int {
  map_pair()
  began = checkpoint().at
  expect ask("a", the_shift) == "OK seconds=84.6{shift_routes}"
  began
}

fn expect_shifted() {
  wait_until_idle()
  expect_rest("x=34000 y=20000 z=1500 ", " load=(none) kg=0 halt=none")
  expect ask("b", the_shift) == "OK seconds=0.0"
}

test "a list is put in order, polls say how far it has got, and it outlasts its client"
    with scenarios {
  with_server(() => {
    began = begin_shift()
    close("a")
    wait_till(began, 10s)
    expect ask("b", "POLL").ends_with(" load=(none) kg=0 halt=none carry=b left=1")
    wait_till(began, 75s)
    expect ask("b", "POLL").ends_with(" load=a kg=900 halt=none carry=a left=0")
    expect_shifted()
  })
}

test "a list runs while jogging is locked, and other moves are refused meanwhile" with scenarios {
  with_server(() => {
    map_pair()
    _ = stop_held_hoist()
    expect ask("b", the_shift).ends_with(shift_routes)
    hold_jog("a", "-z", 50s, "ERR stopped")
    wait(1s)
    for move in ["JOG -z", "GOTO 1000 1000", "LIFT a", "LOWER", the_shift, "PLAN a 9000 9000"] {
      expect ask("b", move) == "ERR busy"
    }

    expect_shifted()
  })
}

test "of the clients that send a list at once, just one gets its way"
    with scenarios, Planning = SlowPlanning {} {
  with_server(() => {
    ask_all(["SCULPTURE a 30000 2000 500 1500 900"])
    xs = [27_000, 28_000, 29_000]
    replies = simulate(only: [], () => tasks.map(xs, x => ask("client-{x}", "CARRY a {x} 2000")))
    expect replies.count(reply => reply == "ERR busy") == 2
    winner = replies.find_where(reply => reply.starts_with("OK ")) else panic("nobody won")
    wait_until_idle()
    expect poll_number("x") == xs[winner] and poll("halt") == "none"
  })
}

// ## Refusals

test "a refused list names the sculpture, and moves nothing" with scenarios {
  with_server(() => {
    ask_all([
      the_bull,
      "OBSTACLE plinth 40899 19000 42000 21000 500",
      "SCULPTURE anvil 10000 10000 500 1000 5001",
    ])
    before = ask("b", "POLL")
    word = each("CARRY", "PLAN")
    expect ask("a", "{word} bull 40000 20000") == "ERR blocked plinth load=bull"
    expect ask("a", "{word} bull 40000 20000 anvil 12000 10000") == "ERR too_heavy load=anvil"
    expect ask("a", "{word} ghost 5000 5000 plinth 9000 5000") == "ERR unknown_name load=ghost"
    expect ask("a", "{word} bull 899 20000") == "ERR out_of_reach load=bull"
    expect ask("a", "PLAN anvil 10000 10000 bull 39999 20000")
      == "OK seconds=52.7 load=bull z=2000 route=39999,20000"
    expect ask("b", "POLL") == before
  })
}

test "sculptures can't swap places, or share one" with scenarios {
  with_server(() => {
    map_pair()
    expect ask("a", "PLAN a 34000 20000 b 30000 20000") == "ERR blocked b load=a"
    expect ask("a", "PLAN a 30000 24000 b 30000 24000") == "ERR blocked a load=b"
  })
}

test "a list's first refusals are those of a GOTO, even with nothing to carry" with scenarios {
  with_server(() => {
    map_pair()
    line = "{each("CARRY", "PLAN")} {each("ghost 1 2", "b 34000 20000")}"
    expect ask("a", "LIFT a") == "OK" and ask("a", line) == "ERR busy"
    wait_until_idle()
    expect ask("a", line) == "ERR loaded"
    expect ask("a", "SNAG 100") == "OK" and ask("a", line) == "ERR snagged"
  })
}

// ## Halts

test "a halt ends a list with the load on the hook, and the same line finishes the job"
    with scenarios {
  with_server(() => {
    (commands, halt) = each(("STOP", "stopped"), ("SNAG 100\nSNAG 0\nRESET", "snag"))
    wait_till(begin_shift(), 40s)
    expect ask("b", commands).lines().all(reply => reply == "OK")
    expect ask("b", "POLL").ends_with(" halt={halt} carry=b left=1")
    wait_until_idle()
    x = poll("x")
    wait(1m)
    expect_rest("x={x} y=20000 z=1700 ", " load=b kg=900 halt={halt}")

    expect ask("a", "CARRY a 20000 20000") == "ERR loaded"
    reply = ask("a", the_shift)
    expect reply == "OK seconds={field_of(reply, "seconds")}{shift_routes}"
    expect_shifted()
  })
}

test "people on the current carry's spot stop the hook at once" with scenarios {
  with_server(() => {
    wait_till(begin_shift(), 10s)
    replies = ask("b", "POLL\nOCCUPIED crew 38000 19000 39000 21000")
    expect replies.ends_with("\nOK")
    place = "x=34000 y=20000 z={field_of(replies, "z")} "
    expect_rest(place, " load=(none) kg=0 halt=blocked")
    expect ask("a", the_shift) == "ERR blocked b load=a"
    expect ask("a", "PLAN b 38000 20000") == "ERR blocked crew load=b"

    // With nothing to carry, not even the halt changes.
    expect ask("a", "CARRY a 30000 20000") == "OK seconds=0.0"
    expect_rest(place, " halt=blocked")
  })
}

test "people in the way of a later carry end the list only if they're there at its turn"
    with scenarios {
  with_server(() => {
    began = begin_shift()
    wait_till(began, 10s)
    expect ask("b", "OCCUPIED crew 29000 19000 31000 21000") == "OK"
    if each(true, false) {
      wait_till(began, 20s)
      expect ask("b", "REMOVE crew") == "OK"
      expect_shifted()
    } else {
      wait_till(began, 49s)
      expect_rest("x=38000 y=20000 z=1500 ", " load=(none) kg=0 halt=blocked")
    }
  })
}

test "a sculpture whose weight has changed is never lifted" with scenarios {
  with_server(() => {
    began = begin_shift()
    wait_till(began, 10s)
    ask_all(["REMOVE a", "SCULPTURE a 30000 20000 500 1500 4000"])
    while checkpoint().at - began < 72_000 { expect poll("load") != "a" }
    expect_rest("", " load=(none) kg=0 halt=lift_refused")
    expect ask("a", "PLAN b 38000 20000") == "OK seconds=0.0"
  })
}

test "a later carry whose sculpture is changed and whose way is blocked halts as lift_refused"
    with scenarios {
  with_server(() => {
    map_pair()
    expect ask("a", "CARRY a 26000 20000 b 38000 20000")
      == "OK seconds=77.6 load=a z=1700 route=26000,20000 load=b z=1700 route=38000,20000"
    wait(5s)
    ask_all(["REMAP SCULPTURE b 34000 20000 500 1500 901", "OCCUPIED crew 38000 19000 39000 21000"])
    expect poll("state") != "idle" and poll("halt") == "none"
    wait_until_idle()
    expect_rest("x=26000 y=20000 z=1500 ", " load=(none) kg=0 halt=lift_refused")
  })
}

test "however a list races with people on its spot, it lifts nothing" with scenarios {
  with_server(() => {
    map_pair()
    commands = [the_shift, "OCCUPIED crew 38000 19000 39000 21000"]
    replies = simulate(only: [], () => tasks.map_index(2, i => ask("client-{i}", commands[i])))
    is_accepted = replies[0] == "OK seconds=84.6{shift_routes}"
    expect is_accepted or replies[0] is "ERR blocked b load=a" | "ERR blocked crew load=b"
    wait(5s)
    expect_rest("x=300", " load=(none) kg=0 halt={if is_accepted { "blocked" } else { "none" }}")
  })
}

// ## While a list is planned

// The shift takes 8 s to plan.
test "anyone's STOP ends a list's planning, and refuses one that's waiting"
    with scenarios, Planning = SlowPlanning {} {
  with_server(() => {
    map_pair()
    before = ask("b", "POLL")
    line = each(the_shift, the_shift.replace("CARRY", "PLAN"))
    expect send("a", "{line}\n{line}") == ""
    wait(each(1s, 3s, 7s))
    expect ask("b", "POLL") == before
    stopper = each("a", "spotter")
    _ = send(stopper, "STOP")
    replies = write_bytes("a", "", 20ms).bytes().utf8_lossy()
    expect replies == "ERR interrupted\n".repeat(2) + if stopper == "a" { "OK\n" } else { "" }
    wait(10s)
    expect ask("b", "POLL") == before
  })
}

test "a list is answered for the map as it is once it has been planned"
    with scenarios, Planning = SlowPlanning {} {
  with_server(() => {
    map_pair()
    (change, reply) = each(
      ("OCCUPIED crew 29000 19000 29500 21000", "ERR blocked crew load=a"),
      ("REMOVE a", "ERR unknown_name load=a"),
      ("REMOVE a\nSCULPTURE a 30000 20000 500 1500 901", "ERR interrupted"),
      ("OCCUPIED crew 0 0 1 1", "OK seconds=84.6{shift_routes}"),
    )
    expect send("a", each(the_shift, the_shift.replace("CARRY", "PLAN"))) == ""
    _ = ask("b", change)
    expect replies_to("a", 1) == [reply]
  })
}

test "what's being planned is answered for the map as a REMAP has left it"
    with scenarios, Planning = SlowPlanning {} {
  with_server(() => {
    map_pair()
    ask_all(["OCCUPIED crew 0 0 1 1"])
    (command, change, reply) = each(
      ("GOTO 40000 20000", "OCCUPIED crew 36000 0 36001 40000", "ERR blocked crew"),
      (the_shift, "OCCUPIED crew 29000 19000 29500 21000", "ERR blocked crew load=a"),
      (the_shift, "SCULPTURE a 30000 20000 500 1500 901", "ERR interrupted"),
      (the_shift, "SCULPTURE a 30000 20000 500 1500 5001", "ERR too_heavy load=a"),
      (the_shift, "SCULPTURE a 30000 20000 500 1500 900", "OK seconds=84.6{shift_routes}"),
    )
    expect send("a", command) == ""
    expect ask("b", "REMAP {change}") == "OK"
    expect replies_to("a", 1) == [reply]
  })
}
