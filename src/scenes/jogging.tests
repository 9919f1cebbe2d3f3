// Jogs, snags, and the lock that keeps a held jog from undoing a STOP or a snag.
import tasks
import server/scenarios { checkpoint, close, wait, write_bytes }
import ../jog { Direction }
import ../main {
  Client, Pause, ask, free_and_reset, hold_jog, poll, poll_number, stop_held_hoist, with_server,
}

// ## Jogs

test "a jog stops when its client goes quiet or hangs up" with scenarios {
  with_server(() => {
    var sent_at = List<Int>()
    for _ in 0..10 {
      sent_at.push(checkpoint().at)
      expect ask("a", "JOG -y") == "OK"
      wait(200ms)
    }

    expect poll("state") == "traveling"
    if each(true, false) { close("a") }
    wait(200ms)
    expect poll("state") == "braking"
    wait(2s)
    expect poll("state") == "idle" and poll("halt") == "jog_timeout"

    // It ran at 200 mm/s until 500 ms after the last command, give or take a tick.
    distance = (sent_at[9] + 500 - sent_at[0]) / 5
    expect (20_000 - poll_number("y") - distance).abs() <= 3
  })
}

test "the load lags as the trolley starts, and any client can stop it" with scenarios {
  with_server(() => {
    expect ask("a", "JOG +x") == "OK"
    wait(200ms)
    expect poll_number("sway_x") < 0
    expect ask("b", "STOP") == "OK"
    expect ask("a", "JOG +x") == "ERR busy"
    wait(3s)
    expect poll("halt") == "stopped" and poll("sway_x") == "0"
  })
}

test "of the clients that jog different ways at once, just one moves the crane" with scenarios {
  with_server(() => {
    ways = ["+x", "-x", "-z"]
    replies = simulate(only: [], () => tasks.map(ways, way => ask("client{way}", "JOG {way}")))
    expect replies.sorted() == ["ERR busy", "ERR busy", "OK"]
  })
}

// ## A STOP while a jog is held

test "a STOP keeps the hoist still while its jog is held" with scenarios {
  with_server(() => {
    z = stop_held_hoist()
    expect poll("state") == "idle" and poll("halt") == "stopped" and poll_number("z") == z
  })
}

test "a STOP brakes the trolley for good while its jog is held" with scenarios {
  with_server(() => {
    hold_jog("a", "+x", 1s, "OK")
    expect ask("b", "STOP") == "OK"
    expect poll("state") == "braking"
    hold_jog("a", "+x", 3.8s, "ERR stopped")
    x = poll("x")
    expect poll("state") == "idle"
    hold_jog("a", "+x", 800ms, "ERR stopped")
    expect poll("x") == x and poll("state") == "idle"
  })
}

test "a jog that has been let go of can be jogged again" with scenarios {
  with_server(() => {
    z = stop_held_hoist()
    wait(500ms)
    expect ask("a", "JOG -z") == "OK"
    expect poll_number("z") < z
  })
}

test "hanging up, another client's jog and a RESET don't end the jog lock" with scenarios {
  with_server(() => {
    _ = stop_held_hoist()
    close("a")
    hold_jog("b", "+y", 1s, "ERR stopped")
    expect ask("b", "RESET") == "OK"
    hold_jog("b", "+y", 1s, "ERR stopped")
  })
}

test "a STOP with no jog held locks nothing" with scenarios {
  with_server(() => {
    expect ask("b", "STOP") == "OK"
    expect ask("a", "JOG -z") == "OK"
  })
}

test "a jog that's being refused is held, so a STOP locks it" with scenarios {
  with_server(() => {
    hold_jog("a", "+z", 1s, "ERR out_of_reach")
    expect ask("b", "STOP") == "OK"
    hold_jog("a", "-z", 1s, "ERR stopped")
    hold_jog("a", "+z", 1s, "ERR stopped")
    expect poll("z") == "8000"
  })
}

test "a GOTO arrives while jogging is locked, and doesn't end the lock" with scenarios {
  with_server(() => {
    _ = stop_held_hoist()
    expect ask("b", "GOTO 32000 20000").starts_with("OK ")
    hold_jog("a", "-z", 10s, "ERR stopped")
    expect ask("b", "POLL").starts_with("OK state=idle x=32000 y=20000 ")
    hold_jog("a", "-z", 1s, "ERR stopped")
  })
}

test "a snag is reported before the jog lock, which outlasts it" with scenarios {
  with_server(() => {
    z = stop_held_hoist()
    expect ask("b", "SNAG 50") == "OK"
    hold_jog("a", "-z", 1s, "ERR snagged")
    expect ask("b", "SNAG 0") == "OK" and ask("b", "RESET") == "OK"
    hold_jog("a", "-z", 1s, "ERR stopped")
    expect poll_number("z") == z
  })
}

test "a sculpture is lifted and set down while jogging is locked" with scenarios {
  with_server(() => {
    expect ask("b", "SCULPTURE bull 30000 20000 600 7000 900") == "OK"
    _ = stop_held_hoist()
    expect ask("b", "LIFT bull") == "OK"
    hold_jog("a", "-z", 6s, "ERR stopped")
    expect poll("load") == "bull" and ask("b", "LOWER") == "OK"
    hold_jog("a", "-z", 2s, "ERR stopped")
    expect poll("load") == "(none)" and poll("z") == "7000"
  })
}

test "however a STOP races with two clients' jogs, the hoist stays stopped" with scenarios {
  with_server(() => {
    hold_jog("a", "-z", 1s, "OK")
    commands = ["JOG -z", "STOP", "JOG -z"]
    replies = simulate(only: [], () => tasks.map_index(3, i => ask("client-{i}", commands[i])))
    expect replies[1] == "OK"
    z = poll("z")
    hold_jog("a", "-z", 1s, "ERR stopped")
    expect poll("z") == z
  })
}

// ## Snags

test "a snag stops the hoist until it's freed and reset" with scenarios {
  with_server(() => {
    expect ask("a", "JOG -z") == "OK"
    expect ask("b", "SNAG -40") == "OK"
    z = poll("z")
    expect poll("state") == "snagged" and poll("halt") == "snag" and poll("kg") == "-40"
    expect ask("a", "RESET") == "ERR snagged"
    expect ask("b", "SNAG 0") == "OK"
    expect ask("a", "JOG -z") == "ERR snagged"
    expect ask("a", "GOTO 1000 1000") == "ERR snagged"
    expect ask("a", "RESET") == "OK"
    expect poll("state") == "idle" and poll("z") == z
    expect ask("a", "JOG -z") == "OK"
  })
}

// The commands are sent together, so no tick comes between them.
test "a snag counts from the moment that it happens, however soon it's freed" with scenarios {
  with_server(() => {
    expect ask("a", "JOG -z") == "OK"
    expect ask("b", "SNAG 50\nJOG -z\nSNAG 0\nJOG -z") == "OK\nERR snagged\nOK\nERR snagged"
    expect poll("state") == "snagged" and poll("halt") == "snag"
  })
}

test "a RESET that ends a snag doesn't restart a jog that's still held" with scenarios {
  with_server(() => {
    if each(true, false) {
      hold_jog("a", "-z", 1s, "OK")
      expect ask("b", "RESET") == "OK"
      hold_jog("a", "-z", 1s, "OK")
    }

    expect ask("b", "SNAG 100") == "OK"
    z = poll("z")
    hold_jog("a", "-z", 1s, "ERR snagged")
    free_and_reset()
    hold_jog("a", "-z", 2s, "ERR stopped")
    expect poll("z") == z
    wait(400ms)
    expect ask("a", "JOG -z") == "OK"
  })
}

test "a RESET that comes after the jog was let go of locks nothing" with scenarios {
  with_server(() => {
    expect ask("b", "SNAG 100") == "OK"
    hold_jog("a", "-z", 1s, "ERR snagged")
    wait(500ms)
    free_and_reset()
    expect ask("a", "JOG -z") == "OK"
  })
}

test "other moves are accepted while a RESET has jogging locked" with scenarios {
  with_server(() => {
    expect ask("b", "SNAG 100") == "OK"
    hold_jog("a", "-z", 1s, "ERR snagged")
    free_and_reset()
    expect ask("b", "GOTO 32000 20000").starts_with("OK ")
    hold_jog("a", "-z", 6s, "ERR stopped")
    expect poll("x") == "32000"
  })
}

// ## Any order of jogs and stops

type Act = jog(Direction) | stop | pause(Pause) | hang_up | go_to | snag | free | reset

// When each JOG and STOP was sent, in ms, and whether the crane needs a RESET. A RESET that ends a
// snag counts as a STOP here.
type Session { jogs: List<Int> = [], stops: List<Int> = [], is_snagged: Bool = false }

// Whether there's a STOP after which jogging has never been let go of for 500 ms.
fn Session.is_stopped(self, now: Int) -> Bool {
  @stops.any(stop => {
    moments = [stop] + @jogs.filter(jog => jog > stop) + [now]
    moments.all(moment => @jogs.any(jog => jog < moment and moment - jog < 500))
  })
}

// Sends a JOG between two polls, all at one moment, and judges its reply and what it did.
fn Session.jog(edit self, client: Str, direction: Direction) {
  now = checkpoint().at
  replies = ask(client, "POLL\nJOG {direction.word}\nPOLL")
  [before, reply, after] = replies.lines() else panic("there weren't three replies")
  is_at_top = direction is :up and before.contains(" z=8000 ")
  if @is_snagged {
    expect reply == "ERR snagged"
  } else if @is_stopped(now) {
    expect reply == "ERR stopped"
  } else if before.contains("state=idle") {
    expect reply == if is_at_top { "ERR out_of_reach" } else { "OK" }
  } else {
    expect reply == "OK" or reply == "ERR busy"
  }

  expect reply == "OK" or after == before
  @jogs.push(now)
}

fn Session.act(edit self, client: Str, act: Act) {
  match act {
    :jog(direction) => @jog(client, direction)
    :stop => {
      @stops.push(checkpoint().at)
      expect ask(client, "STOP") == "OK"
    }
    :pause(pause) => wait(pause.time)
    :hang_up => {
      _ = write_bytes(client, "", 0s)  // It may not be connected.
      close(client)
    }
    :go_to => _ = ask(client, "GOTO 30100 20000")
    :snag => {
      expect ask(client, "SNAG 50") == "OK"
      @is_snagged = true
    }
    :free => {
      expect ask(client, "SNAG 0") == "OK"
      if @is_snagged { @stops.push(checkpoint().at) }
      expect ask(client, "RESET") == "OK"
      @is_snagged = false
    }
    :reset => expect ask(client, "RESET") == if @is_snagged { "ERR snagged" } else { "OK" }
  }
}

test "after a STOP or a snag no JOG is accepted until it's let go of, and then a safe one is" (
  rounds: List<(List<(Client, Act)>, Client, Direction)>,
) with scenarios {
  with_server(() => {
    var session = Session {}
    for (acts, jogger, direction) in rounds {
      for (client, act) in acts { session.act(client.name, act) }
      session.jog(jogger.name, direction)
    }
  })
}

test "a jog is accepted after a STOP and a long silence" with scenarios {
  with_server(() => {
    var session = Session {}
    session.jog("operator", :plus_y)
    session.act("spotter", :stop)
    wait(1m)
    session.jog("operator", :plus_y)
  })
}
