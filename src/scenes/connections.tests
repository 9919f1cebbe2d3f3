// The options, the lines that are accepted, and how long a connection lasts.
import server/scenarios { checkpoint, send_sigterm, wait, write_bytes }
import ../main { SlowPlanning, ask, ask_all, field_of, poll, the_crew, with_server }
import ../planning { Planning }

// ## Starting and ending

test "the options give the hall's size and the crane's capacity" with scenarios {
  with_server("--length 10001 --width 8000 --height 3000 --capacity 100", () => {
    expect ask("a", "POLL").contains(" x=5000 y=4000 z=2000 ")
    expect ask("a", "SCULPTURE a 5000 4000 100 500 101") == "OK"
    expect ask("a", "LIFT a") == "ERR too_heavy"
    expect ask("a", "GOTO 9702 4000") == "ERR out_of_reach"
    expect ask("a", "GOTO 9701 4000") == "OK z=2000 seconds=7.9 route=9701,4000"
  })
}

test "a shutdown doesn't wait for an idle client" with scenarios {
  with_server(() => {
    expect ask("a", "OCCUPIED crew 0 0 1 1") == "OK"
    since = checkpoint()
    send_sigterm()
    expect since.exit_codes() == [0]
    expect checkpoint().at - since.at < 1000
  })
}

// ## Lines

test "a bad line closes the connection, and nothing after it is carried out" with scenarios {
  with_server(() => {
    line = each("OBSTACLE wall", "x".repeat(300))
    reply = write_bytes("a", "{line}\nOCCUPIED crew 0 0 1 1\n", 1s)
    expect reply.bytes() == "ERR bad_command\n"
    expect reply.is_closed()
    expect ask("b", "REMOVE crew") == "ERR unknown_name"
  })
}

test "a blank line or a lower-case stop closes the connection, and stops nothing" with scenarios {
  with_server(() => {
    expect ask("a", "GOTO 50000 20000").starts_with("OK ")
    reply = write_bytes("b", each("\nSTOP\n", "stop\n"), 1s)
    expect reply.bytes() == "ERR bad_command\n" and reply.is_closed()
    expect poll("halt") == "none"
  })
}

test "a STOP may end in CR LF, or have spaces on either side" with scenarios {
  with_server(() => {
    expect ask("a", "GOTO 50000 20000").starts_with("OK ")
    expect ask("b", each("STOP\r", " STOP", "STOP ", "  STOP  ")) == "OK"
    expect poll("halt") == "stopped"
  })
}

test "a radius may be 25 m and a pull a million kg, and no more" with scenarios {
  with_server(() => {
    ask_all(["SCULPTURE disc 30000 30000 25000 100 1", "SNAG -1000000"])
    expect poll("state") == "snagged" and poll("kg") == "-1000000"
    expect poll("clearance") == "7900" and poll("nearest") == "disc"
    expect ask("a", "SCULPTURE wider 30000 30000 25001 100 1") == "ERR bad_command"
    expect ask("b", "SNAG 1000001") == "ERR bad_command"
  })
}

test "a REMAP is followed by one whole command to map a thing, in 256 bytes" with scenarios {
  with_server(() => {
    ask_all([the_crew, "REMAP {the_crew}".pad_end(256)])
    line = each(
      "REMAP",
      "REMAP POLL",
      "REMAP REMOVE crew",
      "REMAP OCCUPIED crew 1 2 3",
      "REMAP REMAP OCCUPIED crew 1 2 3 4",
      "REMAP SCULPTURE bull 30000 20000 600 1800 0",
      "REMAP {the_crew}".pad_end(257),
    )
    reply = write_bytes("a", "{line}\n", 1s)
    expect reply.bytes() == "ERR bad_command\n" and reply.is_closed()
  })
}

test "a list has 1 to 20 different names, each with a spot, and only a list may be a long line"
    with scenarios {
  with_server(() => {
    too_many = List.filled_by(21, i => "s{i} 1 2").join(" ")
    line = each(
      "CARRY\n",
      "PLAN a 1 2 b 3\n",
      "CARRY a 1 2 a 3 4\n",
      "CARRY {too_many}\n",
      "CARRY a 1 2{" ".repeat(5_200)}",
      "POLL{" ".repeat(300)}",
    )
    reply = write_bytes("a", line, 1s)
    expect reply.bytes() == "ERR bad_command\n" and reply.is_closed()
  })
}

test "a list may have 20 of the longest names, and come in pieces" with scenarios {
  with_server("--length 1000000 --width 1000000", () => {
    var line = "PLAN", carries = ""
    for i in 0..20 {
      (name, x) = ("{Char(u8('a' + i))}".repeat(64), 500_000 + 3_000 * i)
      expect ask("a", "SCULPTURE {name} {x} 500000 500 1500 900") == "OK"
      line.add(" {name} {x} 504000")
      carries.add(" load={name} z=1700 route={x},504000")
    }

    cut = each(0, 3, 256, 1_000)
    _ = write_bytes("a", line[..cut], 1s)
    reply = ask("a", line[cut..])
    expect reply == "OK seconds={field_of(reply, "seconds")}{carries}"
  })
}

// ## Silent clients

fn connect(connection: Str) { _ = write_bytes(connection, "", 1ms) }

fn is_open(connection: Str) -> Bool { not write_bytes(connection, "", 1ms).is_closed() }

test "a spotter's STOP stops the crane after 11 hours of silence" with scenarios {
  with_server(() => {
    connect("a")
    connect("b")
    wait(11h)
    expect ask("a", "GOTO 59000 20000").starts_with("OK ")
    wait(5s)
    expect ask("b", "STOP") == "OK"
    wait(5s)
    expect poll("state") == "idle" and poll("halt") == "stopped"

    wait(12h)
    expect not is_open("a") and not is_open("b")
  })
}

test "a client may be silent for 12 hours between commands, and for a minute in the middle of one"
    with scenarios, Planning = SlowPlanning {} {
  with_server(() => {
    commands = each("", "POLL\n", "JOG -z\nLOWER\n", "GOTO 0 20000\n")
    (begun, rest, limit) = each(("", "STOP", 12h), ("ST", "OP", 1m))
    for client in ["a", "b"] { _ = write_bytes(client, "{commands}{begun}", 3s) }
    wait(limit / 2)
    expect ask("spotter", "STOP") == "OK"  // This has the server look at every connection.
    wait(limit / 2 - 10s)
    expect is_open("b") and ask("a", rest) == "OK"

    // Each command begins the time again.
    wait(20s)
    expect is_open("a") and not is_open("b")
  })
}

test "a client that has read nothing for a minute is cut off, once its lines are carried out"
    with scenarios {
  with_server(() => {
    _ = write_bytes("a", "{"POLL\n".repeat(5_000)}OCCUPIED crew 0 0 1 1\nREMOVE crew", 0s)
    wait(50s)
    expect ask("b", "REMOVE crew") == "ERR unknown_name"
    wait(20s)
    expect ask("b", "REMOVE crew") == "OK" and not is_open("a")
  })
}
