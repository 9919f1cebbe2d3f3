// These tests run the real main on a simulated network and clock.
import tasks
import server/scenarios { checkpoint, send_sigterm, write_bytes, write_bytes_until }

fn with_server(scenario: fn()) {
  scenarios.run(main, settings: ["--listen", "127.0.0.1:8090"], scenario)
}

// Sends one command on the named connection, which stays open, and returns the reply.
fn ask(connection: Str, command: Str) -> Text {
  reply = write_bytes_until(connection, "{command}\n", 5s, reply => reply.bytes().ends_with("\n"))
  reply.bytes().utf8_lossy().trim()
}

test "clients share one map" with scenarios {
  with_server(() => {
    expect ask("a", "OBSTACLE wall 0 0 100 3000 2500") == "OK"
    expect ask("b", "OCCUPIED wall 0 0 100 100") == "ERR name_taken"
    expect ask("b", "REMOVE wall") == "OK"
    expect ask("a", "REMOVE wall") == "ERR unknown_name"
  })
}

test "of the clients that map one name at once, just one succeeds" with scenarios {
  with_server(() => {
    replies = simulate(
      only: [],
      () => tasks.map_index(3, i => ask("client-{i}", "OCCUPIED crew 0 0 100 100")),
    )
    expect replies.sorted() == ["ERR name_taken", "ERR name_taken", "OK"]
  })
}

test "a bad line closes the connection, and nothing after it is carried out" with scenarios {
  with_server(() => {
    line = each("OBSTACLE wall", "x".repeat(300))
    reply = write_bytes("a", "{line}\nOCCUPIED crew 0 0 1 1\n", 1s)
    expect reply.bytes() == "ERR bad_command\n"
    expect reply.is_closed()
    expect ask("b", "REMOVE crew") == "ERR unknown_name"
  })
}

test "a shutdown doesn't wait for an idle client" with scenarios {
  with_server(() => {
    expect ask("a", "OCCUPIED crew 0 0 1 1") == "OK"
    since = checkpoint()
    send_sigterm()
    expect since.exit_codes() == [0]
    expect checkpoint().at - since.at < 1000
  })
}
