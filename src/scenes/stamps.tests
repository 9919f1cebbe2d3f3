// Which of two clients' commands came first, as ../stamp.stet explains.
import net
import server/scenarios { checkpoint, wait }
import ../main {
  Pause, SlowPlanning, Tenths, ask, free_and_reset, poll, the_bull, wait_till, with_server,
}
import ../planning { Planning }

// A named connection takes 100 ms over each reply, and can't read just some of them. These tests
// need a client that takes no time, and reads only when it's told to. It connects when it first
// writes.
type RawClient { connection: net.Conn? = none, replies_owed: Int = 0 }

fn RawClient.socket(edit self) -> net.ConnId {
  if @connection is none { @connection = net.connect("127.0.0.1", 8090) }
  @connection?.id() else panic("it isn't connected")
}

fn RawClient.write(edit self, bytes: Str) {
  @socket().add(bytes)
  @replies_owed += bytes.count("\n")
}

fn RawClient.read_some(edit self) -> List<u8> {
  bytes = @socket().next() else panic("the server hung up")
  @replies_owed -= bytes.count(byte => byte == '\n')
  bytes
}

// Reads all the replies that it's owed.
fn RawClient.catch_up(edit self) -> List<Text> {
  var bytes = List<u8>()
  while @replies_owed > 0 { bytes.extend(@read_some()) }
  bytes.utf8_lossy().lines().map(line => Text(line))
}

// Each write ends in the middle of a line, as a buffered writer's do. The server soon has to wait
// for the client to read.
fn RawClient.fall_behind(edit self, writes: Size) {
  @write("PO")
  for _ in 0..writes {
    wait(4ms)
    @write("LL\nPO".repeat(100))
  }

  @write("LL\n")
}

test "what a client sent while it was behind on its replies isn't taken to be new" with scenarios {
  with_server(() => {
    (command, meanwhile, refusal) = each(
      ("GOTO 32000 20000", "STOP", "ERR interrupted"),
      ("JOG -z", "STOP", "ERR stopped"),
      ("JOG -z", "POLL", "ERR too_late"),
      ("RESET", "SNAG 100\nSNAG 0", "ERR snagged"),
    )
    var client = RawClient {}
    client.fall_behind(40)
    client.write("{command}\n")
    wait(2s)
    _ = ask("b", meanwhile)
    wait(2s)
    expect client.catch_up().last() == refusal

    client.write("POLL\nRESET\nGOTO 32000 20000\n")
    [status, reset, go_to] = client.catch_up() else panic("there weren't three replies")
    expect status.contains(" x=30000 y=20000 z=8000 ") and reset == "OK"
    expect go_to == "OK z=8000 seconds=4.5 route=32000,20000"
  })
}

// Work takes no time in a scene, so this stands in for a server that's busy with other clients.
fn hold_up_server(time: Duration) { scenarios.main_host().pause(time) }

test "a move that was just ahead of a STOP on a busy server is refused or halted" with scenarios {
  with_server(() => {
    expect ask("b", the_bull) == "OK"
    var clients = [RawClient {}, RawClient {}]
    (mover, stopper) = each((0, 1), (1, 0))
    for edit client in clients { client.write("POLL\n") }
    for edit client in clients { _ = client.catch_up() }

    hold_up_server(20ms)
    clients[stopper].write("ST")
    clients[mover].write("{each("GOTO 32000 20000", "LIFT bull")}\n")
    wait(5ms)
    clients[stopper].write("OP\n")
    expect clients[stopper].catch_up() == ["OK"]
    expect clients[mover].catch_up() == ["ERR interrupted"] or poll("halt") == "stopped"
  })
}

// For all that the server can tell, the client's machine had been holding the GOTO back.
test "what follows a flood is taken to be as old as that, until the flood has been answered"
    with scenarios {
  with_server(() => {
    var client = RawClient {}
    client.write("POLL\n".repeat(9_000))
    wait(1s)
    expect ask("b", "STOP") == "OK"
    for _ in 0..5 {
      _ = client.read_some()
      wait(20ms)
    }

    client.write("GOTO 32000 2000\n")
    expect client.catch_up().last() == "ERR interrupted"
    client.write("GOTO 32000 2000\n")
    expect client.catch_up()[0].starts_with("OK ")
  })
}

// ## Whatever a connection has been through

// Whatever can have happened to a connection before the command that matters.
type Past =
  | poll
  | fall_behind
  | catch_up
  | slow_plan
  | own_stop
  | other_stop
  | reconnect
  | hold_up
  | pause(Pause)

type Pasts = List<Past> where it.size <= 5

fn client_after(pasts: Pasts) -> RawClient {
  expect ask("b", the_bull) == "OK"
  var client = RawClient {}
  for past in pasts {
    match past {
      :poll => client.write("POLL\n")
      :fall_behind => client.fall_behind(8)
      :catch_up => _ = client.catch_up()
      :slow_plan => client.write("GOTO 0 2000\n")
      :own_stop => client.write("STOP\n")
      :other_stop => expect ask("b", "STOP") == "OK"
      :reconnect => {
        _ = client.catch_up()
        client.connection = none
      }
      :hold_up => hold_up_server(20ms)
      :pause(pause) => wait(pause.time)
    }
  }

  client
}

// A command, and what has to keep it from doing anything afterwards.
table Rival | line: Str               | undone_by: Str {
  go_to     | "GOTO 50000 2000"       | "STOP"
  jog       | "JOG -z"                | "STOP"
  lift      | "LIFT bull"             | "STOP"
  carry     | "CARRY bull 30000 2000" | "STOP"
  reset     | "RESET"                 | "SNAG 100\nSNAG 0"
}

// The spotter begins its line first, so a server that has been held up comes to it first.
test "nothing that reached the server before a STOP or a snag undoes it" (
  pasts: Pasts,
  rival: Rival,
  is_busy: Bool,
  is_spotter_new: Bool,
  lead: Pause,
) with scenarios, Planning = SlowPlanning {} {
  with_server(() => {
    var spotter = RawClient {}
    if not is_spotter_new { spotter.write("POLL\n") }
    var client = client_after(pasts)
    if is_busy { hold_up_server(lead.time + 20ms) }
    spotter.write(rival.undone_by[..1])
    client.write("{rival.line}\n")
    wait(lead.time)
    spotter.write("{rival.undone_by[1..]}\n")
    expect spotter.catch_up().last() == "OK"

    _ = client.catch_up()
    expect if rival is :reset {
      poll("state") == "snagged"
    } else {
      poll("state") is "idle" | "braking"
    }
  })
}

fn RawClient.keep_jogging(edit self, time: Duration) {
  for _ in 0..time.ms() / 100 {
    @write("JOG -z\n")
    wait(100ms)
  }
}

test "a jog that's held through a snag moves nothing, whatever its connection has been through" (
  pasts: Pasts,
  before: Tenths,
  after: Tenths,
) with scenarios, Planning = SlowPlanning {} {
  with_server(() => {
    expect ask("b", "SNAG 100") == "OK"
    var client = client_after(pasts)
    client.keep_jogging(100ms * (1 + before))
    free_and_reset()
    client.keep_jogging(100ms * after)
    _ = client.catch_up()
    client.keep_jogging(200ms)
    expect client.catch_up().last() == "ERR stopped" and poll("z") == "8000"
  })
}

// It may have begun its line long before.
test "on a quiet server, a client that isn't behind is served 100 ms after a STOP or a freeing" (
  pasts: Pasts,
  rival: Rival,
  begun: Bool,
  is_own: Bool,
) with scenarios, Planning = SlowPlanning {} {
  with_server(() => {
    var client = client_after(pasts), spotter = RawClient {}
    if is_own {
      _ = client.catch_up()
      wait(120ms)
      client.write("{rival.undone_by}\n{rival.line}\n")
    } else {
      cut = if begun { 3 } else { 0 }
      if begun { client.write(rival.line[..cut]) }
      spotter.write("{rival.undone_by}\n")
      expect spotter.catch_up().last() == "OK"
      answered = checkpoint().at
      _ = client.catch_up()
      wait_till(answered, 100ms)
      client.write("{rival.line[cut..]}\n")
    }

    expect client.catch_up().last() is some(reply) and reply.starts_with("OK")
  })
}
