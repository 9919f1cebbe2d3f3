expect parse_command("OCCUPIED crew 9 2 1 8")
  == :add(Thing { name: "crew", shape: :occupied(Area { min_x: 1, min_y: 2, max_x: 9, max_y: 8 }) })

test "a line with a wrong word, name or number isn't a command" {
  line = each(
    "",
    "OBSTACLE wall 0 0 1 1",
    "OBSTACLE wall 0 0 1 1 -1",
    "OBSTACLE wall 0 0 1000001 1 1",
    "OBSTACLE wall 0 0 1.5 1 1",
    "OCCUPIED a=b 0 0 1 1",
    "REMOVE {"a".repeat(65)}",
    "remove wall",
    "JOG x",
    "CARRY a 1",
    "CARRY a 1 1000001",
    "CARRY a 1 2 b 3 4 a 1 2",
    "PLAN",
    "PLAN {"a".repeat(65)} 1 2",
    "SCULPTURE bull 499 500 500 1000 900",
    "SCULPTURE bull 500 500 500 1000 0",
  )
  expect parse_command(line) is none and parse_command("REMAP {line}") is none
}

test "no line makes the parser panic" (line: List<u8>) { _ = parse_command(line) }

expect has_jog("POLL\nJOG -z\r\nPOL")
expect not has_jog("POLL\nJOG\nREMOVE JOG\nJOG -z") and not has_jog("")
expect has_stop("JOG -z\nSTOP\r\n") and not has_stop("REMOVE STOP\nSTOP")
