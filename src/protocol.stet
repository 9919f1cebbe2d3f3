// The lines that clients send. README.md describes them.
import ./carry { Order, Orders }
import ./crane { Pull }
import ./geometry { Area, Mm }
import ./hall { Kg, Name, Radius, Sculpture, Shape, Thing }
import ./jog { Direction }

pub type Command =
  | add(Thing)
  | remap(Thing)
  | remove(Name)
  | go_to(x: Mm, y: Mm)
  | jog(Direction)
  | lift(Name)
  | lower
  | carry(Orders)
  | plan(Orders)
  | stop
  | snag(Pull)
  | reset
  | poll

// Returns none if the line isn't a command, or one of its numbers is out of range.
pub fn parse_command(line: [u8]) -> Command? {
  words = (try line.utf8()).words().list()
  match words {
    ["OBSTACLE" | "OCCUPIED" | "SCULPTURE", ..] => :add(try parse_thing(words))
    ["REMAP", ..] => :remap(try parse_thing(words[1..]))
    ["REMOVE", name] => :remove(try Name.of(name))
    ["GOTO", x, y] => :go_to(try parse_mm(x), try parse_mm(y))
    ["JOG", word] => :jog(try Direction.all.first_where(direction => direction.word == word))
    ["LIFT", name] => :lift(try Name.of(name))
    ["LOWER"] => :lower
    ["CARRY", ..] => :carry(try parse_orders(words[1..]))
    ["PLAN", ..] => :plan(try parse_orders(words[1..]))
    ["STOP"] => :stop
    ["SNAG", kg] => :snag(try Pull.of(try kg.to_int()))
    ["RESET"] => :reset
    ["POLL"] => :poll
    else => none
  }
}

// Whether a line that begins this way is a CARRY or a PLAN, and so may be a long one.
pub fn begins_list(input: [u8]) -> Bool {
  input.words().first() is some(word) and (word == "CARRY" or word == "PLAN")
}

// Whether any whole line of the input is a JOG.
pub fn has_jog(input: [u8]) -> Bool { has_command(input, command => command is :jog(_)) }

pub fn has_stop(input: [u8]) -> Bool { has_command(input, command => command is :stop) }

fn has_command(input: [u8], is_wanted: fn(Command) -> Bool) -> Bool {
  whole_lines = input[..input.find_last('\n') else 0]
  whole_lines.split('\n').any(line => parse_command(line) is some(command) and is_wanted(command))
}

fn parse_thing(words: [Str]) -> Thing? {
  shape: Shape = match words {
    ["OBSTACLE", _, x1, y1, x2, y2, height] => {
      :obstacle(try parse_area(x1, y1, x2, y2), try parse_mm(height))
    }
    ["OCCUPIED", _, x1, y1, x2, y2] => :occupied(try parse_area(x1, y1, x2, y2))
    ["SCULPTURE", _, x, y, radius, height, weight] => {
      :sculpture(try parse_sculpture(x, y, radius, height, weight))
    }
    else => return none
  }

  Thing { name: try Name.of(words[1]), shape }
}

fn parse_orders(words: [Str]) -> Orders? {
  var orders = List<Order>()
  for group in words.chunks(3) {
    [name, x, y] = group else return none
    orders.push(Order { name: try Name.of(name), x: try parse_mm(x), y: try parse_mm(y) })
  }

  Orders.of(orders)
}

fn parse_area(x1: Str, y1: Str, x2: Str, y2: Str) -> Area? {
  Area.between_corners(try parse_mm(x1), try parse_mm(y1), try parse_mm(x2), try parse_mm(y2))
}

fn parse_sculpture(x: Str, y: Str, radius: Str, height: Str, weight: Str) -> Sculpture? {
  Sculpture.new(
    try parse_mm(x),
    try parse_mm(y),
    try Radius.of(try radius.to_int()),
    try parse_mm(height),
    try Kg.of(try weight.to_int()),
  )
}

fn parse_mm(word: Str) -> Mm? { Mm.of(try word.to_int()) }
