// The hall, and the planners' map of what's in it.
import ./geometry { Area, Mm }
import ./refusal { Refusal }

pub const max_things = 2_000

pub type Name = Text where is_name(it)

const name_bytes = ascii_set_where(c => c is 'a'..='z' | 'A'..='Z' | '0'..='9' | '-' | '_')

fn is_name(text: Str) -> Bool {
  1 <= text.size <= 64 and text.bytes.all(b => name_bytes.has(b))
}

pub type Kg = Int where 1 <= it <= 1_000_000
pub type Radius = Int where 0 <= it <= 25_000

// It stands on the floor, with its center at x and y.
pub data Sculpture { x: Mm, y: Mm, radius: Radius, height: Mm, weight: Kg }
  where radius <= min(x, y) and max(x, y) + radius <= geometry.max_mm

// Returns none if part of it would be outside the range of coordinates.
pub fn Sculpture.new(x: Mm, y: Mm, radius: Radius, height: Mm, weight: Kg) -> Sculpture? {
  if min(x, y) < radius or max(x, y) + radius > geometry.max_mm { return none }
  Sculpture { x, y, radius, height, weight }
}

pub fn Sculpture.footprint(self) -> Area {
  Area { min_x: @x - @radius, min_y: @y - @radius, max_x: @x + @radius, max_y: @y + @radius }
}

pub type Shape =
  | obstacle(area: Area, height: Mm)
  | occupied(area: Area)  // There are people here, so nothing may pass over it.
  | sculpture(Sculpture)

pub data Thing { name: Name, shape: Shape }

pub type Kind = obstacle | occupied | sculpture

pub fn Shape.kind(self) -> Kind {
  match self {
    :obstacle(_, _) => :obstacle
    :occupied(_) => :occupied
    :sculpture(_) => :sculpture
  }
}

pub fn Shape.footprint(self) -> Area {
  match self {
    :obstacle(area, _) | :occupied(area) => area
    :sculpture(sculpture) => sculpture.footprint()
  }
}

// Returns none if nothing may pass over it.
pub fn Shape.top(self) -> Mm? {
  match self {
    :obstacle(_, height) => height
    :occupied(_) => none
    :sculpture(sculpture) => sculpture.height
  }
}

pub type Span = Int where 1_000 <= it <= geometry.max_mm
pub type BridgeHeight = Int where 2_000 <= it <= 50_000

pub type Hall {
  pub readonly length: Span,          // along x
  pub readonly width: Span,           // along y
  pub readonly height: BridgeHeight,  // of the trolley, where the rope hangs from
  pub readonly things: List<Thing> = [],
}
  claim @things.size <= max_things

  // No two things share a name.
  claim every j in 0..@things.size {
    every i in 0..j { @things[i].name != @things[j].name }
  }

pub spec fn Hall.has_name(self, name: Str) -> Bool {
  any thing in @things { thing.name == name }
}

// Whether this is the `earlier` map with the named thing taken off, and no other change.
pub spec fn Hall.is_without(self, name: Str, earlier: Hall) -> Bool {
  @things == earlier.things.filter(thing => thing.name != name)
    and @things.size == earlier.things.size - 1
    and not @has_name(name)
}

// Whether this is the `earlier` map with the thing in place of the one that had its name, and no
// other change.
pub spec fn Hall.is_remapped(self, thing: Thing, earlier: Hall) -> Bool {
  @things.size == earlier.things.size
    and @things.has(thing)
    and (every i in 0..@things.size {
      @things[i] == if earlier.things[i].name == thing.name { thing } else { earlier.things[i] }
    })
    and (@length, @width, @height) == (earlier.length, earlier.width, earlier.height)
}

// Whether the map has something with this thing's name and kind.
pub spec fn Hall.has_like(self, thing: Thing) -> Bool {
  any mapped in @things {
    mapped.name == thing.name
      and (mapped.shape, thing.shape) is (:obstacle(_, _), :obstacle(_, _))
        | (:occupied(_), :occupied(_))
        | (:sculpture(_), :sculpture(_))
  }
}

pub fn Hall.new(length: Span, width: Span, height: BridgeHeight) -> Hall {
  Hall { length, width, height }
}

pub fn Hall.find(self, name: Str) -> read Thing? {
  @things.first_where(thing => thing.name == name)
}

// `reserved` names a thing that's off the map for now, and keeps its name and its place there.
pub fn Hall.add(edit self, take thing: Thing, reserved: Str? = none) {
  spec count = old @things.size + if reserved is none { 0 } else { 1 }

  claim fails
    == ((old self).has_name(old thing.name) or reserved == old thing.name or count >= max_things)

  if reserved == thing.name or @find(thing.name) is not none { fail Refusal.name_taken }
  places = if reserved is none { max_things } else { max_things - 1 }
  if @things.size >= places { fail Refusal.map_full }
  @things.push(thing)
}

pub fn Hall.remove(edit self, name: Str) {
  claim succeeds == (old self).has_name(name)
  claim if succeeds { @is_without(name, old self) }

  at = @things.find_where(thing => thing.name == name) else fail Refusal.unknown_name
  _ = @things.remove(at)
}

// Gives the thing of that name a new shape, of the same kind.
pub fn Hall.remap(edit self, thing: Thing) {
  claim succeeds == (old self).has_like(thing)
  claim if succeeds { @is_remapped(thing, old self) } else { identical(self, old self) }

  at = @things.find_where(mapped => mapped.name == thing.name) else fail Refusal.unknown_name
  if @things[at].shape.kind() != thing.shape.kind() { fail Refusal.wrong_kind }
  @things[at] = thing
}
