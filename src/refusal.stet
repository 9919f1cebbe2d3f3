import ./hall { Name }

// Why a command was refused.
pub type Refusal =
  | name_taken
  | unknown_name
  | wrong_kind
  | map_full
  | busy
  | snagged
  | not_a_sculpture
  | too_heavy
  | not_above
  | loaded
  | not_loaded
  | no_route
  | stopped        // A jog was held at a STOP or a snag's RESET, and hasn't been let go of since.
  | too_late       // A JOG waited 500 ms for its turn.
  | interrupted    // A STOP came since it was sent, or the crane moved while it was planned.
  | out_of_reach   // The load would be too near the hall's walls, its floor or the bridge.
  | blocked(Name)  // The load would be too near this thing.

// What a client is told, after `ERR`.
pub fn Refusal.words(self) -> Text {
  match self {
    :name_taken => "name_taken"
    :unknown_name => "unknown_name"
    :wrong_kind => "wrong_kind"
    :map_full => "map_full"
    :busy => "busy"
    :snagged => "snagged"
    :not_a_sculpture => "not_a_sculpture"
    :too_heavy => "too_heavy"
    :not_above => "not_above"
    :loaded => "loaded"
    :not_loaded => "not_loaded"
    :no_route => "no_route"
    :stopped => "stopped"
    :too_late => "too_late"
    :interrupted => "interrupted"
    :out_of_reach => "out_of_reach"
    :blocked(name) => "blocked {name}"
  }
}

// Why one sculpture of a list can't be carried.
pub data LoadRefusal { name: Name, refusal: Refusal }

pub fn LoadRefusal.words(self) -> Text { "{@refusal.words()} load={@name}" }
