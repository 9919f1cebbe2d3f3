// Why a command was refused. A client gets `ERR` and this text.
pub type Refusal = name_taken | unknown_name | map_full

pub fn Refusal.words(self) -> Text {
  match self {
    :name_taken => "name_taken"
    :unknown_name => "unknown_name"
    :map_full => "map_full"
  }
}
