// What a terminal sends for each key, and the keys that fill in the forms.
import ../form { Field }

pub const enter = "\r"
pub const tab = "\t"
pub const escape = "\x1b"
pub const down = "\x1b[B"
pub const shift_up = "\x1b[1;2A"
pub const shift_down = "\x1b[1;2B"
pub const delete_key = "\x1b[3~"
pub const end_key = "\x1b[F"
pub const ctrl_c = "\x03"
pub const ctrl_z = "\x1a"
pub const clear = "\x15"  // Ctrl-U empties a field.

// The order in which Tab is expected to go through each form.
const tab_orders: List<List<Field>> = [
  [:name, :group, :lowest, :highest, :spoils_at],
  [:name, :length, :nucleus, :temperature],
  [
    :start,
    :end,
    :first_nucleus,
    :first_temperature,
    :morning,
    :lowest_loading,
    :highest_loading,
    :loading,
    :tuning,
    :rate,
    :settling,
  ],
]

// Each key of the ASCII range, and those that a terminal sends as a sequence.
pub fn every_key() -> List<Text> {
  named = ["A", "B", "C", "D", "H", "F", "Z", "2~", "3~", "5~", "6~", "1;2A", "1;2B", "15~"]
  List.filled_by(128, code => "{Char(u8(code))}") + named.map(name => "\x1b[{name}")
}

// In a form that has just opened, these keys go to each field in turn, and type after what's there.
pub fn type_in(entries: [(Field, Text)]) -> Text {
  var keys = "", cursor = 0
  for (field, text) in entries {
    position = tab_orders.filter_map(fields => fields.find(field))[0]
    keys += tab.repeat(position - cursor) + text
    cursor = position
  }

  keys
}

pub fn add_sample(name: Str, group: Str = "g") -> Text {
  "s" + type_in([(:name, name), (:group, group)]) + enter
}

pub fn add_experiment(name: Str, length: Str = "5") -> Text {
  "e" + type_in([(:name, name), (:length, length)]) + enter
}

// Adds to the name of the selected sample or experiment.
pub fn extend_name(ending: Str) -> Text { enter + type_in([(:name, ending)]) + enter }

// Replaces one field of the selected sample or experiment.
pub fn set_selected(field: Field, text: Str) -> Text {
  enter + type_in([(field, clear + text)]) + enter
}

pub fn set_instrument(field: Field, text: Str) -> Text {
  "i" + type_in([(field, clear + text)]) + enter
}
