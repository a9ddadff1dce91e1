// What the readers of the two files have in common.
import json { Json }

// What's wrong with a file, in words for its author.
pub data Invalid { message: Text }

pub fn invalid(message: Str) -> Invalid { Invalid { message } }

// A misspelled field is refused, since skipping it could change the charge.
pub fn decode<T: Json + Owned>(source: [u8]) -> T {
  json.decode_strict<T>(source) catch e { fail invalid("{e}") }
}

// A figure such as "1.200", which is 1.2 to some senders and 1200 to others.
pub data UnclearPoint { figure: Text, unit: Unit }

pub type Unit = grams | currency(Text)

pub fn may_mark_thousands(figure: Str) -> Bool {
  (before, some(after)) = figure.cut('.') else return false
  1 <= before.size <= 3
    and before[0] != '0'
    and after.size == 3
    and (before + after).bytes.all(byte => byte.is_digit())
}

// Gives the two ways to write the figure plainly. Only a weight is written with its unit.
pub fn UnclearPoint.complaint(self) -> Text {
  (unit, suffix) = match @unit {
    :grams => ("g", " g")
    :currency(name) => (name[..], "")
  }

  "the point in {@figure} {unit} may mark thousands. "
    + "Write {@figure.replace(".", "")}{suffix} or {@figure}0{suffix}"
}
