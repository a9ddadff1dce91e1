// What the readers of the two files have in common.
import json { Json }

// What's wrong with a file, in words for its author.
pub data Invalid { message: Text }

pub fn invalid(message: Str) -> Invalid { Invalid { message } }

// A misspelled field is refused, since skipping it could change the charge.
pub fn decode<T: Json + Owned>(source: [u8]) -> T {
  json.decode_strict<T>(source) catch e { fail invalid("{e}") }
}
