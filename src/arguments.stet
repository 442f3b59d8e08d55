// Undoes the escapes in names from the command line. In an argument, bytes that aren't UTF-8 are
// escaped, and so are the escapes themselves.
import json
import system
import ordering/readings { Name, NewName }
import ordering/withdrawals { Withdrawal }

pub data InvalidName { message: Text }

// Returns none if what was typed isn't UTF-8.
fn unescape(argument: Str) -> Text? { system.raw_name_bytes(argument).into_text() }

// A query can give any name. One that isn't UTF-8 is left as it is, to be reported as unknown.
pub fn unescape_query_name(argument: Str) -> Text { unescape(argument) else Text(argument) }

// The option can't be declared as a `NewName`, since a name's escapes are longer than the name.
fn unescape_new_name(option: Str, argument: Name?) -> NewName? {
  name = unescape(try argument) else fail InvalidName { message: "a name must be UTF-8" }

  // It's read as a frame's name is, since `NewName.of` wouldn't give the broken rule's message.
  json.decode<NewName>(json.quote(name)) catch e {
    fail InvalidName { message: "{option}: {e.reason} (see --help)" }
  }
}

pub fn unescape_withdrawal(options: Withdrawal) -> Withdrawal {
  Withdrawal {
    ..options,
    satellite: unescape_new_name("--satellite", options.satellite),
    station: unescape_new_name("--station", options.station),
  }
}
