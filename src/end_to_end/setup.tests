// Sets up a run of the real main on a simulated machine. Each of the other files in this folder has
// the runs for one subject.
import json
import server/scenarios { CommandResult, run_command, write_file }
import ../main
import ../samples

// The rules are in a file named "rules". The parcel is on standard input if the arguments end with
// "-", and otherwise in a file named "parcel".
pub fn run_on(
  declaration: [u8],
  rules: [u8] = samples.rules,
  arguments: Str = "rules -",
) -> CommandResult {
  var outcome = CommandResult {}
  scenarios.run(main.main, autostart: false, () => {
    write_file("rules", rules)
    if arguments.ends_with("-") {
      outcome = run_command(arguments, input: declaration)
    } else {
      write_file("parcel", declaration)
      outcome = run_command(arguments)
    }
  })

  outcome
}

pub fn refusal(message: Str) -> CommandResult {
  CommandResult { exit_code: 2, stderr: "parcel-duty: {message}\n" }
}

// Amounts are given as text, here and in `item`, since their spelling can matter.
pub fn parcel_of(
  items: [Text],
  postage: Str,
  currency: Str = "EUR",
  origin: Str? = none,
  is_gift: Bool = false,
) -> Text {
  object([
    text_field("currency", currency),
    "\"postage\": {postage}",
    text_field("origin", origin),
    flag_field("gift", is_gift),
    "\"items\": [{items.join(", ")}]",
  ])
}

pub fn item(
  description: Str,
  category: Str,
  value: Str,
  weight: Str? = none,
  weighed: Str? = none,
  origin: Str? = none,
  is_proved: Bool = false,
) -> Text {
  object([
    text_field("description", description),
    text_field("category", category),
    "\"value\": {value}",
    text_field("weight", weight),
    text_field("weighed", weighed),
    text_field("origin", origin),
    flag_field("origin_proved", is_proved),
  ])
}

fn object(fields: [Text?]) -> Text { "\{{fields.filter_map(field => field).join(", ")}}" }

fn text_field(name: Str, text: Str?) -> Text? { "\"{name}\": {json.quote(try text)}" }

fn flag_field(name: Str, is_set: Bool) -> Text? {
  if is_set { "\"{name}\": true" } else { none }
}

// Returns the file with one field added or replaced. `path` is like "taxes.1.on", and `value` is
// JSON.
pub fn with_field(file: [u8], path: Str, value: Str) -> Text {
  var tree = json.parse(file).tree()
  expect tree.put_at(path.split('.').list(), json.parse(value).tree())
  tree.json()
}

pub fn without_field(file: [u8], path: Str) -> Text {
  var tree = json.parse(file).tree()
  expect tree.remove_at(path.split('.').list()) is not none
  tree.json()
}

pub fn postage_by_weight(rules: [u8]) -> Text { with_field(rules, "spread_postage_by", `"weight"`) }

// Rules for a currency with large figures.
pub const rupee_rules = """
  \{"currency": "INR", "places": 2, "spread_postage_by": "weight",
    "customs_value": "goods_and_postage", "weight_tolerance_percent": 10,
    "rounding": \{
      "conversion": \{"to": 0.01, "mode": "half_up"},
      "duty": \{"to": 0.01, "mode": "down"}, "amount_due": \{"to": 1, "mode": "half_up"}},
    "tariff": [
      \{"category": "books", "percent": 0},
      \{"category": "clothing", "percent": 12},
      \{"category": "café", "per_kg": 200}],
    "taxes": [
      \{"name": "VAT", "percent": 20, "by_category": \{"books": 5}, "on": ["customs_value", "duty"],
        "rounding": \{"to": 0.01, "mode": "half_up"}}]}
  """
