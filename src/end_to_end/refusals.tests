// What's refused with exit code 2, and what only comes near to that. The readers' own tests have
// the rest of their complaints.
import server/scenarios { CommandResult }
import ../samples
import ./setup { item, parcel_of, refusal, run_on, rupee_rules, with_field, without_field }

const too_large = "a figure comes to more than 9,223,372,036,854, which is too large"

test "bad input is refused" with scenarios {
  expect run_on(samples.parcel, arguments: "rules x") == refusal(`"x": no such file or folder`)
  expect run_on(samples.parcel.replace("USD", "CHF"))
    == refusal(`in the parcel: the rules have no exchange rate for "CHF"`)
  expect run_on(samples.parcel.replace("89.00", "9000000000000")) == refusal(too_large)
  expect run_on(samples.parcel, samples.rules.replace("1.0842", "0"), "rules parcel")
    == refusal(`in the rules: "exchange_rates[0].foreign": must be above 0`)
  expect run_on(samples.parcel, arguments: "rules").exit_code == 2
}

test "an item whose charges are too large to hold is refused" with scenarios {
  coat = item("Coat", "clothing", "9000000000000", weighed: "1 kg")
  expect run_on(parcel_of([coat], postage: "5")) == refusal(too_large)
}

// Faults in the rules.

const due_step_too_fine =
  "in the rules: rounding: the step of amount_due must be a multiple of 0.01, "
    + "the currency's smallest unit"

test "rules whose amount due couldn't be paid are refused, whatever the parcel" with scenarios {
  shirt = item("Shirt", each("clothing", "toys"), "900", weighed: "200 g")
  declaration = parcel_of([shirt], postage: "500", currency: "INR")
  whole_rupees = with_field(with_field(rupee_rules, "places", "0"), "rounding.duty.to", "1")
  expect run_on(declaration, without_field(whole_rupees, "rounding.amount_due")) == refusal(
    `in the rules: rounding: with no amount_due stage, the step of tax "VAT" must be a multiple of 1, `
      + "the currency's smallest unit"
  )
  expect run_on(declaration, with_field(rupee_rules, "rounding.amount_due.to", "0.025"))
    == refusal(due_step_too_fine)
}

test "a least amount that's negative, or has over six places, is refused" with scenarios {
  declaration = parcel_of([item("Paperback", "books", "12.99", weighed: "300 g")], postage: "4.5")
  expect run_on(declaration, with_field(samples.rules, "least_to_collect", "-5"))
    == refusal(`in the rules: "least_to_collect": can't be negative`)
  expect run_on(declaration, with_field(samples.rules, "least_to_collect", "5.0000001"))
    == refusal(`in the rules: "least_to_collect": must have at most 6 digits after the point`)
}

test "a tax on what the customs value already has is refused" with scenarios {
  (extra, twice) = each(
    (`"postage"`, "the postage"),
    (`" Goods"`, "the goods"),
    (`"postage", "goods"`, "the goods and the postage"),
  )
  rules = samples.rules.replace(`"Excise"]`, "\"Excise\", {extra}]")
  declaration = parcel_of([item("Coat", "clothing", "400", weighed: "1 kg")], postage: "20")
  expect run_on(declaration, rules)
    == refusal("in the rules: tax \"VAT\": it counts {twice} twice, once within customs_value")
}

test "a surcharge on an unlisted country is refused" with scenarios {
  rules = with_field(samples.origin_rules, "surcharges.0.origins", `["CN", "VN", "KH"]`)
  expect run_on(parcel_of([item("Atlas", "books", "40", weight: "1 kg")], postage: "5"), rules)
    == refusal(`in the rules: surcharge "Anti-dumping": "KH" isn't in countries`)
}

test "a preference's threshold with two limits is refused" with scenarios {
  rules = with_field(samples.origin_rules, "preferences.0.without_proof.below", "500")
  expect run_on(parcel_of([item("Atlas", "books", "40", weight: "1 kg")], postage: "5"), rules)
    == refusal(
      `in the rules: preference "Pacific pact": without_proof: it needs just one of at_most and below`
    )
}

// Likely slips in a parcel.

test "grams whose point may mark thousands are refused" with scenarios {
  doubt = `the point in 1.200 g may mark thousands. Write 1200 g or 1.2000 g for "Coffee"`
  coffee = item("Coffee", "café", "900", weight: "1.200 g")
  expect run_on(parcel_of([coffee], postage: "500", currency: "INR"), rupee_rules)
    == refusal("in the parcel: item 1: {doubt}")

  items = [
    item("Shirt", "clothing", "900", weighed: "200 g"),
    item("Coffee", "café", "900", weight: "1.200 to 1500 g"),
  ]
  expect run_on(parcel_of(items, postage: "500", currency: "INR"), rupee_rules)
    == refusal("in the parcel: item 2: {doubt}")
}

test "a value or postage whose point may mark thousands is refused" with scenarios {
  kimono = item("Kimono", "clothing", "60000", weight: "1 kg")
  plain = parcel_of([kimono], postage: "3000", currency: "JPY")
  expect run_on(plain.replace("60000", "60.000")) == refusal(
    "in the parcel: item 1: the point in 60.000 JPY may mark thousands. "
      + `Write 60000 or 60.0000 for "Kimono"`
  )
  expect run_on(plain.replace("3000", "3.000")) == refusal(
    "in the parcel: postage: the point in 3.000 JPY may mark thousands. Write 3000 or 3.0000"
  )
  expect run_on(plain).stdout.contains("\nAmount due: 134.65 EUR\n")
  expect run_on(plain.replace("60000", "60.0000").replace("3000", "3.0000")).stdout
    .contains("\nAmount due: 0.10 EUR\n")
}

test "a slip at the scales is refused, until the stated weight is removed" with scenarios {
  (weighed, due) = each(("1.2 g", "60.40"), ("1200 kg", "100852.00"))
  cigars = item("Cigars", "tobacco", "60", weight: "1.2 kg", weighed: weighed)
  declaration = parcel_of([cigars], postage: "20")
  expect run_on(declaration) == refusal(
    "in the parcel: item 1: \"Cigars\" weighed {weighed}, which is too far from the stated 1.2 kg. "
      + "Correct weighed, or remove weight if the scales are right"
  )
  expect run_on(without_field(declaration, "items.0.weight")).stdout
    .ends_with("\nAmount due: {due} EUR\n")
}

test "other points are decimal, and an unclear weight can stay beside a weighing" with scenarios {
  rules = with_field(with_field(rupee_rules, "spread_postage_by", `"value"`), "places", "0")
  items = [
    item("Sample", "café", "10", weighed: "0.250 g"),
    item("Pin", "clothing", "90", weight: "1.25 g"),
    item("Beans", "café", "900", weight: "1.200 g", weighed: "1.200 kg"),
    item("Coat", "clothing", "1000", weighed: "1200.500 g"),
  ]
  stdout = """
    Parcel
    Goods: 2000 INR
    Postage: 500 INR, spread by value

    1. Sample (café, 0.00025 kg)
      Goods                                  10
      Postage share                           3
      Customs value                          13
      Duty            0.00025 kg at 200    0.05
      VAT             20% of 13.05         2.61
      Item's charges                       2.66

    2. Pin (clothing, about 0.00125 kg)
      Goods                                  90
      Postage share                          22
      Customs value                         112
      Duty            12% of 112          13.44
      VAT             20% of 125.44       25.09
      Item's charges                      38.53

    3. Beans (café, 1.2 kg)
      Goods                                 900
      Postage share                         225
      Customs value                        1125
      Duty            1.2 kg at 200         240
      VAT             20% of 1365           273
      Item's charges                        513

    4. Coat (clothing, 1.2005 kg)
      Goods                                1000
      Postage share                         250
      Customs value                        1250
      Duty            12% of 1250           150
      VAT             20% of 1400           280
      Item's charges                        430

    Totals
      Duty                               403.49
      VAT                                 580.7
      All charges                        984.19
      Rounded         half up, to 1         984

    Amount due: 984 INR
    No weights within the stated ranges would change it.

    """
  expect run_on(parcel_of(items, postage: "500", currency: "INR"), rules)
    == CommandResult { exit_code: 0, stdout }
}

test "figures, weighings and a tax that only come near to being refused are assessed"
    with scenarios {
  rules = with_field(samples.rules, "customs_value", `"goods"`)
    .replace(`"Excise"]`, `"Excise", "postage"]`)
  items = [
    item("Beans", "coffee", "12.3450", weight: "1 kg", weighed: "11 kg"),
    item("Sample", "coffee", "0.125", weight: "1 kg", weighed: "90 g"),
    item("Coat", "clothing", "1200.500", weight: "about 2 lb", weighed: "30 kg"),
  ]
  stdout = """
    Parcel
    Goods: 1212.97 EUR
    Postage: 20.00 EUR, spread by value
    Exemption "Low value": not granted, as the exact value of goods, 1212.97, is above 150.00
    Exemption "Gift": not granted, as the parcel isn't a gift

    1. Beans (coffee, 11 kg)
      Goods                              12.345
      Postage share                        0.20
      Customs value                      12.345
      Duty            11 kg at 2.19       24.09
      Excise          0% of 36.435         0.00
      VAT             20% of 36.635        7.33
      Item's charges                      31.42

    2. Sample (coffee, 0.09 kg)
      Goods                               0.125
      Postage share                        0.00
      Customs value                       0.125
      Duty            0.1 kg at 2.19       0.21
      Excise          0% of 0.335          0.00
      VAT             20% of 0.335         0.07
      Item's charges                       0.28

    3. Coat (clothing, 30 kg)
      Goods                             1200.50
      Postage share                       19.80
      Customs value                     1200.50
      Duty            12% of 1200.50     144.06
      Excise          0% of 1344.56        0.00
      VAT             20% of 1364.36     272.87
      Item's charges                     416.93

    Totals
      Duty                               168.36
      Excise                               0.00
      VAT                                280.27
      All charges                        448.63
      Rounded         half up, to 0.05   448.65

    Amount due: 448.65 EUR

    """
  expect run_on(parcel_of(items, postage: "20"), rules) == CommandResult { exit_code: 0, stdout }
}

// Files with several faults.

test "a slip at the scales is reported before an earlier item's unclear value" with scenarios {
  items = [
    item("Kimono", "clothing", "60.000", weight: "1 kg"),
    item("Cigars", "tobacco", "9000", weight: "1.2 kg", weighed: "1.2 g"),
  ]
  expect run_on(parcel_of(items, postage: "3000", currency: "JPY")) == refusal(
    `in the parcel: item 2: "Cigars" weighed 1.2 g, which is too far from the stated 1.2 kg. `
      + "Correct weighed, or remove weight if the scales are right"
  )
}

// In these two tests, each fault is a field, its value and the start of its complaint. They're
// added from the last to the first, and each must be reported ahead of those that are already
// there.
test "of several faults in a parcel, the first in a fixed order is reported" with scenarios {
  faults = [
    ("items.3.value", "-1", `"items[3].value": can't be negative`),
    ("items.0.weighed", `"1.200 g"`, "item 1: the point in 1.200 g"),
    ("items.0.weighed", `"1 g"`, `item 1: "Wool jumper" weighed 1 g`),
    ("items.0.origin_proved", "true", `item 1: "Wool jumper" has origin_proved`),
    ("items.1.weighed", `"heavy"`, "item 2: weighed must be like"),
    ("items.1.weight", `"1.200 g"`, "item 2: the point in 1.200 g"),
    ("currency", `"CHF"`, `the rules have no exchange rate for "CHF"`),
    ("postage_currency", `"GBP"`, `the rules have no exchange rate for "GBP"`),
    ("items.0.value", "89.000", "item 1: the point in 89.000 USD"),
    ("items.2.value", "18.000", "item 3: the point in 18.000 USD"),
    ("postage", "38.500", "postage: the point in 38.500 USD"),
  ]
  var declaration = samples.parcel.utf8_lossy()
  for (path, value, complaint) in reverse faults {
    declaration = with_field(declaration, path, value)
    expect run_on(declaration).stderr.starts_with("parcel-duty: in the parcel: {complaint}")
  }
}

test "of several faults in the rules, the first in a fixed order is reported" with scenarios {
  faults = [
    ("exemptions.1.figures", `"rough"`, `"exemptions[1].figures"`),
    ("exemptions.1.waives", "[]", `"exemptions[1].waives": can't be empty`),
    ("tariff.0.combine", `"sum"`, `tariff: "books" needs percent`),
    ("taxes.0.name", `"Duty"`, `tax "Duty": that name is taken`),
    ("taxes.0.on", `["customs_value", "goods", "VAT"]`, `tax "Excise": "VAT" isn't goods`),
    ("taxes.0.on.1", `"goods"`, `tax "Excise": it counts the goods twice`),
    ("taxes.0.by_category.toys", "1", `tax "Excise": "toys" isn't in the tariff`),
    ("taxes.1.name", `"Goods"`, `tax "Goods": that name is taken`),
    ("countries.2", `"cn"`, `countries: "cn" is listed twice`),
    ("surcharges.1.name", `"GSP"`, `surcharge "GSP": that name is taken`),
    ("preferences.0.origins", "[]", `preference "Pacific pact": origins can't be empty`),
    ("preferences.0.tariff", "[]", `preference "Pacific pact": tariff can't be empty`),
    ("preferences.0.origins.1", `"KH"`, `preference "Pacific pact": "KH" isn't in countries`),
    ("preferences.0.tariff.2.category", `"toys"`, `preference "Pacific pact": "toys" isn't in`),
    ("preferences.0.tariff.1.category", `"clothing"`, `preference "Pacific pact": "clothing" is`),
    ("preferences.0.without_proof.below", "1", `preference "Pacific pact": without_proof`),
    ("preferences.1.origins", "[]", `preference "GSP": origins can't be empty`),
    ("surcharges.0.origins", "[]", `surcharge "Anti-dumping": origins can't be empty`),
    ("exemptions.0.below", "1", `exemption "Low value": it needs just one`),
    ("exemptions.0.waives.0", `"postage"`, `exemption "Low value": "postage" isn't duty`),
    ("exemptions.0.except.0", `"wine"`, `exemption "Low value": "wine" isn't in the tariff`),
    ("exchange_rates.1.currency", `"USD"`, `exchange_rates: "USD" is listed twice`),
    ("rounding.amount_due.to", "0.001", "rounding: the step of amount_due"),
  ]
  var rules = samples.origin_rules.utf8_lossy()
  for (path, value, complaint) in reverse faults {
    rules = with_field(rules, path, value)
    expect run_on("not a parcel", rules).stderr
      .starts_with("parcel-duty: in the rules: {complaint}")
  }
}

// Files that nobody would write on purpose.

test "a damaged file is assessed or refused, and never crashes the program" (
  in_rules: Bool,
  position: u16,
  new_byte: u8?,
) with scenarios {
  var rules = copy samples.rules, declaration = copy samples.parcel
  edit damaged = if in_rules { rules } else { declaration }
  at = Int(position) % damaged.size
  if new_byte is some(byte) { damaged[at] = byte } else { _ = damaged.remove(at) }
  outcome = run_on(declaration, rules, "rules parcel")
  expect outcome.exit_code is 0 | 2 | 3 | 4
  expect outcome.stdout.is_empty() == (outcome.exit_code == 2)
}

table Extreme | figure: Str {
  finest      | "0.000001"
  million     | "1000000"
  half        | "4611686018427.387904"
  largest     | "9223372036854.775807"
}

// A figure in one of the example's files, and the text on either side of it.
table Field   | start: Str    | figure: Str  | end: Str {
  foreign     | `"foreign": ` | "1.0842"     | ""
  home        | `"home": `    | "1"          | "}"
  percent     | `"percent": ` | "12"         | ""
  per_kg      | `"per_kg": `  | "4.5"        | ""
  tax         | `"percent": ` | "20"         | ""
  limit       | `"at_most": ` | "150"        | ""
  cents_step  | `"to": `      | "0.01"       | ","
  weight_step | `"to": `      | "0.1"        | ","
  due_step    | `"to": `      | "0.05"       | ","
  postage     | `"postage": ` | "38.50"      | ""
  value       | `"value": `   | "89.00"      | ""
  other_value | `"value": `   | "74.99"      | ""
  weight      | `"weight": "` | "1"          | " kg"
  range       | `"weight": "` | "1.2 to 1.8" | " kg"
}

test "extreme figures are assessed, or refused as too large" (
  changes: [(Field, Extreme); 3],
  by_weight: Bool,
) with scenarios {
  var rules = samples.rules.replace(`"value"`, if by_weight { `"weight"` } else { `"value"` })
  var declaration = copy samples.parcel
  for (field, extreme) in changes {
    from = field.start + field.figure + field.end
    to = field.start
      + (if field is :range { "0.000001 to " } else { "" })
      + extreme.figure
      + field.end
    rules = rules.replace(from, to)
    declaration = declaration.replace(from, to)
  }

  outcome = run_on(declaration, rules, "rules parcel")
  due_step = changes.first_where(change => change.0 is :due_step)
  if due_step is some((_, extreme)) and extreme is not :million {
    expect outcome == refusal(due_step_too_fine)
  } else if declaration.contains("{Extreme.largest.figure} kg\"}\n") {
    // With its tolerance, the last item could weigh more than a weight can hold.
    expect outcome
      == refusal(`in the parcel: item 4: weight must be like "1.2 kg" or "400 to 600 g"`)
  } else if outcome.exit_code is not 0 | 3 {
    expect outcome == refusal(too_large)
  }
}
