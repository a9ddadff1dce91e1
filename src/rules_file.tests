import ./rules { Profile }
import ./samples { origin_rules }

fn profile(category: Str) -> Profile { Profile { category: key(category) } }

// What's wrong with an example once `from` has been replaced.
fn complaint(from: Str, to: Str, example: [u8] = samples.rules) -> Text {
  _ = read(example.replace(from, to)) catch e { return e.message }
  "nothing"
}

test "a category's rates, whatever its case" {
  rules = read(samples.rules)
  schedule = rules.schedule(profile(" Tobacco"), [], []) else panic("it's in the tariff")
  expect schedule.duty == Duty { percent: 10, per_kg: 56, combine: :sum }
  expect schedule.taxes.map(tax => tax.percent) == [25, 20]
  expect schedule.taxes[1].on == [:customs_value, :duty, :tax(0)]
  expect rules.schedule(profile("toys"), rules.exemptions, []) is none
}

test "a tax outside ASCII matches whatever its case" {
  renamed = samples.rules.replace(`"name": "Excise"`, `"name": "акциз"`).replace("Excise", "АКЦИЗ")
  expect read(renamed).taxes[1].standard.on == [:customs_value, :duty, :tax(0)]
}

test "an exemption waives what it names, except for the categories that it leaves out" {
  rules = read(samples.rules)
  clothing =
    rules.schedule(profile("clothing"), rules.exemptions[..1], []) else panic("it's in the tariff")
  expect clothing.duty == Duty {} and clothing.taxes[1].percent == 20
  gift = rules.schedule(profile("clothing"), rules.exemptions, []) else panic("it's in the tariff")
  expect gift.taxes[1].percent == 0
  expect rules.schedule(profile("tobacco"), rules.exemptions, [])
    == rules.schedule(profile("tobacco"), [], [])
}

test "one exemption's exception doesn't limit another, and a waived tax leaves the others" {
  rules = read(samples.rules.replace(`["duty"], "except": ["tobacco"]`, `["Excise"]`))
  tobacco =
    rules.schedule(profile("tobacco"), rules.exemptions, []) else panic("it's in the tariff")
  expect tobacco.duty == Duty { percent: 10, per_kg: 56, combine: :sum }
  expect tobacco.taxes.map(tax => tax.percent) == [0, 20]
}

test "a field that's misspelled, missing or out of range is refused" {
  expect complaint(`"per_kg": 2.19`, `"perkg": 2.19`)
    == `"tariff[2]": line 19: perkg isn't allowed here. Did you mean per_kg?`
  expect complaint(`"figures": "exact", `, "") == `"exemptions[0].figures": is needed`
  expect complaint("1.0842", "0") == `"exchange_rates[0].foreign": must be above 0`
  expect complaint("1.0842", "1.0842001")
    == `"exchange_rates[0].foreign": must have at most 6 digits after the point`
  expect complaint(`"percent": 12`, `"percent": -12`) == `"tariff[1].percent": can't be negative`
  expect complaint(`_percent": 10`, `_percent": 100`)
    == `"weight_tolerance_percent": must be below 100`
}

test "parts that disagree are refused" {
  expect complaint("JPY", "usd") == `exchange_rates: "usd" is listed twice, or is the home currency`
  expect complaint("JPY", "EUR") == `exchange_rates: "EUR" is listed twice, or is the home currency`
  expect complaint("clothing", "Books") == `tariff: "Books" is listed twice`
  expect complaint(`, "combine": "greater"`, "")
    == `tariff: "footwear" needs percent, or per_kg, or both with combine`
  expect complaint(`, "percent": 12`, "")
    == `tariff: "clothing" needs percent, or per_kg, or both with combine`
  expect complaint(`"name": "VAT"`, `"name": "excise"`) == `tax "excise": that name is taken`
  expect complaint(`"name": "VAT"`, `"name": "Duty"`) == `tax "Duty": that name is taken`
  expect complaint(`"duty"], "rounding"`, `"VAT"], "rounding"`)
    == `tax "Excise": "VAT" isn't goods, postage, customs_value, duty or an earlier tax`
  expect complaint(`"Excise"]`, `"duty"]`) == `tax "VAT": "duty" is listed twice`
  expect complaint(`"books": 5`, `"book": 5`) == `tax "VAT": "book" isn't in the tariff`
  expect complaint(`"books": 5`, `"books": 5, "BOOKS": 7`) == `tax "VAT": "BOOKS" is listed twice`
  expect complaint(`"below": 45`, `"below": 45, "at_most": 45`)
    == `exemption "Gift": it needs just one of at_most and below`
  expect complaint(`["duty"]`, `["postage"]`)
    == `exemption "Low value": "postage" isn't duty or a tax`
  expect complaint(`["tobacco"]`, `["wine"]`) == `exemption "Low value": "wine" isn't in the tariff`
}

test "the example's duty can't be paid with no places and no last stage" {
  source = samples.rules
    .replace(`"currency": "EUR"`, `"currency": "EUR", "places": 0`)
    .replace(`"amount_due"`, `"customs_value"`)
  expect read(source) fails input.Invalid {
    message: "rounding: with no amount_due stage, the step of duty must be a multiple of 1, the currency's smallest unit",
  }
}

test "a last stage that rounds nothing is still a stage" {
  expect complaint(`0.05, "mode": "half_up"`, `0.000001, "mode": "down"`)
    == "rounding: the step of amount_due must be a multiple of 0.01, the currency's smallest unit"
}

test "a country that's repeated or blank is refused" {
  expect complaint(`"US"`, `" jp"`, origin_rules) == `countries: " jp" is listed twice`
  expect complaint(`"US"`, `" "`, origin_rules) == `"countries[2]": can't be blank`
}

test "a surcharge that disagrees with the other rules is refused" {
  expect complaint(`["CN"]`, "[]", origin_rules) == `surcharge "Safeguard": origins can't be empty`
  expect complaint(`{"category": "footwear", "percent": 16.5}`, "", origin_rules)
    == `surcharge "Anti-dumping": tariff can't be empty`
  expect complaint(`["CN"]`, `["cn", ""]`, origin_rules)
    == `surcharge "Safeguard": "" isn't in countries`
  expect complaint(`"footwear", "percent": 5`, `"CLOTHING", "percent": 5`, origin_rules)
    == `surcharge "Safeguard": "CLOTHING" is listed twice`
  expect complaint(`"footwear", "percent": 5`, `"toys", "percent": 5`, origin_rules)
    == `surcharge "Safeguard": "toys" isn't in the tariff`
  expect complaint("16.5", `16.5, "per_kg": 1`, origin_rules)
    == `surcharge "Anti-dumping": "footwear" needs percent, or per_kg, or both with combine`
}

test "a surcharge can't have the name of another, a tax or a base" {
  name = each("Safeguard", "gsp", " vat", "Goods", "postage", "customs_value", "DUTY")
  expect complaint("Anti-dumping", name, origin_rules) == "surcharge \"{name}\": that name is taken"
}

test "a surcharge can be waived by its name, but a tax can't be on it" {
  rules = read(origin_rules.replace(`"Safeguard"]`, `" SAFEGUARD"]`))
  expect rules.exemptions[0].waives == [:duty, :surcharge(1)]
  expect complaint(`"Safeguard"]`, `"Safe"]`, origin_rules)
    == `exemption "Low value": "Safe" isn't duty, a tax or a surcharge`
  expect complaint(`"Excise"]`, `"Safeguard"]`, origin_rules)
    == `tax "VAT": "Safeguard" isn't goods, postage, customs_value, duty or an earlier tax`
}

test "a preference that disagrees with the other rules is refused" {
  expect complaint(`["VN"]`, "[]", origin_rules) == `preference "GSP": origins can't be empty`
  expect complaint(
    `{"category": "clothing", "per_kg": 3}, {"category": "footwear", "percent": 2}`,
    "",
    origin_rules,
  ) == `preference "GSP": tariff can't be empty`
  expect complaint(`"countries": ["CN", "JP", "US", "VN"],`, "", origin_rules)
    == `preference "Pacific pact": "JP" isn't in countries`
  expect complaint(`"footwear", "percent": 2`, `"Clothing", "percent": 2`, origin_rules)
    == `preference "GSP": "Clothing" is listed twice`
  expect complaint(`"footwear", "percent": 2`, `"toys", "percent": 2`, origin_rules)
    == `preference "GSP": "toys" isn't in the tariff`
  expect complaint(`, "at_most": 500`, each("", `, "at_most": 500, "below": 500`), origin_rules)
    == `preference "Pacific pact": without_proof: it needs just one of at_most and below`
  expect complaint(`"Safeguard"]`, `"GSP"]`, origin_rules)
    == `exemption "Low value": "GSP" isn't duty, a tax or a surcharge`
}

test "a preference can't have the name of another, a tax or a base" {
  name = each("PACIFIC PACT", "Excise", "customs_value")
  expect complaint("GSP", name, origin_rules) == "preference \"{name}\": that name is taken"
}

test "only a preference can have a threshold without proof" {
  expect complaint(`["CN"]`, `["CN"], "without_proof": {}`, origin_rules)
    == `"surcharges[1]": line 65: the name at column 47 isn't allowed here`
}
