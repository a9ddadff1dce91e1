import ./rules_file
import ./samples
import ./valuation

fn example_with(from: Str, to: Str) -> Parcel {
  read(samples.parcel.replace(from, to), rules_file.read(samples.rules))
}

fn complaint(from: Str, to: Str) -> Text {
  complaint_about(samples.parcel.replace(from, to), rules_file.read(samples.rules))
}

fn complaint_about(source: [u8], rules: Rules) -> Text {
  _ = read(source, rules) catch e { return e.message }
  "nothing"
}

test "postage is in the goods' currency unless it names its own" {
  expect example_with("USD", "jpy").postage_currency.rate.home == 0.6213
  mixed = example_with(`"postage"`, `"postage_currency": "EUR", "postage"`)
  expect mixed.postage_currency.rate == valuation.home_rate
  expect mixed.currency.rate.foreign == 1.0842
}

test "a currency outside ASCII matches whatever its case" {
  rules = rules_file.read(samples.rules.replace("USD", "руб"))
  expect read(samples.parcel.replace("USD", "РУБ"), rules).currency.rate.foreign == 1.0842
}

test "a weighing replaces the stated weight" {
  parcel = example_with(`"600 g"`, `"600 g", "weighed": "901 g"`)
  expect parcel.items[0].weight == Weight.exact(0.901)
  expect parcel.items[3].weight == Weight { least: 0.9, likely: 1, most: 1.1 }
}

fn weights(stated: Str, weighed: Str) -> Text { "\"{stated}\", \"weighed\": \"{weighed}\"" }

test "a weighing is believed if the stated weight would be refused by itself" {
  stated = each("about 2 lb", "", "0 g", "1.200 g", "1 to 2.000 g", "6 to 4 g", "9000000000000 kg")
  parcel = example_with(`"600 g"`, weights(stated, "901 g"))
  expect parcel.items[0].weight == Weight.exact(0.901)
}

test "weights are compared even if ten times either is too large to hold" {
  parcel = example_with(`"600 g"`, weights("1000000000000 kg", "9000000000000 kg"))
  expect parcel.items[0].weight == Weight.exact(9_000_000_000_000)
}

type Grams = Int where 1 <= it <= 100_000
type WholePercent = Int where 0 <= it <= 99

test "a weighing is believed just when it's within a factor of ten of the stated range" (
  grams: Grams,
  more: Grams?,
  tolerance: WholePercent,
  drawn: weight.Mass,
) {
  rules = rules_file.read(samples.rules.replace(`_percent": 10`, "_percent\": {tolerance}"))

  // The ends are in milligrams. The tolerance is only for a single figure.
  (stated, bottom, top) = if more is some(extra) {
    ("{grams} to {grams + extra} g", grams * 1000, (grams + extra) * 1000)
  } else {
    ("{grams} g", grams * 10 * (100 - tolerance), grams * 10 * (100 + tolerance))
  }

  for milligrams in [drawn.units, bottom / 10 - 1, bottom / 10, top * 10, top * 10 + 1] {
    mass = weight.Mass.of(weight.Kilograms.units(milligrams)) else continue
    source = samples.parcel.replace(`"450 g"`, weights(stated, "{mass} kg"))
    if bottom / 10 <= milligrams <= top * 10 {
      expect read(source, rules).items[2].weight == Weight.exact(mass)
    } else {
      expect complaint_about(source, rules).starts_with(
        "item 3: \"Coffee beans\" weighed {mass} kg, which is too far from the stated {stated}."
      )
    }
  }
}

test "a field that's given twice is refused" {
  expect complaint(`"postage"`, `"postage": 1, "postage"`) == `"postage": appears twice`
}

test "a declaration that can't be assessed is refused" {
  expect complaint("USD", "CHF") == `the rules have no exchange rate for "CHF"`
  expect complaint("89.00", "-89") == `"items[0].value": can't be negative`
  expect complaint("450 g", "450") == `item 3: weight must be like "1.2 kg" or "400 to 600 g"`
  expect complaint(`"weight": "1.2`, `"weighed": "1.2`)
    == `item 2: weighed must be like "1.234 kg" or "350 g"`
  expect complaint(`, "weight": "1 kg"`, "") == "item 4: it needs weight or weighed"
  expect read(
    `{"currency": "EUR", "postage": 1, "items": []}`,
    rules_file.read(samples.rules),
  ) fails input.Invalid { message: "the parcel has no items" }
}

// Each place where a figure can stand in a weight, as #, and the unit that it has there.
table Slot    | field: Str                       | is_grams: Bool {
  stated      | `"weight": "# g"`                | true
  unspaced    | `"weight": " #g "`               | true
  signed      | `"weight": "+# g"`               | true
  weighed     | `"weighed": "# g"`               | true
  upper       | `"weight": "0.000001 kg to # g"` | true
  lower       | `"weight": "# g to 99 kg"`       | true
  borrowed    | `"weight": "#  to 99999 g"`      | true
  stated_kg   | `"weight": "# kg"`               | false
  weighed_kg  | `"weighed": "#kg"`               | false
  upper_kg    | `"weight": "0.001 g to # kg"`    | false
  lower_kg    | `"weight": "# kg to 99999999 g"` | false
  borrowed_kg | `"weight": "# to 99999 kg"`      | false
}

type Whole = Int where 0 <= it <= 9999
type Thousandths = Int where 1 <= it <= 999

test "a weight is read as written, unless it's also how a whole number of grams is written" (
  whole: Whole,
  thousandths: Thousandths,
) {
  plain = "{whole}.{thousandths.zero_pad(3)}"
  for figure in [plain, "0{plain}", "{plain}0", "{plain.trim_suffix("0")}"] {
    without_point = figure.replace(".", "").to_int() else panic("the rest are digits")
    is_grouped = figure == without_point.with_commas().replace(",", ".")
    for slot in Slot.all {
      field = slot.field.replace("#", figure)
      if slot.is_grams and is_grouped {
        expect complaint(`"weight": "600 g"`, field)
          .starts_with("item 1: the point in {figure} g may mark thousands.")
      } else {
        found = example_with(`"weight": "600 g"`, field).items[0].weight
        milligrams = (whole * 1000 + thousandths) * if slot.is_grams { 1 } else { 1000 }
        expect [found.least, found.likely, found.most].any(mass => mass.units == milligrams)
      }
    }
  }
}

// Each way that JSON can hold a figure, and the name of its field.
type Spelling = bare | quoted | escaped

fn Spelling.field(self, name: Str, figure: Str) -> Text {
  match self {
    :bare => "\"{name}\":  {figure} "
    :quoted => "\"{name}\":\"{figure}\""
    :escaped => "\"{name}\": \"{figure}\"".replace("a", `\u0061`).replace(".", `\u002e`)
  }
}

// Each amount in the example's parcel, and the place that a complaint gives for it.
table Price | field: Str | figure: Str | place: Str {
  postage   | "postage"  | "38.50"     | "postage"
  jumper    | "value"    | "89.00"     | "item 1"
  boots     | "value"    | "74.99"     | "item 2"
  coffee    | "value"    | "18.00"     | "item 3"
  cookbook  | "value"    | "24.95"     | "item 4"
}

table Coin | written: Str | is_home: Bool {
  euro     | "EUR"        | true
  small    | " eur"       | true
  yen      | "JPY"        | false
}

test "an amount is read as written, unless it's also how a whole number is written" (
  whole: Whole,
  thousandths: Thousandths?,
  spelling: Spelling,
  price: Price,
  goods_coin: Coin,
  postage_coin: Coin?,
) {
  places = each(0, 2, 3, 6)
  rules = rules_file.read(
    samples.rules.replace(`"EUR"`, "\"EUR\", \"places\": {places}").replace("0.05", "1")
  )
  var currencies = "\"{goods_coin.written}\""
  if postage_coin is some(own) { currencies.add(", \"postage_currency\": \"{own.written}\"") }
  coin = if price is :postage { postage_coin else goods_coin } else { goods_coin }

  plain = "{whole}.{(thousandths else 0).zero_pad(3)}"
  for figure in [plain, "{plain}0", "{plain[..plain.size - 1]}"] {
    without_point = figure.replace(".", "").to_int() else panic("the rest are digits")
    is_grouped = figure == without_point.with_commas().replace(",", ".")
    source = samples.parcel
      .replace(`"USD"`, currencies)
      .replace("\"{price.field}\": {price.figure}", spelling.field(price.field, figure))
    if is_grouped and not (coin.is_home and places >= 3) {
      expect complaint_about(source, rules)
        .starts_with("{price.place}: the point in {figure} {coin.written} may mark thousands.")
    } else {
      parcel = read(source, rules)
      found = if price is :postage { parcel.postage } else { parcel.items[Int(price) - 1].value }
      expect money.Money.read(figure) == found
    }
  }
}

test "other points in an amount are decimal, and so is every point in the rules" {
  expect example_with("89.00", "12.3450").items[0].value == 12.345
  expect example_with("89.00", "0.125").items[0].value == 0.125
  expect example_with("38.50", "1200.500").postage == 1200.5

  rules = rules_file.read(samples.rules.replace("1.0842", "1.084"))
  expect read(samples.parcel, rules).currency.rate.foreign == 1.084
}

test "an item's own origin wins over the parcel's, even if it's blank" {
  source = samples.parcel
    .replace(`"postage"`, `"origin": "JP", "postage"`)
    .replace(`"600 g"`, `"600 g", "origin": " us"`)
    .replace(`"450 g"`, `"450 g", "origin": ""`)
  items = read(source, rules_file.read(samples.rules)).items
  expect items.map(item => item.origin) == [" us", "JP", "", "JP"]
}

test "proof of origin needs an origin" {
  expect complaint(`"450 g"`, `"450 g", "origin_proved": true`)
    == `item 3: "Coffee beans" has origin_proved, but no origin`
  expect complaint(`"450 g"`, `"450 g", "origin_proved": false`) == "nothing"
  expect complaint(`"450 g"`, `"450 g", "origin_proved": true, "origin": ""`) == "nothing"
}
