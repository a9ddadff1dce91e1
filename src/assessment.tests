import ./parcel_file
import ./rules_file
import ./samples

fn assessed(declaration: [u8], rules_text: [u8] = samples.rules) -> Assessment {
  in_force = rules_file.read(rules_text)
  assess(in_force, parcel_file.read(declaration, in_force))
}

fn Assessment.bill(self) -> Bill {
  :billed(billed) = @outcome else panic("the parcel isn't held")
  billed.bill
}

fn one_item(category: Str, value: Str, is_gift: Bool = false) -> Text {
  item =
    `{"description": "x", "category": "` + category + `", "value": ` + value + `, "weight": "1 kg"}`
  "\{\"currency\": \"EUR\", \"postage\": 5, \"gift\": {is_gift}, \"items\": [{item}]}"
}

// These figures were worked out by hand.
test "the example" {
  assessment = assessed(samples.parcel)
  expect assessment.goods == [82.09, 69.17, 16.6, 23.01]
  expect assessment.postage.paid == 35.51
  expect assessment.shares == [15.27, 12.87, 3.09, 4.28]
  expect assessment.bill().charges.map(each => each.duty) == [11.68, 6.75, 1.09, 0]
  expect assessment.bill().charges.map(each => each.taxes[1]) == [21.81, 17.76, 4.16, 1.36]
  expect assessment.bill().sum == 64.61 and assessment.bill().due == 64.6
}

test "postage can go by weight" {
  assessment = assessed(samples.parcel, samples.rules.replace(`"value"`, `"weight"`))
  expect assessment.shares == [6, 15.01, 4.5, 10]
}

test "goods of no value share the postage equally" {
  item = `{"description": "x", "category": "books", "value": 0, "weight": "1 kg"}`
  declaration = `{"currency": "EUR", "postage": 1, "items": [` + [item, item, item].join(",") + "]}"
  expect assessed(declaration).shares == [0.34, 0.33, 0.33]
}

test "an exemption ends at its limit" {
  expect assessed(one_item("clothing", "150")).bill().charges[0].duty == 0
  expect assessed(one_item("clothing", "150.000001")).bill().charges[0].duty == 18.6
}

test "an exemption for gifts needs a gift" {
  expect assessed(one_item("clothing", "39.99", is_gift: true)).bill().due == 0
  expect assessed(one_item("clothing", "40", is_gift: true)).bill().due == 9
  expect assessed(one_item("clothing", "39.99")).bill().due == 9
}

test "a threshold takes the postage at its own currency's rate" {
  // 32.52 USD is 29.99 EUR. 2,414 JPY is 15.00 EUR, and 2,416 JPY is 15.01.
  gift = one_item("clothing", "32.52", is_gift: true)
    .replace(`"EUR"`, `"USD", "postage_currency": "JPY"`)
  expect assessed(gift.replace(": 5,", ": 2414,")).granted.size == 2
  expect assessed(gift.replace(": 5,", ": 2416,")).granted.size == 1
}

test "an unknown category holds the parcel, and still takes its share of the postage" {
  assessment = assessed(samples.parcel.replace("footwear", "boots"))
  :held(items) = assessment.outcome else panic("the parcel is held")
  expect items.map(each => each?.charges.total) == [33.49, none, 5.25, 1.36]
  expect assessment.shares == [15.27, 12.87, 3.09, 4.28]
}

test "an unknown or blank category holds even an exempt parcel" {
  expect assessed(one_item(each("toys", ""), "1", is_gift: true)).outcome is :held(_)
}
