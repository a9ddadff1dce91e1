// Amounts that are too small to collect.
import server/scenarios { CommandResult }
import ../samples
import ./setup { item, parcel_of, run_on, with_field, without_field }

const paperback = item("Paperback", "books", "12.99", weighed: "300 g")
const scarf = item("Scarf", "clothing", "20", weighed: "150 g")

fn with_least(least: Str, rules: [u8] = samples.rules) -> Text {
  with_field(rules, "least_to_collect", least)
}

// An exemption would waive the duty on a few coffee beans, and then their weight wouldn't matter.
fn no_exemptions() -> Text { without_field(samples.rules, "exemptions") }

// Amounts that are final.

test "an amount below the least isn't collected" with scenarios {
  stdout = """
    Parcel
    Goods: 12.99 EUR
    Postage: 4.50 EUR, spread by value
    Exemption "Low value": granted, as the exact value of goods, 12.99, is at most 150.00
    Exemption "Gift": not granted, as the parcel isn't a gift

    1. Paperback (books, 0.3 kg)
      Goods                             12.99
      Postage share                      4.50
      Customs value                     17.49
      Duty            exempt             0.00
      Excise          0% of 17.49        0.00
      VAT             5% of 17.49        0.87
      Item's charges                     0.87

    Totals
      Duty                               0.00
      Excise                             0.00
      VAT                                0.87
      All charges                        0.87
      Rounded         half up, to 0.05   0.85
      Not collected   below 5.00         0.00

    Amount due: 0.00 EUR

    """
  expect run_on(parcel_of([paperback], postage: "4.5"), with_least("5"))
    == CommandResult { exit_code: 0, stdout }
}

test "charges that round up to the least amount are collected in full" with scenarios {
  stdout = """
    Parcel
    Goods: 20.00 EUR
    Postage: 4.90 EUR, spread by value
    Exemption "Low value": granted, as the exact value of goods, 20.00, is at most 150.00
    Exemption "Gift": not granted, as the parcel isn't a gift

    1. Scarf (clothing, 0.15 kg)
      Goods                             20.00
      Postage share                      4.90
      Customs value                     24.90
      Duty            exempt             0.00
      Excise          0% of 24.90        0.00
      VAT             20% of 24.90       4.98
      Item's charges                     4.98

    Totals
      Duty                               0.00
      Excise                             0.00
      VAT                                4.98
      All charges                        4.98
      Rounded         half up, to 0.05   5.00

    Amount due: 5.00 EUR

    """
  expect run_on(parcel_of([scarf], postage: "4.9"), with_least("5"))
    == CommandResult { exit_code: 0, stdout }
}

test "charges that round down to below the least amount aren't collected" with scenarios {
  stdout = """
    Parcel
    Goods: 20.00 EUR
    Postage: 5.10 EUR, spread by value
    Exemption "Low value": granted, as the exact value of goods, 20.00, is at most 150.00
    Exemption "Gift": not granted, as the parcel isn't a gift

    1. Scarf (clothing, 0.15 kg)
      Goods                             20.00
      Postage share                      5.10
      Customs value                     25.10
      Duty            exempt             0.00
      Excise          0% of 25.10        0.00
      VAT             20% of 25.10       5.02
      Item's charges                     5.02

    Totals
      Duty                               0.00
      Excise                             0.00
      VAT                                5.02
      All charges                        5.02
      Rounded         half up, to 0.05   5.00
      Not collected   below 5.01         0.00

    Amount due: 0.00 EUR

    """
  expect run_on(parcel_of([scarf], postage: "5.1"), with_least("5.01"))
    == CommandResult { exit_code: 0, stdout }
}

test "the least amount is for the whole parcel, and not for each item" with scenarios {
  items = [
    item("Socks", "clothing", "12", weighed: "100 g"),
    item("Cap", "clothing", "12", weighed: "120 g"),
  ]
  stdout = """
    Parcel
    Goods: 24.00 EUR
    Postage: 6.00 EUR, spread by value
    Exemption "Low value": granted, as the exact value of goods, 24.00, is at most 150.00
    Exemption "Gift": not granted, as the parcel isn't a gift

    1. Socks (clothing, 0.1 kg)
      Goods                         12.00
      Postage share                  3.00
      Customs value                 15.00
      Duty            exempt         0.00
      Excise          0% of 15.00    0.00
      VAT             20% of 15.00   3.00
      Item's charges                 3.00

    2. Cap (clothing, 0.12 kg)
      Goods                         12.00
      Postage share                  3.00
      Customs value                 15.00
      Duty            exempt         0.00
      Excise          0% of 15.00    0.00
      VAT             20% of 15.00   3.00
      Item's charges                 3.00

    Totals
      Duty                           0.00
      Excise                         0.00
      VAT                            6.00
      All charges                    6.00

    Amount due: 6.00 EUR

    """
  expect run_on(parcel_of(items, postage: "6"), with_least("5"))
    == CommandResult { exit_code: 0, stdout }
}

test "a parcel that already owes nothing forgoes nothing" with scenarios {
  stdout = """
    Parcel
    Goods: 20.00 EUR
    Postage: 5.00 EUR, spread by value
    Exemption "Low value": granted, as the exact value of goods, 20.00, is at most 150.00
    Exemption "Gift": granted, as the converted value of goods and postage, 25.00, is below 45.00

    1. Scarf (clothing, 0.15 kg)
      Goods                        20.00
      Postage share                 5.00
      Customs value                25.00
      Duty            exempt        0.00
      Excise          0% of 25.00   0.00
      VAT             exempt        0.00
      Item's charges                0.00

    Totals
      Duty                          0.00
      Excise                        0.00
      VAT                           0.00
      All charges                   0.00

    Amount due: 0.00 EUR

    """
  expect run_on(parcel_of([scarf], postage: "5", is_gift: true), with_least("5"))
    == CommandResult { exit_code: 0, stdout }
}

test "charges that round to nothing have no row for what isn't collected" with scenarios {
  leaflet = item("Leaflet", "books", "0", weighed: "10 g")
  expect run_on(parcel_of([leaflet], postage: "0.4"), with_least("5")).stdout
    .ends_with("  Rounded         half up, to 0.05  0.00\n\nAmount due: 0.00 EUR\n")
}

test "the least amount is written with the currency's places" with scenarios {
  rules = """
    \{"currency": "JPY", "places": 0, "spread_postage_by": "value",
      "customs_value": "goods_and_postage", "weight_tolerance_percent": 10,
      "rounding": \{
        "conversion": \{"to": 1, "mode": "down"}, "duty": \{"to": 1, "mode": "down"}},
      "tariff": [\{"category": "clothing", "percent": 9.1}]}
    """
  socks = item("Socks", "clothing", "890", weighed: "100 g")
  stdout = """
    Parcel
    Goods: 890 JPY
    Postage: 200 JPY, spread by value

    1. Socks (clothing, 0.1 kg)
      Goods                          890
      Postage share                  200
      Customs value                 1090
      Duty            9.1% of 1090    99
      Item's charges                  99

    Totals
      Duty                            99
      All charges                     99
      Not collected   below 100        0

    Amount due: 0 JPY

    """
  expect run_on(parcel_of([socks], postage: "200", currency: "JPY"), with_least("100", rules))
    == CommandResult { exit_code: 0, stdout }
}

test "a least amount can be finer than the currency" with scenarios {
  expect run_on(parcel_of([scarf], postage: "5"), with_least("5.000001")).stdout
    .ends_with("  Not collected   below 5.000001   0.00\n\nAmount due: 0.00 EUR\n")
}

test "a least amount of 0 changes nothing" with scenarios {
  expect run_on(samples.parcel, with_least("0"))
    == CommandResult { exit_code: 3, stdout: samples.worksheet.utf8_lossy() }
}

// The advice on weighing.

test "nothing needs weighing if no weight would reach the least amount" with scenarios {
  coffee = item("Coffee beans", "coffee", "8", weight: "500 g")
  stdout = """
    Parcel
    Goods: 8.00 EUR
    Postage: 3.00 EUR, spread by value

    1. Coffee beans (coffee, about 0.5 kg)
      Goods                              8.00
      Postage share                      3.00
      Customs value                     11.00
      Duty            0.5 kg at 2.19     1.09
      Excise          0% of 12.09        0.00
      VAT             20% of 12.09       2.42
      Item's charges                     3.51

    Totals
      Duty                               1.09
      Excise                             0.00
      VAT                                2.42
      All charges                        3.51
      Rounded         half up, to 0.05   3.50
      Not collected   below 5.00         0.00

    Amount due: 0.00 EUR
    No weights within the stated ranges would change it.

    """
  expect run_on(parcel_of([coffee], postage: "3"), with_least("5", no_exemptions()))
    == CommandResult { exit_code: 0, stdout }
}

test "a parcel that could reach the least amount on the scales isn't released unweighed"
    with scenarios {
  rules = with_least("5", no_exemptions())
  stated = parcel_of([item("Coffee beans", "coffee", "8", weight: "1 kg")], postage: "3")
  unweighed = run_on(stated, rules)
  expect unweighed.exit_code == 3
  expect unweighed.stdout.ends_with("""
      All charges                        4.83
      Rounded         half up, to 0.05   4.85
      Not collected   below 5.00         0.00

    Provisional amount: 0.00 EUR
    WEIGH THESE ITEMS. The amount due is at least 0.00, and at most 5.10.
      Item             Could weigh       Due if lightest  Due if heaviest
      1. Coffee beans  0.9 kg to 1.1 kg             0.00             5.10
    Each row has the other items at their stated weights.

    """)
  expect run_on(with_field(stated, "items.0.weighed", `"1 kg"`), rules).stdout
    .ends_with("\nAmount due: 0.00 EUR\n")
  expect run_on(with_field(stated, "items.0.weighed", `"1.001 kg"`), rules).stdout
    .ends_with("\nAmount due: 5.10 EUR\n")
}

test "a parcel that could fall below the least amount has a range from nothing" with scenarios {
  coffee = item("Coffee beans", "coffee", "8", weight: "1.1 kg")
  unweighed = run_on(parcel_of([coffee], postage: "3"), with_least("5", no_exemptions()))
  expect unweighed.exit_code == 3
  expect unweighed.stdout.ends_with("""
      Rounded         half up, to 0.05   5.10

    Provisional amount: 5.10 EUR
    WEIGH THESE ITEMS. The amount due is at least 0.00, and at most 5.60.
      Item             Could weigh         Due if lightest  Due if heaviest
      1. Coffee beans  0.99 kg to 1.21 kg             0.00             5.60
    Each row has the other items at their stated weights.

    """)
}

test "a parcel below the least amount as stated waits for the scales" with scenarios {
  coffee = item("Coffee beans", "coffee", "8", weight: "500 g")
  stdout = """
    Parcel
    Goods: 8.00 EUR
    Postage: 3.00 EUR, spread by value

    1. Coffee beans (coffee, about 0.5 kg)
      Goods                              8.00
      Postage share                      3.00
      Customs value                     11.00
      Duty            0.5 kg at 2.19     1.09
      Excise          0% of 12.09        0.00
      VAT             20% of 12.09       2.42
      Item's charges                     3.51

    Totals
      Duty                               1.09
      Excise                             0.00
      VAT                                2.42
      All charges                        3.51
      Rounded         half up, to 0.05   3.50
      Not collected   below 3.60         0.00

    Provisional amount: 0.00 EUR
    WEIGH THESE ITEMS. The amount due is at least 0.00, and at most 3.75.
      Item             Could weigh         Due if lightest  Due if heaviest
      1. Coffee beans  0.45 kg to 0.55 kg             0.00             3.75
    Each row has the other items at their stated weights.

    """
  expect run_on(parcel_of([coffee], postage: "3"), with_least("3.6", no_exemptions()))
    == CommandResult { exit_code: 3, stdout }
}

test "a parcel at just the least amount as stated waits for the scales too" with scenarios {
  coffee = item("Coffee beans", "coffee", "8", weight: "400 to 600 g")
  stdout = """
    Parcel
    Goods: 8.00 EUR
    Postage: 3.00 EUR, spread by value

    1. Coffee beans (coffee, about 0.5 kg)
      Goods                              8.00
      Postage share                      3.00
      Customs value                     11.00
      Duty            0.5 kg at 2.19     1.09
      Excise          0% of 12.09        0.00
      VAT             20% of 12.09       2.42
      Item's charges                     3.51

    Totals
      Duty                               1.09
      Excise                             0.00
      VAT                                2.42
      All charges                        3.51
      Rounded         half up, to 0.05   3.50

    Provisional amount: 3.50 EUR
    WEIGH THESE ITEMS. The amount due is at least 0.00, and at most 3.75.
      Item             Could weigh       Due if lightest  Due if heaviest
      1. Coffee beans  0.4 kg to 0.6 kg             0.00             3.75
    Each row has the other items at their stated weights.

    """
  expect run_on(parcel_of([coffee], postage: "3"), with_least("3.5", no_exemptions()))
    == CommandResult { exit_code: 3, stdout }
}
