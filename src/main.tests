// These tests run the real main on a simulated machine.
import server/scenarios { CommandResult, run_command, write_file }
import ./samples

const worksheet: [u8] = embed "../examples/worksheet.txt"

fn with_tool(scene: fn()) {
  scenarios.run(main, autostart: false, () => {
    write_file("rules", samples.rules)
    write_file("parcel", samples.parcel)
    scene()
  })
}

// Runs the example with `from` replaced in its parcel.
fn run_with(from: Str, to: Str) -> CommandResult {
  run_command("rules -", input: samples.parcel.replace(from, to).utf8_lossy())
}

// `weights` has the item's `weight` or `weighed` field, or both.
fn item(description: Str, category: Str, value: Int, weights: Str) -> Text {
  """
    \{"description": "{description}", "category": "{category}", "value": {value}, {weights}}
    """
}

test "the example's worksheet" with scenarios {
  with_tool(() => {
    expect run_command("rules parcel")
      == CommandResult { exit_code: 3, stdout: worksheet.utf8_lossy() }
  })
}

test "the amount is final once the boots have been weighed" with scenarios {
  with_tool(() => {
    weighed = run_with(`1.8 kg"`, `1.8 kg", "weighed": "1.72 kg"`)
    expect weighed.exit_code == 0
    expect weighed.stdout.ends_with(
      "Amount due: 66.25 EUR\nNo weights within the stated ranges would change it.\n"
    )
  })
}

// Runs a parcel under the example's rules, or under others, with a least amount added.
fn run_with_least(least: Str, declaration: Str, rules: [u8] = samples.rules) -> CommandResult {
  field = `"least_to_collect": ` + least + `, "rounding": {` + "\n"
  write_file("rules", rules.replace(`"rounding": {` + "\n", field))
  run_command("rules -", input: declaration)
}

fn in_euros(postage: Str, items: [Text], is_gift: Bool = false) -> Text {
  """
    \{"currency": "EUR", "postage": {postage}, "gift": {is_gift}, "items": [{items.join(", ")}]}
    """
}

fn without_exemptions() -> Text {
  samples.rules.cut_bytes(",\n  \"exemptions\"").0.utf8_lossy() + "}"
}

const paperback =
  `{"description": "Paperback", "category": "books", "value": 12.99, "weighed": "300 g"}`

fn scarf() -> Text { item("Scarf", "clothing", 20, `"weighed": "150 g"`) }

fn coffee(weights: Str) -> Text { item("Coffee beans", "coffee", 8, weights) }

test "an amount below the least isn't collected" with scenarios {
  stdout = """
    Parcel
    Goods: 12.99 EUR
    Postage: 4.50 EUR, spread by value
    Exemption "Low value": granted, as the exact value of goods, 12.99, is at most 150.00
    Exemption "Gift": not granted, as the parcel isn't a gift

    1. Paperback (books, 0.3 kg)
      Goods                             12.99
      Postage share                      4.50
      Customs value                     17.49
      Duty            exempt             0.00
      Excise          0% of 17.49        0.00
      VAT             5% of 17.49        0.87
      Item's charges                     0.87

    Totals
      Duty                               0.00
      Excise                             0.00
      VAT                                0.87
      All charges                        0.87
      Rounded         half up, to 0.05   0.85
      Not collected   below 5.00         0.00

    Amount due: 0.00 EUR

    """
  with_tool(() => {
    expect run_with_least("5", in_euros("4.5", [paperback]))
      == CommandResult { exit_code: 0, stdout }
  })
}

test "charges that round up to the least amount are collected in full" with scenarios {
  stdout = """
    Parcel
    Goods: 20.00 EUR
    Postage: 4.90 EUR, spread by value
    Exemption "Low value": granted, as the exact value of goods, 20.00, is at most 150.00
    Exemption "Gift": not granted, as the parcel isn't a gift

    1. Scarf (clothing, 0.15 kg)
      Goods                             20.00
      Postage share                      4.90
      Customs value                     24.90
      Duty            exempt             0.00
      Excise          0% of 24.90        0.00
      VAT             20% of 24.90       4.98
      Item's charges                     4.98

    Totals
      Duty                               0.00
      Excise                             0.00
      VAT                                4.98
      All charges                        4.98
      Rounded         half up, to 0.05   5.00

    Amount due: 5.00 EUR

    """
  with_tool(() => {
    expect run_with_least("5", in_euros("4.9", [scarf()])) == CommandResult { exit_code: 0, stdout }
  })
}

test "charges that round down to below the least amount aren't collected" with scenarios {
  stdout = """
    Parcel
    Goods: 20.00 EUR
    Postage: 5.10 EUR, spread by value
    Exemption "Low value": granted, as the exact value of goods, 20.00, is at most 150.00
    Exemption "Gift": not granted, as the parcel isn't a gift

    1. Scarf (clothing, 0.15 kg)
      Goods                             20.00
      Postage share                      5.10
      Customs value                     25.10
      Duty            exempt             0.00
      Excise          0% of 25.10        0.00
      VAT             20% of 25.10       5.02
      Item's charges                     5.02

    Totals
      Duty                               0.00
      Excise                             0.00
      VAT                                5.02
      All charges                        5.02
      Rounded         half up, to 0.05   5.00
      Not collected   below 5.01         0.00

    Amount due: 0.00 EUR

    """
  with_tool(() => {
    expect run_with_least("5.01", in_euros("5.1", [scarf()]))
      == CommandResult { exit_code: 0, stdout }
  })
}

test "the least amount is for the whole parcel, and not for each item" with scenarios {
  items = [
    item("Socks", "clothing", 12, `"weighed": "100 g"`),
    item("Cap", "clothing", 12, `"weighed": "120 g"`),
  ]
  stdout = """
    Parcel
    Goods: 24.00 EUR
    Postage: 6.00 EUR, spread by value
    Exemption "Low value": granted, as the exact value of goods, 24.00, is at most 150.00
    Exemption "Gift": not granted, as the parcel isn't a gift

    1. Socks (clothing, 0.1 kg)
      Goods                         12.00
      Postage share                  3.00
      Customs value                 15.00
      Duty            exempt         0.00
      Excise          0% of 15.00    0.00
      VAT             20% of 15.00   3.00
      Item's charges                 3.00

    2. Cap (clothing, 0.12 kg)
      Goods                         12.00
      Postage share                  3.00
      Customs value                 15.00
      Duty            exempt         0.00
      Excise          0% of 15.00    0.00
      VAT             20% of 15.00   3.00
      Item's charges                 3.00

    Totals
      Duty                           0.00
      Excise                         0.00
      VAT                            6.00
      All charges                    6.00

    Amount due: 6.00 EUR

    """
  with_tool(() => {
    expect run_with_least("5", in_euros("6", items)) == CommandResult { exit_code: 0, stdout }
  })
}

test "nothing needs weighing if no weight would reach the least amount" with scenarios {
  declaration = in_euros("3", [coffee(`"weight": "500 g"`)])
  stdout = """
    Parcel
    Goods: 8.00 EUR
    Postage: 3.00 EUR, spread by value

    1. Coffee beans (coffee, about 0.5 kg)
      Goods                              8.00
      Postage share                      3.00
      Customs value                     11.00
      Duty            0.5 kg at 2.19     1.09
      Excise          0% of 12.09        0.00
      VAT             20% of 12.09       2.42
      Item's charges                     3.51

    Totals
      Duty                               1.09
      Excise                             0.00
      VAT                                2.42
      All charges                        3.51
      Rounded         half up, to 0.05   3.50
      Not collected   below 5.00         0.00

    Amount due: 0.00 EUR
    No weights within the stated ranges would change it.

    """
  with_tool(() => {
    expect run_with_least("5", declaration, without_exemptions())
      == CommandResult { exit_code: 0, stdout }
  })
}

test "a parcel that already owes nothing forgoes nothing" with scenarios {
  stdout = """
    Parcel
    Goods: 20.00 EUR
    Postage: 5.00 EUR, spread by value
    Exemption "Low value": granted, as the exact value of goods, 20.00, is at most 150.00
    Exemption "Gift": granted, as the converted value of goods and postage, 25.00, is below 45.00

    1. Scarf (clothing, 0.15 kg)
      Goods                        20.00
      Postage share                 5.00
      Customs value                25.00
      Duty            exempt        0.00
      Excise          0% of 25.00   0.00
      VAT             exempt        0.00
      Item's charges                0.00

    Totals
      Duty                          0.00
      Excise                        0.00
      VAT                           0.00
      All charges                   0.00

    Amount due: 0.00 EUR

    """
  with_tool(() => {
    expect run_with_least("5", in_euros("5", [scarf()], is_gift: true))
      == CommandResult { exit_code: 0, stdout }
  })
}

test "the least amount is written with the currency's places" with scenarios {
  rules = """
    \{"currency": "JPY", "places": 0, "spread_postage_by": "value",
      "customs_value": "goods_and_postage", "weight_tolerance_percent": 10,
      "rounding": \{
        "conversion": \{"to": 1, "mode": "down"}, "duty": \{"to": 1, "mode": "down"}},
      "tariff": [\{"category": "clothing", "percent": 9.1}]}
    """
  socks = item("Socks", "clothing", 890, `"weighed": "100 g"`)
  declaration = `{"currency": "JPY", "postage": 200, "items": [` + socks + "]}"
  stdout = """
    Parcel
    Goods: 890 JPY
    Postage: 200 JPY, spread by value

    1. Socks (clothing, 0.1 kg)
      Goods                          890
      Postage share                  200
      Customs value                 1090
      Duty            9.1% of 1090    99
      Item's charges                  99

    Totals
      Duty                            99
      All charges                     99
      Not collected   below 100        0

    Amount due: 0 JPY

    """
  with_tool(() => {
    expect run_with_least("100", declaration, rules) == CommandResult { exit_code: 0, stdout }
  })
}

test "a least amount of 0 changes nothing" with scenarios {
  with_tool(() => {
    expect run_with_least("0", samples.parcel.utf8_lossy())
      == CommandResult { exit_code: 3, stdout: worksheet.utf8_lossy() }
  })
}

test "a least amount can be finer than the currency" with scenarios {
  with_tool(() => {
    expect run_with_least("5.000001", in_euros("5", [scarf()])).stdout
      .ends_with("  Not collected   below 5.000001   0.00\n\nAmount due: 0.00 EUR\n")
  })
}

test "charges that round to nothing have no row for what isn't collected" with scenarios {
  leaflet = item("Leaflet", "books", 0, `"weighed": "10 g"`)
  with_tool(() => {
    expect run_with_least("5", in_euros("0.4", [leaflet])).stdout
      .ends_with("  Rounded         half up, to 0.05  0.00\n\nAmount due: 0.00 EUR\n")
  })
}

fn run_coffee(weights: Str) -> CommandResult {
  run_with_least("5", in_euros("3", [coffee(weights)]), without_exemptions())
}

test "a parcel that could reach the least amount on the scales isn't released unweighed"
    with scenarios {
  with_tool(() => {
    unweighed = run_coffee(`"weight": "1 kg"`)
    expect unweighed.exit_code == 3
    expect unweighed.stdout.ends_with("""
        All charges                        4.83
        Rounded         half up, to 0.05   4.85
        Not collected   below 5.00         0.00

      Provisional amount: 0.00 EUR
      WEIGH THESE ITEMS. The amount due is at least 0.00, and at most 5.10.
        Item             Could weigh       Due if lightest  Due if heaviest
        1. Coffee beans  0.9 kg to 1.1 kg             0.00             5.10
      Each row has the other items at their stated weights.

      """)
    expect run_coffee(`"weighed": "1 kg"`).stdout.ends_with("\nAmount due: 0.00 EUR\n")
    expect run_coffee(`"weighed": "1.001 kg"`).stdout.ends_with("\nAmount due: 5.10 EUR\n")
  })
}

test "a parcel that could fall below the least amount has a range from nothing" with scenarios {
  with_tool(() => {
    unweighed = run_coffee(`"weight": "1.1 kg"`)
    expect unweighed.exit_code == 3
    expect unweighed.stdout.ends_with("""
        Rounded         half up, to 0.05   5.10

      Provisional amount: 5.10 EUR
      WEIGH THESE ITEMS. The amount due is at least 0.00, and at most 5.60.
        Item             Could weigh         Due if lightest  Due if heaviest
        1. Coffee beans  0.99 kg to 1.21 kg             0.00             5.60
      Each row has the other items at their stated weights.

      """)
  })
}

test "a parcel below the least amount as stated waits for the scales" with scenarios {
  declaration = in_euros("3", [coffee(`"weight": "500 g"`)])
  stdout = """
    Parcel
    Goods: 8.00 EUR
    Postage: 3.00 EUR, spread by value

    1. Coffee beans (coffee, about 0.5 kg)
      Goods                              8.00
      Postage share                      3.00
      Customs value                     11.00
      Duty            0.5 kg at 2.19     1.09
      Excise          0% of 12.09        0.00
      VAT             20% of 12.09       2.42
      Item's charges                     3.51

    Totals
      Duty                               1.09
      Excise                             0.00
      VAT                                2.42
      All charges                        3.51
      Rounded         half up, to 0.05   3.50
      Not collected   below 3.60         0.00

    Provisional amount: 0.00 EUR
    WEIGH THESE ITEMS. The amount due is at least 0.00, and at most 3.75.
      Item             Could weigh         Due if lightest  Due if heaviest
      1. Coffee beans  0.45 kg to 0.55 kg             0.00             3.75
    Each row has the other items at their stated weights.

    """
  with_tool(() => {
    expect run_with_least("3.6", declaration, without_exemptions())
      == CommandResult { exit_code: 3, stdout }
  })
}

test "a parcel at just the least amount as stated waits for the scales too" with scenarios {
  declaration = in_euros("3", [coffee(`"weight": "400 to 600 g"`)])
  stdout = """
    Parcel
    Goods: 8.00 EUR
    Postage: 3.00 EUR, spread by value

    1. Coffee beans (coffee, about 0.5 kg)
      Goods                              8.00
      Postage share                      3.00
      Customs value                     11.00
      Duty            0.5 kg at 2.19     1.09
      Excise          0% of 12.09        0.00
      VAT             20% of 12.09       2.42
      Item's charges                     3.51

    Totals
      Duty                               1.09
      Excise                             0.00
      VAT                                2.42
      All charges                        3.51
      Rounded         half up, to 0.05   3.50

    Provisional amount: 3.50 EUR
    WEIGH THESE ITEMS. The amount due is at least 0.00, and at most 3.75.
      Item             Could weigh       Due if lightest  Due if heaviest
      1. Coffee beans  0.4 kg to 0.6 kg             0.00             3.75
    Each row has the other items at their stated weights.

    """
  with_tool(() => {
    expect run_with_least("3.5", declaration, without_exemptions())
      == CommandResult { exit_code: 3, stdout }
  })
}
