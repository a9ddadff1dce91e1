// These tests run the real main on a simulated machine.
import server/scenarios { CommandResult, run_command, write_file }
import ./samples

const worksheet: [u8] = embed "../examples/worksheet.txt"

fn with_tool(scene: fn()) {
  scenarios.run(main, autostart: false, () => {
    write_file("rules", samples.rules)
    write_file("parcel", samples.parcel)
    scene()
  })
}

// Runs the example with `from` replaced in its parcel.
fn run_with(from: Str, to: Str) -> CommandResult {
  run_command("rules -", input: samples.parcel.replace(from, to).utf8_lossy())
}

// `weights` has the item's `weight` or `weighed` field, or both.
fn item(description: Str, category: Str, value: Int, weights: Str) -> Text {
  """
    \{"description": "{description}", "category": "{category}", "value": {value}, {weights}}
    """
}

test "the example's worksheet" with scenarios {
  with_tool(() => {
    expect run_command("rules parcel")
      == CommandResult { exit_code: 3, stdout: worksheet.utf8_lossy() }
  })
}

test "the amount is final once the boots have been weighed" with scenarios {
  with_tool(() => {
    weighed = run_with(`1.8 kg"`, `1.8 kg", "weighed": "1.72 kg"`)
    expect weighed.exit_code == 0
    expect weighed.stdout.ends_with(
      "Amount due: 66.25 EUR\nNo weights within the stated ranges would change it.\n"
    )
  })
}

test "an exemption shows its value, and what it waives" with scenarios {
  with_tool(() => {
    // 162.63 USD is exactly 150 EUR.
    exempt = run_with("89.00", "44.69").stdout
    expect exempt.contains("granted, as the exact value of goods, 150.00, is at most 150.00\n")
    expect exempt.count("exempt ") == 4
    charged = run_with("89.00", "44.690001").stdout
    expect charged.contains(
      "not granted, as the exact value of goods, 150.000000..., is above 150.00\n"
    )
    expect charged.count("exempt ") == 0
  })
}

// Runs a parcel under the example's rules with origins, or under others.
fn run_by_origin(declaration: Str, rules: [u8] = samples.origin_rules) -> CommandResult {
  write_file("rules", rules)
  run_command("rules -", input: declaration)
}

test "waiving duty leaves a surcharge, unless that's named too" with scenarios {
  declaration = """
    \{"currency": "EUR", "postage": 12, "items": [
      \{"description": "Sandals", "category": "footwear", "value": 60, "weight": "700 g",
        "origin": "CN"},
      \{"description": "Scarf", "category": "clothing", "value": 30, "weight": "200 g"},
      \{"description": "Gloves", "category": "clothing", "value": 30, "weight": "100 g",
        "origin": "JP"}]}
    """
  stdout = """
    Parcel
    Goods: 120.00 EUR
    Postage: 12.00 EUR, spread by value
    Exemption "Low value": granted, as the exact value of goods, 120.00, is at most 150.00
    Exemption "Gift": not granted, as the parcel isn't a gift

    1. Sandals (footwear, from CN, about 0.7 kg)
      Goods                             60.00
      Postage share                      6.00
      Customs value                     66.00
      General duty    exempt             0.00
      Anti-dumping    16.5% of 66.00    10.89
      Safeguard       exempt             0.00
      Duty                              10.89
      Excise          0% of 76.89        0.00
      VAT             20% of 76.89      15.38
      Item's charges                    26.27

    2. Scarf (clothing, about 0.2 kg)
      Goods                             30.00
      Postage share                      3.00
      Customs value                     33.00
      Duty            exempt             0.00
      Excise          0% of 33.00        0.00
      VAT             20% of 33.00       6.60
      Item's charges                     6.60

    3. Gloves (clothing, from JP, about 0.1 kg)
      Goods                             30.00
      Postage share                      3.00
      Customs value                     33.00
      Duty            exempt             0.00
      Excise          0% of 33.00        0.00
      VAT             20% of 33.00       6.60
      Item's charges                     6.60

    Totals
      Duty                              10.89
      Excise                             0.00
      VAT                               28.58
      All charges                       39.47
      Rounded         half up, to 0.05  39.45

    Amount due: 39.45 EUR
    No weights within the stated ranges would change it.

    """
  with_tool(() => {
    expect run_by_origin(declaration) == CommandResult { exit_code: 0, stdout }
  })
}

test "past its threshold, a preference needs proof of origin" with scenarios {
  declaration = """
    \{"currency": "EUR", "postage": 30, "origin": "JP", "items": [
      \{"description": "Silk jacket", "category": "clothing", "value": 400, "weight": "800 g",
        "origin_proved": true},
      \{"description": "Kimono", "category": "clothing", "value": 150, "weight": "1 kg"},
      \{"description": "Jeans", "category": "clothing", "value": 50, "weight": "600 g",
        "origin": "US", "origin_proved": true}]}
    """
  stdout = """
    Parcel
    Goods: 600.00 EUR
    Postage: 30.00 EUR, spread by value
    Exemption "Low value": not granted, as the exact value of goods, 600.00, is above 150.00
    Exemption "Gift": not granted, as the parcel isn't a gift
    Preference "Pacific pact" without proof: not granted, as the exact value of goods, 600.00, is above 500.00

    1. Silk jacket (clothing, from JP, about 0.8 kg)
      Goods                                400.00
      Postage share                         20.00
      Customs value                        420.00
      General duty    12% of 420.00         50.40
      Pacific pact    4% of 420.00          16.80
      Duty                                  16.80
      Excise          0% of 436.80           0.00
      VAT             20% of 436.80         87.36
      Item's charges                       104.16

    2. Kimono (clothing, from JP, about 1 kg)
      Goods                                150.00
      Postage share                          7.50
      Customs value                        157.50
      General duty    12% of 157.50         18.90
      Pacific pact    no proof of origin  refused
      Duty                                  18.90
      Excise          0% of 176.40           0.00
      VAT             20% of 176.40         35.28
      Item's charges                        54.18

    3. Jeans (clothing, from US, about 0.6 kg)
      Goods                                 50.00
      Postage share                          2.50
      Customs value                         52.50
      Duty            12% of 52.50           6.30
      Excise          0% of 58.80            0.00
      VAT             20% of 58.80          11.76
      Item's charges                        18.06

    Totals
      Duty                                  42.00
      Excise                                 0.00
      VAT                                  134.40
      All charges                          176.40

    Amount due: 176.40 EUR
    No weights within the stated ranges would change it.

    """
  with_tool(() => {
    expect run_by_origin(declaration) == CommandResult { exit_code: 0, stdout }
  })
}

test "an item pays its lowest duty, and its surcharges on top" with scenarios {
  declaration = """
    \{"currency": "EUR", "postage": 30, "items": [
      \{"description": "Shirts", "category": "clothing", "value": 100, "weighed": "500 g",
        "origin": "vn"},
      \{"description": "Trainers", "category": "footwear", "value": 150, "weighed": "900 g",
        "origin": "VN", "origin_proved": true},
      \{"description": "Clogs", "category": "footwear", "value": 50, "weighed": "2 kg",
        "origin": "JP"}]}
    """
  stdout = """
    Parcel
    Goods: 300.00 EUR
    Postage: 30.00 EUR, spread by value
    Exemption "Low value": not granted, as the exact value of goods, 300.00, is above 150.00
    Exemption "Gift": not granted, as the parcel isn't a gift
    Preference "Pacific pact" without proof: granted, as the exact value of goods, 300.00, is at most 500.00

    1. Shirts (clothing, from vn, 0.5 kg)
      Goods                                                                       100.00
      Postage share                                                                10.00
      Customs value                                                               110.00
      General duty    12% of 110.00                                                13.20
      Pacific pact    4% of 110.00                                                  4.40
      GSP             no proof of origin                                         refused
      Duty                                                                          4.40
      Excise          0% of 114.40                                                  0.00
      VAT             20% of 114.40                                                22.88
      Item's charges                                                               27.28

    2. Trainers (footwear, from VN, 0.9 kg)
      Goods                                                                       150.00
      Postage share                                                                15.00
      Customs value                                                               165.00
      General duty    greater of 13.20 (8% of 165.00) and 4.05 (0.9 kg at 4.50)    13.20
      Pacific pact    0.9 kg at 6.00                                                5.40
      GSP             2% of 165.00                                                  3.30
      Anti-dumping    16.5% of 165.00                                              27.22
      Duty                                                                         30.52
      Excise          0% of 195.52                                                  0.00
      VAT             20% of 195.52                                                39.10
      Item's charges                                                               69.62

    3. Clogs (footwear, from JP, 2 kg)
      Goods                                                                        50.00
      Postage share                                                                 5.00
      Customs value                                                                55.00
      General duty    greater of 4.40 (8% of 55.00) and 9.00 (2 kg at 4.50)         9.00
      Pacific pact    2 kg at 6.00                                                 12.00
      Duty                                                                          9.00
      Excise          0% of 64.00                                                   0.00
      VAT             20% of 64.00                                                 12.80
      Item's charges                                                               21.80

    Totals
      Duty                                                                         43.92
      Excise                                                                        0.00
      VAT                                                                          74.78
      All charges                                                                 118.70

    Amount due: 118.70 EUR

    """
  with_tool(() => {
    expect run_by_origin(declaration) == CommandResult { exit_code: 0, stdout }
  })
}

test "a preference's threshold isn't tested on the figure that's shown" with scenarios {
  declaration = """
    \{"currency": "JPY", "postage": 4000, "origin": "JP", "items": [
      \{"description": "Kimono", "category": "clothing", "value": 80477, "weight": "1 kg"}]}
    """
  stdout = """
    Parcel
    Goods: 80477 JPY is 500.00 EUR (100 JPY = 0.6213 EUR)
    Postage: 4000 JPY is 24.85 EUR (100 JPY = 0.6213 EUR), spread by value
    Exemption "Low value": not granted, as the exact value of goods, 500.003601, is above 150.00
    Exemption "Gift": not granted, as the parcel isn't a gift
    Preference "Pacific pact" without proof: not granted, as the exact value of goods, 500.003601, is above 500.00

    1. Kimono (clothing, from JP, about 1 kg)
      Goods           80477 JPY            500.00
      Postage share                         24.85
      Customs value                        524.85
      General duty    12% of 524.85         62.98
      Pacific pact    no proof of origin  refused
      Duty                                  62.98
      Excise          0% of 587.83           0.00
      VAT             20% of 587.83        117.57
      Item's charges                       180.55

    Totals
      Duty                                  62.98
      Excise                                 0.00
      VAT                                  117.57
      All charges                          180.55

    Amount due: 180.55 EUR
    No weights within the stated ranges would change it.

    """
  with_tool(() => {
    expect run_by_origin(declaration) == CommandResult { exit_code: 0, stdout }
  })
}

test "duties by origin, with postage by weight" with scenarios {
  declaration = """
    \{"currency": "USD", "postage": 38.5, "origin": "CN", "items": [
      \{"description": "Work boots", "category": "footwear", "value": 149.99,
        "weighed": "1.72 kg"},
      \{"description": "Jumper", "category": "clothing", "value": 89, "weighed": "610 g",
        "origin": "JP"}]}
    """
  stdout = """
    Parcel
    Goods: 238.99 USD is 220.43 EUR (1.0842 USD = 1 EUR)
    Postage: 38.50 USD is 35.51 EUR (1.0842 USD = 1 EUR), spread by weight
    Exemption "Low value": not granted, as the exact value of goods, 220.429809..., is above 150.00
    Exemption "Gift": not granted, as the parcel isn't a gift
    Preference "Pacific pact" without proof: granted, as the exact value of goods, 220.429809..., is at most 500.00

    1. Work boots (footwear, from CN, 1.72 kg)
      Goods           149.99 USD                                                 138.34
      Postage share                                                               26.21
      Customs value                                                              164.55
      General duty    greater of 13.16 (8% of 164.55) and 8.10 (1.8 kg at 4.50)   13.16
      Anti-dumping    16.5% of 164.55                                             27.15
      Safeguard       5% of 164.55                                                 8.22
      Duty                                                                        48.53
      Excise          0% of 213.08                                                 0.00
      VAT             20% of 213.08                                               42.62
      Item's charges                                                              91.15

    2. Jumper (clothing, from JP, 0.61 kg)
      Goods           89 USD                                                      82.09
      Postage share                                                                9.30
      Customs value                                                               91.39
      General duty    12% of 91.39                                                10.96
      Pacific pact    4% of 91.39                                                  3.65
      Duty                                                                         3.65
      Excise          0% of 95.04                                                  0.00
      VAT             20% of 95.04                                                19.01
      Item's charges                                                              22.66

    Totals
      Duty                                                                        52.18
      Excise                                                                       0.00
      VAT                                                                         61.63
      All charges                                                                113.81
      Rounded         half up, to 0.05                                           113.80

    Amount due: 113.80 EUR

    """
  with_tool(() => {
    expect run_by_origin(declaration, samples.origin_rules.replace(`"value"`, `"weight"`))
      == CommandResult { exit_code: 0, stdout }
  })
}

// `fields` are any more of the item's, each with a comma before it.
fn shirt_worth(value: Int, fields: Str = "") -> Text {
  shirt = item("Shirt", "clothing", value, `"weighed": "1 kg"` + fields)
  `{"currency": "EUR", "postage": 10, "items": [` + shirt + "]}"
}

test "each preference has its own threshold, and its own verdict" with scenarios {
  threshold =
    `"without_proof": {"tested_on": "goods_and_postage", "figures": "converted", "below": 210}`
  rules = samples.origin_rules.replace(`["VN"]`, `["VN"], ` + threshold)
  with_tool(() => {
    sheet = run_by_origin(shirt_worth(200, `, "origin": "VN"`), rules).stdout
    expect sheet.contains("""
      Preference "Pacific pact" without proof: granted, as the exact value of goods, 200.00, is at most 500.00
      Preference "GSP" without proof: not granted, as the converted value of goods and postage, 210.00, is not below 210.00
      """)
    expect sheet.contains("""
        Pacific pact    4% of 210.00           8.40
        GSP             no proof of origin  refused
        Duty                                   8.40
      """)
  })
}

test "the example with origins" with scenarios {
  with_tool(() => {
    jacket = samples.origin_parcel.utf8_lossy()
    expect run_by_origin(jacket).stdout.contains("\nAmount due: 104.15 EUR\n")
    expect run_by_origin(jacket, samples.rules).stdout.contains("\nAmount due: 144.50 EUR\n")
  })
}

// Runs a parcel under the example's rules, or under others, with a least amount added.
fn run_with_least(least: Str, declaration: Str, rules: [u8] = samples.rules) -> CommandResult {
  field = `"least_to_collect": ` + least + `, "rounding": {` + "\n"
  write_file("rules", rules.replace(`"rounding": {` + "\n", field))
  run_command("rules -", input: declaration)
}

fn in_euros(postage: Str, items: [Text], is_gift: Bool = false) -> Text {
  """
    \{"currency": "EUR", "postage": {postage}, "gift": {is_gift}, "items": [{items.join(", ")}]}
    """
}

fn without_exemptions() -> Text {
  samples.rules.cut_bytes(",\n  \"exemptions\"").0.utf8_lossy() + "}"
}

const paperback =
  `{"description": "Paperback", "category": "books", "value": 12.99, "weighed": "300 g"}`

fn scarf() -> Text { item("Scarf", "clothing", 20, `"weighed": "150 g"`) }

fn coffee(weights: Str) -> Text { item("Coffee beans", "coffee", 8, weights) }

test "an amount below the least isn't collected" with scenarios {
  stdout = """
    Parcel
    Goods: 12.99 EUR
    Postage: 4.50 EUR, spread by value
    Exemption "Low value": granted, as the exact value of goods, 12.99, is at most 150.00
    Exemption "Gift": not granted, as the parcel isn't a gift

    1. Paperback (books, 0.3 kg)
      Goods                             12.99
      Postage share                      4.50
      Customs value                     17.49
      Duty            exempt             0.00
      Excise          0% of 17.49        0.00
      VAT             5% of 17.49        0.87
      Item's charges                     0.87

    Totals
      Duty                               0.00
      Excise                             0.00
      VAT                                0.87
      All charges                        0.87
      Rounded         half up, to 0.05   0.85
      Not collected   below 5.00         0.00

    Amount due: 0.00 EUR

    """
  with_tool(() => {
    expect run_with_least("5", in_euros("4.5", [paperback]))
      == CommandResult { exit_code: 0, stdout }
  })
}

test "charges that round up to the least amount are collected in full" with scenarios {
  stdout = """
    Parcel
    Goods: 20.00 EUR
    Postage: 4.90 EUR, spread by value
    Exemption "Low value": granted, as the exact value of goods, 20.00, is at most 150.00
    Exemption "Gift": not granted, as the parcel isn't a gift

    1. Scarf (clothing, 0.15 kg)
      Goods                             20.00
      Postage share                      4.90
      Customs value                     24.90
      Duty            exempt             0.00
      Excise          0% of 24.90        0.00
      VAT             20% of 24.90       4.98
      Item's charges                     4.98

    Totals
      Duty                               0.00
      Excise                             0.00
      VAT                                4.98
      All charges                        4.98
      Rounded         half up, to 0.05   5.00

    Amount due: 5.00 EUR

    """
  with_tool(() => {
    expect run_with_least("5", in_euros("4.9", [scarf()])) == CommandResult { exit_code: 0, stdout }
  })
}

test "charges that round down to below the least amount aren't collected" with scenarios {
  stdout = """
    Parcel
    Goods: 20.00 EUR
    Postage: 5.10 EUR, spread by value
    Exemption "Low value": granted, as the exact value of goods, 20.00, is at most 150.00
    Exemption "Gift": not granted, as the parcel isn't a gift

    1. Scarf (clothing, 0.15 kg)
      Goods                             20.00
      Postage share                      5.10
      Customs value                     25.10
      Duty            exempt             0.00
      Excise          0% of 25.10        0.00
      VAT             20% of 25.10       5.02
      Item's charges                     5.02

    Totals
      Duty                               0.00
      Excise                             0.00
      VAT                                5.02
      All charges                        5.02
      Rounded         half up, to 0.05   5.00
      Not collected   below 5.01         0.00

    Amount due: 0.00 EUR

    """
  with_tool(() => {
    expect run_with_least("5.01", in_euros("5.1", [scarf()]))
      == CommandResult { exit_code: 0, stdout }
  })
}

test "the least amount is for the whole parcel, and not for each item" with scenarios {
  items = [
    item("Socks", "clothing", 12, `"weighed": "100 g"`),
    item("Cap", "clothing", 12, `"weighed": "120 g"`),
  ]
  stdout = """
    Parcel
    Goods: 24.00 EUR
    Postage: 6.00 EUR, spread by value
    Exemption "Low value": granted, as the exact value of goods, 24.00, is at most 150.00
    Exemption "Gift": not granted, as the parcel isn't a gift

    1. Socks (clothing, 0.1 kg)
      Goods                         12.00
      Postage share                  3.00
      Customs value                 15.00
      Duty            exempt         0.00
      Excise          0% of 15.00    0.00
      VAT             20% of 15.00   3.00
      Item's charges                 3.00

    2. Cap (clothing, 0.12 kg)
      Goods                         12.00
      Postage share                  3.00
      Customs value                 15.00
      Duty            exempt         0.00
      Excise          0% of 15.00    0.00
      VAT             20% of 15.00   3.00
      Item's charges                 3.00

    Totals
      Duty                           0.00
      Excise                         0.00
      VAT                            6.00
      All charges                    6.00

    Amount due: 6.00 EUR

    """
  with_tool(() => {
    expect run_with_least("5", in_euros("6", items)) == CommandResult { exit_code: 0, stdout }
  })
}

test "nothing needs weighing if no weight would reach the least amount" with scenarios {
  declaration = in_euros("3", [coffee(`"weight": "500 g"`)])
  stdout = """
    Parcel
    Goods: 8.00 EUR
    Postage: 3.00 EUR, spread by value

    1. Coffee beans (coffee, about 0.5 kg)
      Goods                              8.00
      Postage share                      3.00
      Customs value                     11.00
      Duty            0.5 kg at 2.19     1.09
      Excise          0% of 12.09        0.00
      VAT             20% of 12.09       2.42
      Item's charges                     3.51

    Totals
      Duty                               1.09
      Excise                             0.00
      VAT                                2.42
      All charges                        3.51
      Rounded         half up, to 0.05   3.50
      Not collected   below 5.00         0.00

    Amount due: 0.00 EUR
    No weights within the stated ranges would change it.

    """
  with_tool(() => {
    expect run_with_least("5", declaration, without_exemptions())
      == CommandResult { exit_code: 0, stdout }
  })
}

test "a parcel that already owes nothing forgoes nothing" with scenarios {
  stdout = """
    Parcel
    Goods: 20.00 EUR
    Postage: 5.00 EUR, spread by value
    Exemption "Low value": granted, as the exact value of goods, 20.00, is at most 150.00
    Exemption "Gift": granted, as the converted value of goods and postage, 25.00, is below 45.00

    1. Scarf (clothing, 0.15 kg)
      Goods                        20.00
      Postage share                 5.00
      Customs value                25.00
      Duty            exempt        0.00
      Excise          0% of 25.00   0.00
      VAT             exempt        0.00
      Item's charges                0.00

    Totals
      Duty                          0.00
      Excise                        0.00
      VAT                           0.00
      All charges                   0.00

    Amount due: 0.00 EUR

    """
  with_tool(() => {
    expect run_with_least("5", in_euros("5", [scarf()], is_gift: true))
      == CommandResult { exit_code: 0, stdout }
  })
}

test "the least amount is written with the currency's places" with scenarios {
  rules = """
    \{"currency": "JPY", "places": 0, "spread_postage_by": "value",
      "customs_value": "goods_and_postage", "weight_tolerance_percent": 10,
      "rounding": \{
        "conversion": \{"to": 1, "mode": "down"}, "duty": \{"to": 1, "mode": "down"}},
      "tariff": [\{"category": "clothing", "percent": 9.1}]}
    """
  socks = item("Socks", "clothing", 890, `"weighed": "100 g"`)
  declaration = `{"currency": "JPY", "postage": 200, "items": [` + socks + "]}"
  stdout = """
    Parcel
    Goods: 890 JPY
    Postage: 200 JPY, spread by value

    1. Socks (clothing, 0.1 kg)
      Goods                          890
      Postage share                  200
      Customs value                 1090
      Duty            9.1% of 1090    99
      Item's charges                  99

    Totals
      Duty                            99
      All charges                     99
      Not collected   below 100        0

    Amount due: 0 JPY

    """
  with_tool(() => {
    expect run_with_least("100", declaration, rules) == CommandResult { exit_code: 0, stdout }
  })
}

test "a least amount of 0 changes nothing" with scenarios {
  with_tool(() => {
    expect run_with_least("0", samples.parcel.utf8_lossy())
      == CommandResult { exit_code: 3, stdout: worksheet.utf8_lossy() }
  })
}

test "a least amount can be finer than the currency" with scenarios {
  with_tool(() => {
    expect run_with_least("5.000001", in_euros("5", [scarf()])).stdout
      .ends_with("  Not collected   below 5.000001   0.00\n\nAmount due: 0.00 EUR\n")
  })
}

test "charges that round to nothing have no row for what isn't collected" with scenarios {
  leaflet = item("Leaflet", "books", 0, `"weighed": "10 g"`)
  with_tool(() => {
    expect run_with_least("5", in_euros("0.4", [leaflet])).stdout
      .ends_with("  Rounded         half up, to 0.05  0.00\n\nAmount due: 0.00 EUR\n")
  })
}

fn run_coffee(weights: Str) -> CommandResult {
  run_with_least("5", in_euros("3", [coffee(weights)]), without_exemptions())
}

test "a parcel that could reach the least amount on the scales isn't released unweighed"
    with scenarios {
  with_tool(() => {
    unweighed = run_coffee(`"weight": "1 kg"`)
    expect unweighed.exit_code == 3
    expect unweighed.stdout.ends_with("""
        All charges                        4.83
        Rounded         half up, to 0.05   4.85
        Not collected   below 5.00         0.00

      Provisional amount: 0.00 EUR
      WEIGH THESE ITEMS. The amount due is at least 0.00, and at most 5.10.
        Item             Could weigh       Due if lightest  Due if heaviest
        1. Coffee beans  0.9 kg to 1.1 kg             0.00             5.10
      Each row has the other items at their stated weights.

      """)
    expect run_coffee(`"weighed": "1 kg"`).stdout.ends_with("\nAmount due: 0.00 EUR\n")
    expect run_coffee(`"weighed": "1.001 kg"`).stdout.ends_with("\nAmount due: 5.10 EUR\n")
  })
}

test "a parcel that could fall below the least amount has a range from nothing" with scenarios {
  with_tool(() => {
    unweighed = run_coffee(`"weight": "1.1 kg"`)
    expect unweighed.exit_code == 3
    expect unweighed.stdout.ends_with("""
        Rounded         half up, to 0.05   5.10

      Provisional amount: 5.10 EUR
      WEIGH THESE ITEMS. The amount due is at least 0.00, and at most 5.60.
        Item             Could weigh         Due if lightest  Due if heaviest
        1. Coffee beans  0.99 kg to 1.21 kg             0.00             5.60
      Each row has the other items at their stated weights.

      """)
  })
}

test "a parcel below the least amount as stated waits for the scales" with scenarios {
  declaration = in_euros("3", [coffee(`"weight": "500 g"`)])
  stdout = """
    Parcel
    Goods: 8.00 EUR
    Postage: 3.00 EUR, spread by value

    1. Coffee beans (coffee, about 0.5 kg)
      Goods                              8.00
      Postage share                      3.00
      Customs value                     11.00
      Duty            0.5 kg at 2.19     1.09
      Excise          0% of 12.09        0.00
      VAT             20% of 12.09       2.42
      Item's charges                     3.51

    Totals
      Duty                               1.09
      Excise                             0.00
      VAT                                2.42
      All charges                        3.51
      Rounded         half up, to 0.05   3.50
      Not collected   below 3.60         0.00

    Provisional amount: 0.00 EUR
    WEIGH THESE ITEMS. The amount due is at least 0.00, and at most 3.75.
      Item             Could weigh         Due if lightest  Due if heaviest
      1. Coffee beans  0.45 kg to 0.55 kg             0.00             3.75
    Each row has the other items at their stated weights.

    """
  with_tool(() => {
    expect run_with_least("3.6", declaration, without_exemptions())
      == CommandResult { exit_code: 3, stdout }
  })
}

test "a parcel at just the least amount as stated waits for the scales too" with scenarios {
  declaration = in_euros("3", [coffee(`"weight": "400 to 600 g"`)])
  stdout = """
    Parcel
    Goods: 8.00 EUR
    Postage: 3.00 EUR, spread by value

    1. Coffee beans (coffee, about 0.5 kg)
      Goods                              8.00
      Postage share                      3.00
      Customs value                     11.00
      Duty            0.5 kg at 2.19     1.09
      Excise          0% of 12.09        0.00
      VAT             20% of 12.09       2.42
      Item's charges                     3.51

    Totals
      Duty                               1.09
      Excise                             0.00
      VAT                                2.42
      All charges                        3.51
      Rounded         half up, to 0.05   3.50

    Provisional amount: 3.50 EUR
    WEIGH THESE ITEMS. The amount due is at least 0.00, and at most 3.75.
      Item             Could weigh       Due if lightest  Due if heaviest
      1. Coffee beans  0.4 kg to 0.6 kg             0.00             3.75
    Each row has the other items at their stated weights.

    """
  with_tool(() => {
    expect run_with_least("3.5", declaration, without_exemptions())
      == CommandResult { exit_code: 3, stdout }
  })
}
