// Which duty an item pays, under exemptions, preferences and surcharges.
import server/scenarios { CommandResult }
import ../samples
import ./setup { item, parcel_of, postage_by_weight, run_on, with_field }

// Exemptions.

test "an exemption shows its value, and what it waives" with scenarios {
  // 162.63 USD is exactly 150 EUR.
  exempt = run_on(samples.parcel.replace("89.00", "44.69")).stdout
  expect exempt.contains("granted, as the exact value of goods, 150.00, is at most 150.00\n")
  expect exempt.count("exempt ") == 4
  charged = run_on(samples.parcel.replace("89.00", "44.690001")).stdout
  expect charged.contains(
    "not granted, as the exact value of goods, 150.000000..., is above 150.00\n"
  )
  expect charged.count("exempt ") == 0
}

test "a gift isn't exempt if its converted figures come to just the limit" with scenarios {
  items = [
    item("Scarf", "clothing", "21.68", weight: "200 g"),
    item("Pipe tobacco", "tobacco", "10.84", weighed: "50 g"),
  ]
  var gift = parcel_of(items, postage: "2414", currency: "USD", is_gift: true)
  gift = with_field(gift, "postage_currency", `"JPY"`)
  gift = with_field(gift, "reference", `"RR987654321JP"`)
  stdout = """
    Parcel RR987654321JP
    Goods: 32.52 USD is 30.00 EUR (1.0842 USD = 1 EUR)
    Postage: 2414 JPY is 15.00 EUR (100 JPY = 0.6213 EUR), spread by value
    Exemption "Low value": granted, as the exact value of goods, 29.994465..., is at most 150.00
    Exemption "Gift": not granted, as the converted value of goods and postage, 45.00, is not below 45.00

    1. Scarf (clothing, about 0.2 kg)
      Goods           21.68 USD                                              20.00
      Postage share                                                          10.00
      Customs value                                                          30.00
      Duty            exempt                                                  0.00
      Excise          0% of 30.00                                             0.00
      VAT             20% of 30.00                                            6.00
      Item's charges                                                          6.00

    2. Pipe tobacco (tobacco, 0.05 kg)
      Goods           10.84 USD                                              10.00
      Postage share                                                           5.00
      Customs value                                                          15.00
      Duty            sum of 1.50 (10% of 15.00) and 5.60 (0.1 kg at 56.00)   7.10
      Excise          25% of 22.10                                            5.52
      VAT             20% of 27.62                                            5.52
      Item's charges                                                         18.14

    Totals
      Duty                                                                    7.10
      Excise                                                                  5.52
      VAT                                                                    11.52
      All charges                                                            24.14
      Rounded         half up, to 0.05                                       24.15

    Amount due: 24.15 EUR
    No weights within the stated ranges would change it.

    """
  expect run_on(gift) == CommandResult { exit_code: 0, stdout }
}

test "waiving duty leaves a surcharge, unless that's named too" with scenarios {
  items = [
    item("Sandals", "footwear", "60", weight: "700 g", origin: "CN"),
    item("Scarf", "clothing", "30", weight: "200 g"),
    item("Gloves", "clothing", "30", weight: "100 g", origin: "JP"),
  ]
  stdout = """
    Parcel
    Goods: 120.00 EUR
    Postage: 12.00 EUR, spread by value
    Exemption "Low value": granted, as the exact value of goods, 120.00, is at most 150.00
    Exemption "Gift": not granted, as the parcel isn't a gift

    1. Sandals (footwear, from CN, about 0.7 kg)
      Goods                             60.00
      Postage share                      6.00
      Customs value                     66.00
      General duty    exempt             0.00
      Anti-dumping    16.5% of 66.00    10.89
      Safeguard       exempt             0.00
      Duty                              10.89
      Excise          0% of 76.89        0.00
      VAT             20% of 76.89      15.38
      Item's charges                    26.27

    2. Scarf (clothing, about 0.2 kg)
      Goods                             30.00
      Postage share                      3.00
      Customs value                     33.00
      Duty            exempt             0.00
      Excise          0% of 33.00        0.00
      VAT             20% of 33.00       6.60
      Item's charges                     6.60

    3. Gloves (clothing, from JP, about 0.1 kg)
      Goods                             30.00
      Postage share                      3.00
      Customs value                     33.00
      Duty            exempt             0.00
      Excise          0% of 33.00        0.00
      VAT             20% of 33.00       6.60
      Item's charges                     6.60

    Totals
      Duty                              10.89
      Excise                             0.00
      VAT                               28.58
      All charges                       39.47
      Rounded         half up, to 0.05  39.45

    Amount due: 39.45 EUR
    No weights within the stated ranges would change it.

    """
  expect run_on(parcel_of(items, postage: "12"), samples.origin_rules)
    == CommandResult { exit_code: 0, stdout }
}

// Duty by origin.

test "the example with origins" with scenarios {
  jacket = samples.origin_parcel
  expect run_on(jacket, samples.origin_rules).stdout.contains("\nAmount due: 104.15 EUR\n")
  expect run_on(jacket, samples.rules).stdout.contains("\nAmount due: 144.50 EUR\n")
}

test "an item pays its lowest duty, and its surcharges on top" with scenarios {
  items = [
    item("Shirts", "clothing", "100", weighed: "500 g", origin: "vn"),
    item("Trainers", "footwear", "150", weighed: "900 g", origin: "VN", is_proved: true),
    item("Clogs", "footwear", "50", weighed: "2 kg", origin: "JP"),
  ]
  stdout = """
    Parcel
    Goods: 300.00 EUR
    Postage: 30.00 EUR, spread by value
    Exemption "Low value": not granted, as the exact value of goods, 300.00, is above 150.00
    Exemption "Gift": not granted, as the parcel isn't a gift
    Preference "Pacific pact" without proof: granted, as the exact value of goods, 300.00, is at most 500.00

    1. Shirts (clothing, from vn, 0.5 kg)
      Goods                                                                       100.00
      Postage share                                                                10.00
      Customs value                                                               110.00
      General duty    12% of 110.00                                                13.20
      Pacific pact    4% of 110.00                                                  4.40
      GSP             no proof of origin                                         refused
      Duty                                                                          4.40
      Excise          0% of 114.40                                                  0.00
      VAT             20% of 114.40                                                22.88
      Item's charges                                                               27.28

    2. Trainers (footwear, from VN, 0.9 kg)
      Goods                                                                       150.00
      Postage share                                                                15.00
      Customs value                                                               165.00
      General duty    greater of 13.20 (8% of 165.00) and 4.05 (0.9 kg at 4.50)    13.20
      Pacific pact    0.9 kg at 6.00                                                5.40
      GSP             2% of 165.00                                                  3.30
      Anti-dumping    16.5% of 165.00                                              27.22
      Duty                                                                         30.52
      Excise          0% of 195.52                                                  0.00
      VAT             20% of 195.52                                                39.10
      Item's charges                                                               69.62

    3. Clogs (footwear, from JP, 2 kg)
      Goods                                                                        50.00
      Postage share                                                                 5.00
      Customs value                                                                55.00
      General duty    greater of 4.40 (8% of 55.00) and 9.00 (2 kg at 4.50)         9.00
      Pacific pact    2 kg at 6.00                                                 12.00
      Duty                                                                          9.00
      Excise          0% of 64.00                                                   0.00
      VAT             20% of 64.00                                                 12.80
      Item's charges                                                               21.80

    Totals
      Duty                                                                         43.92
      Excise                                                                        0.00
      VAT                                                                          74.78
      All charges                                                                 118.70

    Amount due: 118.70 EUR

    """
  expect run_on(parcel_of(items, postage: "30"), samples.origin_rules)
    == CommandResult { exit_code: 0, stdout }
}

test "duties by origin, with postage by weight" with scenarios {
  items = [
    item("Work boots", "footwear", "149.99", weighed: "1.72 kg"),
    item("Jumper", "clothing", "89", weighed: "610 g", origin: "JP"),
  ]
  declaration = parcel_of(items, postage: "38.5", currency: "USD", origin: "CN")
  stdout = """
    Parcel
    Goods: 238.99 USD is 220.43 EUR (1.0842 USD = 1 EUR)
    Postage: 38.50 USD is 35.51 EUR (1.0842 USD = 1 EUR), spread by weight
    Exemption "Low value": not granted, as the exact value of goods, 220.429809..., is above 150.00
    Exemption "Gift": not granted, as the parcel isn't a gift
    Preference "Pacific pact" without proof: granted, as the exact value of goods, 220.429809..., is at most 500.00

    1. Work boots (footwear, from CN, 1.72 kg)
      Goods           149.99 USD                                                 138.34
      Postage share                                                               26.21
      Customs value                                                              164.55
      General duty    greater of 13.16 (8% of 164.55) and 8.10 (1.8 kg at 4.50)   13.16
      Anti-dumping    16.5% of 164.55                                             27.15
      Safeguard       5% of 164.55                                                 8.22
      Duty                                                                        48.53
      Excise          0% of 213.08                                                 0.00
      VAT             20% of 213.08                                               42.62
      Item's charges                                                              91.15

    2. Jumper (clothing, from JP, 0.61 kg)
      Goods           89 USD                                                      82.09
      Postage share                                                                9.30
      Customs value                                                               91.39
      General duty    12% of 91.39                                                10.96
      Pacific pact    4% of 91.39                                                  3.65
      Duty                                                                         3.65
      Excise          0% of 95.04                                                  0.00
      VAT             20% of 95.04                                                19.01
      Item's charges                                                              22.66

    Totals
      Duty                                                                        52.18
      Excise                                                                       0.00
      VAT                                                                         61.63
      All charges                                                                113.81
      Rounded         half up, to 0.05                                           113.80

    Amount due: 113.80 EUR

    """
  expect run_on(declaration, postage_by_weight(samples.origin_rules))
    == CommandResult { exit_code: 0, stdout }
}

// Preferences without proof of origin.

test "past its threshold, a preference needs proof of origin" with scenarios {
  items = [
    item("Silk jacket", "clothing", "400", weight: "800 g", is_proved: true),
    item("Kimono", "clothing", "150", weight: "1 kg"),
    item("Jeans", "clothing", "50", weight: "600 g", origin: "US", is_proved: true),
  ]
  stdout = """
    Parcel
    Goods: 600.00 EUR
    Postage: 30.00 EUR, spread by value
    Exemption "Low value": not granted, as the exact value of goods, 600.00, is above 150.00
    Exemption "Gift": not granted, as the parcel isn't a gift
    Preference "Pacific pact" without proof: not granted, as the exact value of goods, 600.00, is above 500.00

    1. Silk jacket (clothing, from JP, about 0.8 kg)
      Goods                                400.00
      Postage share                         20.00
      Customs value                        420.00
      General duty    12% of 420.00         50.40
      Pacific pact    4% of 420.00          16.80
      Duty                                  16.80
      Excise          0% of 436.80           0.00
      VAT             20% of 436.80         87.36
      Item's charges                       104.16

    2. Kimono (clothing, from JP, about 1 kg)
      Goods                                150.00
      Postage share                          7.50
      Customs value                        157.50
      General duty    12% of 157.50         18.90
      Pacific pact    no proof of origin  refused
      Duty                                  18.90
      Excise          0% of 176.40           0.00
      VAT             20% of 176.40         35.28
      Item's charges                        54.18

    3. Jeans (clothing, from US, about 0.6 kg)
      Goods                                 50.00
      Postage share                          2.50
      Customs value                         52.50
      Duty            12% of 52.50           6.30
      Excise          0% of 58.80            0.00
      VAT             20% of 58.80          11.76
      Item's charges                        18.06

    Totals
      Duty                                  42.00
      Excise                                 0.00
      VAT                                  134.40
      All charges                          176.40

    Amount due: 176.40 EUR
    No weights within the stated ranges would change it.

    """
  expect run_on(parcel_of(items, postage: "30", origin: "JP"), samples.origin_rules)
    == CommandResult { exit_code: 0, stdout }
}

test "a preference's threshold isn't tested on the figure that's shown" with scenarios {
  kimono = item("Kimono", "clothing", "80477", weight: "1 kg")
  declaration = parcel_of([kimono], postage: "4000", currency: "JPY", origin: "JP")
  stdout = """
    Parcel
    Goods: 80477 JPY is 500.00 EUR (100 JPY = 0.6213 EUR)
    Postage: 4000 JPY is 24.85 EUR (100 JPY = 0.6213 EUR), spread by value
    Exemption "Low value": not granted, as the exact value of goods, 500.003601, is above 150.00
    Exemption "Gift": not granted, as the parcel isn't a gift
    Preference "Pacific pact" without proof: not granted, as the exact value of goods, 500.003601, is above 500.00

    1. Kimono (clothing, from JP, about 1 kg)
      Goods           80477 JPY            500.00
      Postage share                         24.85
      Customs value                        524.85
      General duty    12% of 524.85         62.98
      Pacific pact    no proof of origin  refused
      Duty                                  62.98
      Excise          0% of 587.83           0.00
      VAT             20% of 587.83        117.57
      Item's charges                       180.55

    Totals
      Duty                                  62.98
      Excise                                 0.00
      VAT                                  117.57
      All charges                          180.55

    Amount due: 180.55 EUR
    No weights within the stated ranges would change it.

    """
  expect run_on(declaration, samples.origin_rules) == CommandResult { exit_code: 0, stdout }
}

test "each preference has its own threshold, and its own verdict" with scenarios {
  threshold = `{"tested_on": "goods_and_postage", "figures": "converted", "below": 210}`
  rules = with_field(samples.origin_rules, "preferences.1.without_proof", threshold)
  shirt = item("Shirt", "clothing", "200", weighed: "1 kg", origin: "VN")
  sheet = run_on(parcel_of([shirt], postage: "10"), rules).stdout
  expect sheet.contains("""
    Preference "Pacific pact" without proof: granted, as the exact value of goods, 200.00, is at most 500.00
    Preference "GSP" without proof: not granted, as the converted value of goods and postage, 210.00, is not below 210.00
    """)
  expect sheet.contains("""
      Pacific pact    4% of 210.00           8.40
      GSP             no proof of origin  refused
      Duty                                   8.40
    """)
}
