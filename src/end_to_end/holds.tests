// Parcels that are held for review, for an item's category or its origin.
import server/scenarios { CommandResult }
import ../samples
import ./setup { item, parcel_of, run_on, with_field }

test "a held parcel has no amount due" with scenarios {
  held = run_on(samples.parcel.replace("footwear", "boots"))
  expect held.exit_code == 4
  expect held.stdout.ends_with("  2. Work boots: \"boots\" isn't in the tariff\n")
  expect not held.stdout.contains("Provisional")
    and not held.stdout.contains("Amount due")
    and not held.stdout.contains("Totals")
}

test "every unknown category is named" with scenarios {
  declaration = samples.parcel.replace("clothing", " ").replace("books", "toys")
  held = run_on(declaration, arguments: "rules parcel")
  expect held.exit_code == 4
  expect held.stdout.ends_with(
    "tariff.\n  1. Wool jumper: \" \" isn't in the tariff\n  4. Cookbook: \"toys\" isn't in the tariff\n"
  )
}

test "a held parcel still shows the other items' preferences and surcharges" with scenarios {
  items = [
    item("Trainers", "footwear", "150", weight: "900 g"),
    item("Kite", "toys", "50", weight: "300 g"),
  ]
  stdout = """
    Parcel
    Goods: 200.00 EUR
    Postage: 20.00 EUR, spread by value
    Exemption "Low value": not granted, as the exact value of goods, 200.00, is above 150.00
    Exemption "Gift": not granted, as the parcel isn't a gift
    Preference "Pacific pact" without proof: granted, as the exact value of goods, 200.00, is at most 500.00

    1. Trainers (footwear, from VN, about 0.9 kg)
      Goods                                                                       150.00
      Postage share                                                                15.00
      Customs value                                                               165.00
      General duty    greater of 13.20 (8% of 165.00) and 4.05 (0.9 kg at 4.50)    13.20
      Pacific pact    0.9 kg at 6.00                                                5.40
      GSP             no proof of origin                                         refused
      Anti-dumping    16.5% of 165.00                                              27.22
      Duty                                                                         32.62
      Excise          0% of 197.62                                                  0.00
      VAT             20% of 197.62                                                39.52
      Item's charges                                                               72.14

    2. Kite (toys, from VN, about 0.3 kg)
      Goods                                                                        50.00
      Postage share                                                                 5.00
      Duty and taxes  unknown category                                              held

    HELD FOR REVIEW. No amount is assessed until every category is in the tariff.
      2. Kite: "toys" isn't in the tariff

    """
  expect run_on(parcel_of(items, postage: "20", origin: "VN"), samples.origin_rules)
    == CommandResult { exit_code: 4, stdout }
}

test "an unlisted origin holds even an exempt parcel, unless no country is listed" with scenarios {
  origin = each("Chna", "", " ")
  atlas = item("Atlas", "books", "10", weighed: "1 kg")
  gift = parcel_of([atlas], postage: "5", origin: origin, is_gift: true)
  held = run_on(gift, samples.origin_rules)
  expect held.exit_code == 4
  expect held.stdout.ends_with("""
      Duty and taxes  unknown origin   held

    HELD FOR REVIEW. No amount is assessed until these origins are known.
      1. Atlas: "{origin}" isn't a listed country

    """)
  expect run_on(gift).exit_code == 0
  expect run_on(gift, with_field(samples.rules, "countries", "[]")).exit_code == 0
}

test "items are held for their category first, and then for their origin" with scenarios {
  items = [
    item("Boots", "footwear", "80", weight: "1.5 kg"),
    item("Atlas", "books", "40", weight: "1 kg", origin: "Chna"),
    item("Drone", "toys", "60", weight: "400 g", origin: "XX"),
    item("Coffee beans", "coffee", "20", weight: "500 g"),
  ]
  stdout = """
    Parcel
    Goods: 200.00 EUR
    Postage: 20.00 EUR, spread by value
    Exemption "Low value": not granted, as the exact value of goods, 200.00, is above 150.00
    Exemption "Gift": not granted, as the parcel isn't a gift

    1. Boots (footwear, about 1.5 kg)
      Goods                             80.00
      Postage share                      8.00
      Duty and taxes  unknown origin     held

    2. Atlas (books, from Chna, about 1 kg)
      Goods                             40.00
      Postage share                      4.00
      Duty and taxes  unknown origin     held

    3. Drone (toys, from XX, about 0.4 kg)
      Goods                             60.00
      Postage share                      6.00
      Duty and taxes  unknown category   held

    4. Coffee beans (coffee, about 0.5 kg)
      Goods                             20.00
      Postage share                      2.00
      Customs value                     22.00
      Duty            0.5 kg at 2.19     1.09
      Excise          0% of 23.09        0.00
      VAT             20% of 23.09       4.62
      Item's charges                     5.71

    HELD FOR REVIEW. No amount is assessed until every category is in the tariff.
      3. Drone: "toys" isn't in the tariff
    HELD FOR REVIEW. No amount is assessed until these origins are known.
      1. Boots: no origin is given
      2. Atlas: "Chna" isn't a listed country

    """
  expect run_on(parcel_of(items, postage: "20"), samples.origin_rules)
    == CommandResult { exit_code: 4, stdout }
}

test "a surcharge that's waived but for a category still holds and charges it" with scenarios {
  shirt = item("Shirt", "clothing", "40", weighed: "1 kg")
  no_origin = parcel_of([shirt], postage: "10")
  from_china = with_field(no_origin, "items.0.origin", `"CN"`)
  expect run_on(no_origin, samples.origin_rules).exit_code == 0
  expect run_on(from_china, samples.origin_rules).stdout.ends_with("Amount due: 10.00 EUR\n")

  but_for_clothing = samples.origin_rules.replace(`["tobacco"]`, `["clothing"]`)
  expect run_on(no_origin, but_for_clothing).exit_code == 4
  expect run_on(from_china, but_for_clothing).stdout.ends_with("Amount due: 23.20 EUR\n")
}

test "a parcel that's held isn't released for owing little" with scenarios {
  items = [
    item("Paperback", "books", "12.99", weighed: "300 g"),
    item("Yo-yo", "toys", "1", weighed: "50 g"),
  ]
  declaration = parcel_of(items, postage: "1")
  held = run_on(declaration, with_field(samples.rules, "least_to_collect", "5"))
  expect held.exit_code == 4
    and held == run_on(declaration, with_field(samples.rules, "least_to_collect", "0"))
}
