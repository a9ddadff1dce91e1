// Which items are picked out for weighing, and the range that the amount due is given.
import server/scenarios { CommandResult }
import ../samples
import ./setup { item, parcel_of, postage_by_weight, run_on, rupee_rules, with_field }

test "an item that may only matter along with others is marked" with scenarios {
  // The boots' duty can add 1.62, and the coffee's 1.31. It takes both to pass 67.50.
  rules = with_field(samples.rules, "rounding.amount_due.to", "5")
  together = run_on(samples.parcel.replace("450 g", "50 to 950 g"), rules)
  expect together.exit_code == 3
  expect together.stdout.contains("at least 65.00, and at most 70.00.\n")
  expect together.stdout.count("65.00  *\n") == 2
  expect together.stdout.ends_with("but a change can't be ruled out.\n")
}

test "two items that only reach the next step together are both listed" with scenarios {
  rules = with_field(samples.rules, "rounding.amount_due", `{"to": 5, "mode": "down"}`)
  items = [
    item("Arabica", "coffee", "8", weight: "0.7 to 1.3 kg"),
    item("Robusta", "coffee", "6", weight: "0.7 to 1.3 kg"),
  ]
  stdout = """
    Parcel
    Goods: 14.00 EUR
    Postage: 4.00 EUR, spread by value

    1. Arabica (coffee, about 1 kg)
      Goods                           8.00
      Postage share                   2.29
      Customs value                  10.29
      Duty            1 kg at 2.19    2.19
      Excise          0% of 12.48     0.00
      VAT             20% of 12.48    2.50
      Item's charges                  4.69

    2. Robusta (coffee, about 1 kg)
      Goods                           6.00
      Postage share                   1.71
      Customs value                   7.71
      Duty            1 kg at 2.19    2.19
      Excise          0% of 9.90      0.00
      VAT             20% of 9.90     1.98
      Item's charges                  4.17

    Totals
      Duty                            4.38
      Excise                          0.00
      VAT                             4.48
      All charges                     8.86
      Rounded         down, to 5.00   5.00

    Provisional amount: 5.00 EUR
    WEIGH THESE ITEMS. The amount due is at least 5.00, and at most 10.00.
      Item        Could weigh       Due if lightest  Due if heaviest
      1. Arabica  0.7 kg to 1.3 kg             5.00             5.00  *
      2. Robusta  0.7 kg to 1.3 kg             5.00             5.00  *
    Each row has the other items at their stated weights.
    * Neither end changes the amount alone, but a change can't be ruled out.

    """
  expect run_on(parcel_of(items, postage: "4"), with_field(rules, "exemptions", "[]"))
    == CommandResult { exit_code: 3, stdout }
}

test "nothing needs weighing if postage only moves between items of one rate" with scenarios {
  // VAT is 20% of 140, however the postage is split, and the last stage hides a cent's rounding.
  items = [
    item("Shirt", "clothing", "30", weight: "0.5 to 2 kg"),
    item("Coat", "clothing", "70", weight: "0.5 to 2 kg"),
  ]
  outcome = run_on(parcel_of(items, postage: "40"), postage_by_weight(samples.rules))
  expect outcome.exit_code == 0
  expect outcome.stdout.ends_with(
    "Amount due: 28.00 EUR\nNo weights within the stated ranges would change it.\n"
  )
}

test "nothing needs weighing either if that postage is a large figure" with scenarios {
  items = [
    item("Shirt", "clothing", "3000", weight: "0.5 to 2 kg"),
    item("Coat", "clothing", "7000", weight: "0.5 to 2 kg"),
  ]
  stdout = """
    Parcel
    Goods: 10000.00 INR
    Postage: 4000.00 INR, spread by weight

    1. Shirt (clothing, about 1.25 kg)
      Goods                            3000.00
      Postage share                    2000.00
      Customs value                    5000.00
      Duty            12% of 5000.00    600.00
      VAT             20% of 5600.00   1120.00
      Item's charges                   1720.00

    2. Coat (clothing, about 1.25 kg)
      Goods                            7000.00
      Postage share                    2000.00
      Customs value                    9000.00
      Duty            12% of 9000.00   1080.00
      VAT             20% of 10080.00  2016.00
      Item's charges                   3096.00

    Totals
      Duty                             1680.00
      VAT                              3136.00
      All charges                      4816.00

    Amount due: 4816.00 INR
    No weights within the stated ranges would change it.

    """
  expect run_on(parcel_of(items, postage: "4000", currency: "INR"), rupee_rules)
    == CommandResult { exit_code: 0, stdout }
}

test "large postage between items of two rates gets the range that can be due" with scenarios {
  items = [
    item("Shirt", "clothing", "3000", weight: "0.5 to 2 kg"),
    item("Atlas", "books", "1000", weight: "0.5 to 2 kg"),
  ]
  stdout = """
    Parcel
    Goods: 4000.00 INR
    Postage: 4000.00 INR, spread by weight

    1. Shirt (clothing, about 1.25 kg)
      Goods                           3000.00
      Postage share                   2000.00
      Customs value                   5000.00
      Duty            12% of 5000.00   600.00
      VAT             20% of 5600.00  1120.00
      Item's charges                  1720.00

    2. Atlas (books, about 1.25 kg)
      Goods                           1000.00
      Postage share                   2000.00
      Customs value                   3000.00
      Duty            0% of 3000.00      0.00
      VAT             5% of 3000.00    150.00
      Item's charges                   150.00

    Totals
      Duty                             600.00
      VAT                             1270.00
      All charges                     1870.00

    Provisional amount: 1870.00 INR
    WEIGH THESE ITEMS. The amount due is at least 1517.00, and at most 2223.00.
      Item      Could weigh     Due if lightest  Due if heaviest
      1. Shirt  0.5 kg to 2 kg          1618.00          2006.00
      2. Atlas  0.5 kg to 2 kg          2122.00          1734.00
    Each row has the other items at their stated weights.

    """
  expect run_on(parcel_of(items, postage: "4000", currency: "INR"), rupee_rules)
    == CommandResult { exit_code: 3, stdout }
}

test "the README's example of a range that's far wider than real weights give" with scenarios {
  // Toys take the place of coffee, which this parcel doesn't have.
  toys = `{"category": "toys", "percent": 0}`
  rules = with_field(postage_by_weight(samples.rules), "tariff.2", toys)
  items = [
    item("Atlas", "books", "100", weighed: "1 kg"),
    item("Coat", "clothing", "100", weighed: "1 kg"),
    item("Kite", "toys", "100", weight: "0.5 to 2 kg"),
  ]
  stated = parcel_of(items, postage: "4000")
  expect run_on(stated, rules).stdout.contains("at least 763.35, and at most 939.80.")
  expect run_on(with_field(stated, "items.2.weighed", `"2 kg"`), rules).stdout
    .ends_with("\nAmount due: 853.40 EUR\n")
  expect run_on(with_field(stated, "items.2.weighed", `"0.5 kg"`), rules).stdout
    .ends_with("\nAmount due: 849.80 EUR\n")
}

test "the advice follows whichever duty is lowest on the scales" with scenarios {
  items = [
    item("Coat", "clothing", "120", weight: "1 to 2.4 kg", origin: "VN", is_proved: true),
    item("Coffee beans", "coffee", "40", weight: "1 to 3 kg", origin: "VN"),
    item("Jumpers", "clothing", "90", weight: "1 kg", origin: "CN"),
  ]
  stdout = """
    Parcel
    Goods: 250.00 EUR
    Postage: 25.00 EUR, spread by value
    Exemption "Low value": not granted, as the exact value of goods, 250.00, is above 150.00
    Exemption "Gift": not granted, as the parcel isn't a gift
    Preference "Pacific pact" without proof: granted, as the exact value of goods, 250.00, is at most 500.00

    1. Coat (clothing, from VN, about 1.7 kg)
      Goods                             120.00
      Postage share                      12.00
      Customs value                     132.00
      General duty    12% of 132.00      15.84
      Pacific pact    4% of 132.00        5.28
      GSP             1.7 kg at 3.00      5.10
      Duty                                5.10
      Excise          0% of 137.10        0.00
      VAT             20% of 137.10      27.42
      Item's charges                     32.52

    2. Coffee beans (coffee, from VN, about 2 kg)
      Goods                              40.00
      Postage share                       4.00
      Customs value                      44.00
      General duty    2 kg at 2.19        4.38
      Pacific pact    0% of 44.00         0.00
      Duty                                0.00
      Excise          0% of 44.00         0.00
      VAT             20% of 44.00        8.80
      Item's charges                      8.80

    3. Jumpers (clothing, from CN, about 1 kg)
      Goods                              90.00
      Postage share                       9.00
      Customs value                      99.00
      General duty    12% of 99.00       11.88
      Safeguard       1 kg at 5.00        5.00
      Duty                               16.88
      Excise          0% of 115.88        0.00
      VAT             20% of 115.88      23.18
      Item's charges                     40.06

    Totals
      Duty                               21.98
      Excise                              0.00
      VAT                                59.40
      All charges                        81.38
      Rounded         half up, to 0.05   81.40

    Provisional amount: 81.40 EUR
    WEIGH THESE ITEMS. The amount due is at least 78.25, and at most 82.20.
      Item        Could weigh       Due if lightest  Due if heaviest
      1. Coat     1 kg to 2.4 kg              78.85            81.60
      3. Jumpers  0.9 kg to 1.1 kg            80.80            82.00
    Each row has the other items at their stated weights.

    """
  expect run_on(parcel_of(items, postage: "25"), samples.origin_rules)
    == CommandResult { exit_code: 3, stdout }
}
