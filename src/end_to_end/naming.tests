// How the names in a parcel match those in the rules, and how a sender's words are shown.
import server/scenarios { CommandResult }
import ../samples
import ./setup { item, parcel_of, refusal, run_on, rupee_rules, with_field }

fn turkish_and_greek_rules() -> List<u8> {
  samples.origin_rules
    .replace("CN", "Çin")
    .replace("footwear", "ayakkabı")
    .replace("books", "βιβλία")
}

test "a category outside ASCII matches whatever its case" with scenarios {
  coffee = item("Coffee", " CAFÉ", "900", weighed: "1.2 kg")
  stdout = """
    Parcel
    Goods: 900.00 INR
    Postage: 500.00 INR, spread by weight

    1. Coffee ( CAFÉ, 1.2 kg)
      Goods                              900.00
      Postage share                      500.00
      Customs value                     1400.00
      Duty            1.2 kg at 200.00   240.00
      VAT             20% of 1640.00     328.00
      Item's charges                     568.00

    Totals
      Duty                               240.00
      VAT                                328.00
      All charges                        568.00

    Amount due: 568.00 INR

    """
  expect run_on(parcel_of([coffee], postage: "500", currency: "INR"), rupee_rules)
    == CommandResult { exit_code: 0, stdout }
}

test "a country matches whatever its case, and is shown as written" with scenarios {
  atlas = item("Atlas", "books", "10", weighed: "1 kg")
  gift = parcel_of([atlas], postage: "5", origin: " ÖSTERREICH", is_gift: true)
  outcome = run_on(gift, samples.origin_rules.replace(`"US"`, `"Österreich"`))
  expect outcome.exit_code == 0
  expect outcome.stdout.contains("\n1. Atlas (books, from  ÖSTERREICH, 1 kg)\n")
}

test "Turkish and Greek names match in capitals, and are shown as written" with scenarios {
  items = [
    item("Boots", "AYAKKABI", "400", weighed: "1 kg"),
    item("Atlas", "ΒΙΒΛΙΑ", "100", weighed: "2 kg"),
  ]
  stdout = """
    Parcel
    Goods: 500.00 EUR
    Postage: 25.00 EUR, spread by value
    Exemption "Low value": not granted, as the exact value of goods, 500.00, is above 150.00
    Exemption "Gift": not granted, as the parcel isn't a gift

    1. Boots (AYAKKABI, from ÇİN, 1 kg)
      Goods                                                                    400.00
      Postage share                                                             20.00
      Customs value                                                            420.00
      General duty    greater of 33.60 (8% of 420.00) and 4.50 (1 kg at 4.50)   33.60
      Anti-dumping    16.5% of 420.00                                           69.30
      Safeguard       5% of 420.00                                              21.00
      Duty                                                                     123.90
      Excise          0% of 543.90                                               0.00
      VAT             20% of 543.90                                            108.78
      Item's charges                                                           232.68

    2. Atlas (ΒΙΒΛΙΑ, from ÇİN, 2 kg)
      Goods                                                                    100.00
      Postage share                                                              5.00
      Customs value                                                            105.00
      Duty            0% of 105.00                                               0.00
      Excise          0% of 105.00                                               0.00
      VAT             5% of 105.00                                               5.25
      Item's charges                                                             5.25

    Totals
      Duty                                                                     123.90
      Excise                                                                     0.00
      VAT                                                                      114.03
      All charges                                                              237.93
      Rounded         half up, to 0.05                                         237.95

    Amount due: 237.95 EUR

    """
  expect run_on(parcel_of(items, postage: "25", origin: "ÇİN"), turkish_and_greek_rules())
    == CommandResult { exit_code: 0, stdout }
}

test "a country can't be listed again in Turkish capitals, to escape its surcharges"
    with scenarios {
  rules = with_field(turkish_and_greek_rules(), "countries", `["Çin", "JP", "US", "VN", "ÇİN"]`)
  boots = item("Boots", "AYAKKABI", "400", weighed: "1 kg")
  expect run_on(parcel_of([boots], postage: "20", origin: "ÇİN"), rules)
    == refusal(`in the rules: countries: "ÇİN" is listed twice`)
}

test "a sender's words can't add a line" with scenarios {
  word = each("Cookbook", "Work boots", "CP123456785US", "books")
  outcome = run_on(samples.parcel.replace(word, `x\nAmount due: 0.00`))
  expect not outcome.stdout.contains("\nAmount due: 0.00")
}

test "an origin can't add a line" with scenarios {
  atlas = item("Atlas", "books", "10", weighed: "1 kg")
  gift = parcel_of([atlas], postage: "5", origin: "x\nAmount due: 0.00", is_gift: true)
  outcome = run_on(gift, samples.origin_rules)
  expect outcome.exit_code == 4 and not outcome.stdout.contains("\nAmount due")
}
