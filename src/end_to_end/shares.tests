// Shares of the postage, and the customs values that they go into.
import server/scenarios { CommandResult }
import ./setup { item, parcel_of, run_on }

test "items of no value are charged on equal shares of the postage" with scenarios {
  items = [
    item("Swatch", "clothing", "0", weighed: "20 g"),
    item("Leaflet", "books", "0", weighed: "30 g"),
    item("Sample", "coffee", "0", weighed: "40 g"),
  ]
  stdout = """
    Parcel
    Goods: 0.00 EUR
    Postage: 10.00 EUR, spread by value
    Exemption "Low value": granted, as the exact value of goods, 0.00, is at most 150.00
    Exemption "Gift": not granted, as the parcel isn't a gift

    1. Swatch (clothing, 0.02 kg)
      Goods                             0.00
      Postage share                     3.34
      Customs value                     3.34
      Duty            exempt            0.00
      Excise          0% of 3.34        0.00
      VAT             20% of 3.34       0.67
      Item's charges                    0.67

    2. Leaflet (books, 0.03 kg)
      Goods                             0.00
      Postage share                     3.33
      Customs value                     3.33
      Duty            exempt            0.00
      Excise          0% of 3.33        0.00
      VAT             5% of 3.33        0.17
      Item's charges                    0.17

    3. Sample (coffee, 0.04 kg)
      Goods                             0.00
      Postage share                     3.33
      Customs value                     3.33
      Duty            exempt            0.00
      Excise          0% of 3.33        0.00
      VAT             20% of 3.33       0.67
      Item's charges                    0.67

    Totals
      Duty                              0.00
      Excise                            0.00
      VAT                               1.51
      All charges                       1.51
      Rounded         half up, to 0.05  1.50

    Amount due: 1.50 EUR

    """
  expect run_on(parcel_of(items, postage: "10")) == CommandResult { exit_code: 0, stdout }
}

test "shares in a currency of three places go into a customs value that's rounded" with scenarios {
  rules = """
    \{"currency": "KWD", "places": 3, "spread_postage_by": "value",
      "customs_value": "goods_and_postage", "weight_tolerance_percent": 10,
      "rounding": \{
        "conversion": \{"to": 0.001, "mode": "half_up"},
        "customs_value": \{"to": 0.5, "mode": "half_even"},
        "duty": \{"to": 0.01, "mode": "half_down"}},
      "tariff": [\{"category": "clothing", "percent": 5}]}
    """
  items = [
    item("Shirt", "clothing", "11.125", weighed: "300 g"),
    item("Coat", "clothing", "22.25", weighed: "900 g"),
  ]
  stdout = """
    Parcel
    Goods: 33.375 KWD
    Postage: 3.375 KWD, spread by value

    1. Shirt (clothing, 0.3 kg)
      Goods                         11.125
      Postage share                  1.125
      Customs value                 12.000
      Duty            5% of 12.000   0.600
      Item's charges                 0.600

    2. Coat (clothing, 0.9 kg)
      Goods                         22.250
      Postage share                  2.250
      Customs value                 24.500
      Duty            5% of 24.500   1.220
      Item's charges                 1.220

    Totals
      Duty                           1.820
      All charges                    1.820

    Amount due: 1.820 KWD

    """
  expect run_on(parcel_of(items, postage: "3.375", currency: "KWD"), rules)
    == CommandResult { exit_code: 0, stdout }
}
