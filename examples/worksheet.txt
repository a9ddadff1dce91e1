Parcel CP123456785US
Goods: 206.94 USD is 190.87 EUR (1.0842 USD = 1 EUR)
Postage: 38.50 USD is 35.51 EUR (1.0842 USD = 1 EUR), spread by value
Exemption "Low value": not granted, as the exact value of goods, 190.868843..., is above 150.00
Exemption "Gift": not granted, as the parcel isn't a gift

1. Wool jumper (clothing, about 0.6 kg)
  Goods           89 USD                                                   82.09
  Postage share                                                            15.27
  Customs value                                                            97.36
  Duty            12% of 97.36                                             11.68
  Excise          0% of 109.04                                              0.00
  VAT             20% of 109.04                                            21.81
  Item's charges                                                           33.49

2. Work boots (footwear, about 1.5 kg)
  Goods           74.99 USD                                                69.17
  Postage share                                                            12.87
  Customs value                                                            82.04
  Duty            greater of 6.56 (8% of 82.04) and 6.75 (1.5 kg at 4.50)   6.75
  Excise          0% of 88.79                                               0.00
  VAT             20% of 88.79                                             17.76
  Item's charges                                                           24.51

3. Coffee beans (coffee, about 0.45 kg)
  Goods           18 USD                                                   16.60
  Postage share                                                             3.09
  Customs value                                                            19.69
  Duty            0.5 kg at 2.19                                            1.09
  Excise          0% of 20.78                                               0.00
  VAT             20% of 20.78                                              4.16
  Item's charges                                                            5.25

4. Cookbook (books, about 1 kg)
  Goods           24.95 USD                                                23.01
  Postage share                                                             4.28
  Customs value                                                            27.29
  Duty            0% of 27.29                                               0.00
  Excise          0% of 27.29                                               0.00
  VAT             5% of 27.29                                               1.36
  Item's charges                                                            1.36

Totals
  Duty                                                                     19.52
  Excise                                                                    0.00
  VAT                                                                      45.09
  All charges                                                              64.61
  Rounded         half up, to 0.05                                         64.60

Provisional amount: 64.60 EUR
WEIGH THESE ITEMS. The amount due is at least 64.40, and at most 66.25.
  Item           Could weigh       Due if lightest  Due if heaviest
  2. Work boots  1.2 kg to 1.8 kg            64.40            66.25
Each row has the other items at their stated weights.
