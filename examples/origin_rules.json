{
  "currency": "EUR",
  "exchange_rates": [
    {"currency": "USD", "foreign": 1.0842, "home": 1},
    {"currency": "JPY", "foreign": 100, "home": 0.6213}
  ],
  "spread_postage_by": "value",
  "customs_value": "goods_and_postage",
  "weight_tolerance_percent": 10,
  "rounding": {
    "conversion": {"to": 0.01, "mode": "half_up"},
    "weight_kg": {"to": 0.1, "mode": "up"},
    "duty": {"to": 0.01, "mode": "down"},
    "amount_due": {"to": 0.05, "mode": "half_up"}
  },
  "tariff": [
    {"category": "books", "percent": 0},
    {"category": "clothing", "percent": 12},
    {"category": "coffee", "per_kg": 2.19},
    {"category": "footwear", "percent": 8, "per_kg": 4.5, "combine": "greater"},
    {"category": "tobacco", "percent": 10, "per_kg": 56, "combine": "sum"}
  ],
  "taxes": [
    {
      "name": "Excise", "percent": 0, "by_category": {"tobacco": 25},
      "on": ["customs_value", "duty"], "rounding": {"to": 0.01, "mode": "down"}
    },
    {
      "name": "VAT", "percent": 20, "by_category": {"books": 5},
      "on": ["customs_value", "duty", "Excise"], "rounding": {"to": 0.01, "mode": "half_up"}
    }
  ],
  "exemptions": [
    {
      "name": "Low value", "tested_on": "goods", "figures": "exact", "at_most": 150,
      "waives": ["duty", "Safeguard"], "except": ["tobacco"]
    },
    {
      "name": "Gift", "gifts_only": true, "tested_on": "goods_and_postage", "figures": "converted",
      "below": 45, "waives": ["duty", "VAT"], "except": ["tobacco"]
    }
  ],
  "countries": ["CN", "JP", "US", "VN"],
  "preferences": [
    {
      "name": "Pacific pact", "origins": ["JP", "VN"],
      "without_proof": {"tested_on": "goods", "figures": "exact", "at_most": 500},
      "tariff": [
        {"category": "clothing", "percent": 4},
        {"category": "footwear", "per_kg": 6},
        {"category": "coffee", "percent": 0}
      ]
    },
    {
      "name": "GSP", "origins": ["VN"],
      "tariff": [{"category": "clothing", "per_kg": 3}, {"category": "footwear", "percent": 2}]
    }
  ],
  "surcharges": [
    {
      "name": "Anti-dumping", "origins": ["CN", "VN"],
      "tariff": [{"category": "footwear", "percent": 16.5}]
    },
    {
      "name": "Safeguard", "origins": ["CN"],
      "tariff": [{"category": "clothing", "per_kg": 5}, {"category": "footwear", "percent": 5}]
    }
  ]
}
