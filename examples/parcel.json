{
  "reference": "CP123456785US",
  "currency": "USD",
  "postage": 38.50,
  "items": [
    {"description": "Wool jumper", "category": "clothing", "value": 89.00, "weight": "600 g"},
    {"description": "Work boots", "category": "footwear", "value": 74.99, "weight": "1.2 to 1.8 kg"},
    {"description": "Coffee beans", "category": "coffee", "value": 18.00, "weight": "450 g"},
    {"description": "Cookbook", "category": "books", "value": 24.95, "weight": "1 kg"}
  ]
}
