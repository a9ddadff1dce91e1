{
  "currency": "EUR",
  "postage": 20,
  "origin": "JP",
  "items": [
    {"description": "Silk jacket", "category": "clothing", "value": 400, "weight": "800 g", "origin_proved": true}
  ]
}
