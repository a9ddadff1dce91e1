test "a stated weight is rough by the tolerance" {
  expect read_stated("1.2 kg", 10) == Weight { least: 1.08, likely: 1.2, most: 1.32 }
  expect read_stated(" 500g ", 2.5) == Weight { least: 0.4875, likely: 0.5, most: 0.5125 }
  expect read_stated("500 g", 0) == Weight.exact(0.5)
  expect read_stated("0.001 g", 99.999999) == Weight.exact(0.000001)
}

test "a range stands for itself, and is assessed at its middle" {
  text = each("400 to 600 g", "0.4 to 0.6 kg", "400 g to 0.6 kg")
  expect read_stated(text, 10) == Weight { least: 0.4, likely: 0.5, most: 0.6 }
}

test "what isn't plainly a weight is refused" {
  texts = [
    "", "g", "500", "0 g", "-1 kg", "1,200 g", "1 lb", "5 mg", "0.0001 g", "600 to 400 g",
    "0 to 1 kg", "1 kg to 2", "1 to 2 to 3 kg", " to 2 kg", "9000000000000 kg", "0.5 k to 700 g",
  ]
  for text in texts { expect read_stated(text, 10) is none }
}

test "any weight reads back" (mass: Mass) { expect read_mass("{mass} kg") == mass }
