test "names match whatever their case and surrounding spaces, in any script" {
  expect key(" CAFÉ") == key("café")
  expect key("РУБ") == key("руб")
  expect key("ΦΠΑ\u{a0}") == key("φπα")
}

test "an accent counts, however it was typed" {
  expect key("CAFE\u{301}") == key("café")
  expect key("cafe") != key("café")
}
