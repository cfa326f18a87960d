test "a weight is read exactly" {
  expect read_weight("62.5") == 62.50 and read_weight(" 64 ") == 64 and read_weight(".01") == 0.01
  expect read_weight("1000000") == 1_000_000
}

test "a weight that's unclear or out of range is refused" {
  expect read_weight(each("", ".", "0", "-5", "62,5", "1e3", "1.234", "60.000", "1.2.3")) is none
  expect read_weight(each("1000000.01", "99999999999999999999999")) is none
}

test "moisture is a percentage below 100" {
  expect read_moisture("7.5") == 7.5 and read_moisture("8%") == 8 and read_moisture("0") == 0
  expect read_moisture(each("100", "-1", "7.55", "%")) is none
}

test "every weight can be typed back" (weight: Weight) {
  expect read_weight(weight.text()) == weight
}

expect kg_text(12_500.5) == "12,500.50"
