fn plate(x: F32, y: F32, height: F32 = 16) -> Plate {
  Plate { center: vec2(x, y), size: vec2(60, height) }
}

test "a label stays put if it can, and otherwise makes the shortest move that clears the others" {
  expect arrange([]).is_empty()
  expect arrange([plate(0, 0), plate(60, 0), plate(0, 16)])
    == [plate(0, 0), plate(60, 0), plate(0, 16)]
  expect arrange([plate(0, 0), plate(53, 0)]) == [plate(0, 0), plate(61, 0)]
  expect arrange([plate(0, 0), plate(10, -6)]) == [plate(0, 0), plate(10, -18)]
}

test "a label with no room nearby is left out" {
  expect arrange([plate(0, 0, height: 100), plate(0, 0)]) == [plate(0, 0, height: 100), none]
}
