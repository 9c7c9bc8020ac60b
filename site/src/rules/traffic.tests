test "a full street turns cars away until its first car has left" {
  var traffic = Traffic.new(3, [2, 1])
  expect traffic.set_out(2, 0) and traffic.set_out(0, 0)
  expect not traffic.set_out(1, 0)

  expect traffic.turn(0, 1)
  expect not traffic.turn(0, 1)
  expect traffic.set_out(1, 0)
  expect traffic.places == [:street(0), :street(0), :street(1)]

  traffic.arrive(1)
  expect traffic.turn(0, 1)
  expect traffic.places == [:street(1), :street(0), :work]
}
