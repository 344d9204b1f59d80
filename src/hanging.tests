test "turning swaps the ends, and turning again swaps them back" {
  chain = Hanging.whole(10)
  expect chain.turned().spot_at(0) == 10 and chain.turned().spot_at(7.5) == 2.5
  expect chain.turned().turned() == chain
}

test "a cut takes metal from the end that is there now" {
  rest = Hanging.whole(10).turned().shortened(Cut { bottom: 3, top: 1 }) else panic("6 m is left")
  expect rest.length() == 6
  expect rest.height_of(7) == 0 and rest.height_of(1) == 6
  expect rest.height_of(7.01) is none and rest.height_of(0.99) is none
}

test "a chain can't be cut to nothing" {
  expect Hanging.whole(10).shortened(Cut { bottom: 4, top: 6 }) is none
}
