test "a tone has its length and the gap before it" {
  var keyer = Keyer()
  expect keyer.press(:space_bar, 1000)
  expect keyer.release(:space_bar, 1300) == Tone { gap: 0, length: 300 }
  expect keyer.press(:pointer(1), 1410)
  expect keyer.release(:pointer(1), 1410) == Tone { gap: 110, length: 20 }
}

test "a second finger neither restarts nor ends a tone" {
  var keyer = Keyer()
  expect keyer.press(:pointer(1), 0)
  expect not keyer.press(:pointer(2), 100)
  expect keyer.release(:pointer(2), 200) is none
  expect keyer.release(:pointer(1), 300) == Tone { gap: 0, length: 300 }
}

test "an interrupted press makes no tone" {
  var keyer = Keyer()
  expect keyer.press(:space_bar, 0)
  keyer.abandon()
  expect keyer.release(:space_bar, 5000) is none
}
