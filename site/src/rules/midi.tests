import codec

test "delays match the examples in the MIDI standard" {
  (ticks, bytes) =
    each((0, "00"), (0x7F, "7f"), (0x80, "8100"), (0x4000, "818000"), (0x0FFF_FFFF, "ffffff7f"))
  expect codec.hex(delay(ticks)) == bytes
}

test "a file has each note for as long as it was held" {
  file = encode([HeldNote { note: 60, ms: 500 }, HeldNote { note: 69, ms: 1280 }])
  expect codec.hex(file[..14]) == "4d546864" + "00000006" + "0000" + "0001" + "01f4"
  expect codec.hex(file[14..22]) == "4d54726b" + "00000016"
  expect codec.hex(file[22..]) == "00903c5a" + "8374803c00" + "0090455a" + "8a00804500" + "00ff2f00"
}
