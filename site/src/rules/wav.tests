import codec

test "a second's header is for 16-bit stereo at 44.1 kHz" {
  file = header(44_100)
  expect codec.hex(file[..12]) == "52494646" + "34b10200" + "57415645"
  expect codec.hex(file[12..24]) == "666d7420" + "10000000" + "0100" + "0200"
  expect codec.hex(file[24..36]) == "44ac0000" + "10b10200" + "0400" + "1000"
  expect codec.hex(file[36..]) == "64617461" + "10b10200"
}

test "the ears take turns, from the left, with the low byte first" {
  expect codec.hex(samples([0.0, 1.0], [0.25, -1.0])) == "0000" + "0020" + "ff7f" + "0180"
}
