expect turned("AACGTRKBDN") == "NHVMYACGTT".bytes
expect turned("acgYmVh") == "dBkRcgt".bytes

test "any other byte is only reversed" {
  for byte in 0..256 {
    letter = u8(byte)
    if "ACGTRYKMBVDH".bytes.has(letter.upper_ascii()) { continue }
    expect turned([letter, 'A']) == ['T', letter]
  }
}

test "turning twice gives the same letters" (letters: List<u8>) {
  expect turned(turned(letters)) == letters
}
