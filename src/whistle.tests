expect decode("LLS") == :request(:starboard)
expect decode("LLSS") == :request(:port)
expect decode("LSLS") == :agreement
expect decode("LSSL") == :finish
expect decode("SSSSS") == :doubt
expect decode("S".repeat(100)) == :doubt

test "anything but L and S is an error" {
  expect decode(each("lls", "LLS ", " LLS", "LL S", "SSSSS\n", "SSSSX", "ŁLS")) fails :not_blasts
}

test "a near miss isn't taken for a signal" {
  expect decode(each("", "LL", "LLSSS", "LSL", "LSLSL", "SSSS", "SSSSSL")) fails :unknown_pattern
  expect decode(each("LSS", "SSL", "LSSLS", "LSSSL")) fails :unknown_pattern
}
