test "a call sign is kept in capitals" {
  (typed, kept) =
    each(("K1A", "K1A"), ("3da0ru/p", "3DA0RU/P"), ("abcdefghijKLMNOPQRSz", "ABCDEFGHIJKLMNOPQRSZ"))
  sign = CallSign.of(typed) else panic("it's a call sign")
  expect "{sign}" == kept
  expect CallSign.of(kept) == sign
}

test "a text of the wrong size, or with any other character, isn't a call sign" {
  typed =
    each("", "K1", "ABCDEFGHIJKLMNOPQRSTU", "DL1 ABC", "DL1ABC ", " DL1ABC", "DL1ÄBC", "K1A\0")
  expect CallSign.of(typed) is none
}

test "only letters, digits and slashes are allowed" {
  allowed = "abcdefghijklmnopqrstuvwxyzABCDEFGHIJKLMNOPQRSTUVWXYZ0123456789/"
  for byte in 0..128 {
    expect (CallSign.of("K1{Char(u8(byte))}") is not none) == allowed.bytes.has(u8(byte))
  }
}

expect CallSign.of("DL1ABC/P") != CallSign.of("DL1ABC")
