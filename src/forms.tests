test "ignoring case joins each character to its small letter, and none to a space or a hyphen" {
  for code in 0..=0x10ffff {
    c = Char.of(u32(code)) else continue
    expect caseless_char(unicode.lower_char(c)) == caseless_char(c)
    if c is ' ' | '-' or caseless_char(c) is ' ' | '-' { expect caseless_char(c) == c }
  }
}
