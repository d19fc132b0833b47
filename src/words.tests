// These are the characters that XML 1.0 allows, in its own words.
fn is_xml(code: Int) -> Bool {
  code is 0x9 | 0xa | 0xd | 0x20..=0xd7ff | 0xe000..=0xfffd | 0x10000..=0x10ffff
}

// Names are the only text from the files that goes into a drawing.
test "a name may have any character that's safe to print and to draw, except a comma" {
  for code in 0..=0x10ffff {
    c = Char.of(u32(code)) else continue
    is_allowed = is_xml(code) and not c.is_unsafe_to_print() and c != ','
    expect (parse_name("a{c}b") is not none) == is_allowed
  }
}
