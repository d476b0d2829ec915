test "text is invisible just if it's all spaces and characters that Unicode ignores by default" {
  for code in 0..=0x10ffff {
    char = Char.of(code) else continue
    is_unseen = "{char}".is_blank() or unicode.is_default_ignorable(char)
    expect is_visible("{char}") != is_unseen and is_visible(" {char}\u{200e}") != is_unseen
    if is_unseen { expect is_visible("{char}a{char}") }
  }

  expect not is_visible("")
}
