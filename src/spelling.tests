import ./samples { invisible_chars }

test "a name may have any character but a space, a control or an invisible one" {
  invisible = Set.of(invisible_chars())
  expect invisible.size == 4174

  for code in 0..=0x10ffff {
    char = Char.of(u32(code)) else continue
    is_refused = invisible.has(char) or char.is_space() or char.is_unsafe_to_print()
    expect (char, is_word("a{char}b")) == (char, not is_refused)
  }
}
