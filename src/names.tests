test "a plain name has the key that the full rule gives it" {
  for code in 0..256 {
    char = Char(u8(code))
    for name in ["{char}", "{char}Ama{char}", "Ama{char}K", "Ama {char}K", " Ama {char} K "] {
      expect key(name) == key_of_any(name)
    }
  }
}

test "so has any other" (name: Text) { expect key(name) == key_of_any(name) }
