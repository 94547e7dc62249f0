test "the four forms of i are one letter, and other accents still count" {
  expect is_same_name("Sıla", each("Sila", "SILA", "SİLA"))
  expect is_same_name("Lía", each("LÍA", "Lı\u{301}a", "Lİ\u{301}A"))
  expect not is_same_name("Işık", "Isik") and not is_same_name("Lía", "Lia")
}
