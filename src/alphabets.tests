import ./helpers { usual_limits }

test "one character outside GSM-7 puts the whole text in UCS-2" {
  expect alphabet_of("Café @ 9:30, £5 or €6?\n") == :gsm7
  expect alphabet_of("Room 5 " + each("م", "’", "`", "\t", "ç", "😀")) == :ucs2
}

test "GSM-7 has 127 characters, and 10 more in its extension" {
  var count = 0
  for code in 0..0x3000 {
    if Char.of(u32(code)) is some(c) and is_gsm7(c) { count += 1 }
  }

  expect count == 137
}

test "GSM-7 has each character of the standard's tables" {
  basic = "@£$¥èéùìòÇ\nØø\rÅåΔ_ΦΓΛΩΠΨΣΘΞÆæßÉ !\"#¤%&'()*+,-./0123456789:;<=>?"
    + "¡ABCDEFGHIJKLMNOPQRSTUVWXYZÄÖÑÜ§¿abcdefghijklmnopqrstuvwxyzäöñüà"
  expect basic.char_count() == 127 and basic.chars.all(c => is_gsm7(c) and not is_gsm7_extension(c))
  expect "\u{c}^\{}\\[~]|€".chars.all(is_gsm7_extension)
}

test "each character counts for what it takes on the network, and so does the label" {
  (character, most) = each(("a", 154), ("é", 154), ("€", 77), ("م", 64), ("مُ", 32), ("😀", 32))
  expect usual_limits.allow(6, character.repeat(most))
  expect not usual_limits.allow(6, character.repeat(most + 1))
}
