test "a sign such as ½ is a number but not a digit, and an accent by itself is neither" {
  expect "aé中7٣".chars.all(char => is_letter_or_digit(char) and is_letter_or_number(char))
  expect "½²Ⅳ".chars.all(char => not is_letter_or_digit(char) and is_letter_or_number(char))
  expect not " .'-\u{301}".chars.any(char => is_letter_or_digit(char) or is_letter_or_number(char))
}

test before_letter {
  "café"         => "caf"
  "cafe\u{301}"  => "caf"
  "lot 7\u{301}" => none
  ""             => none
}

test before_apostrophe {
  "lots'"  => "lots"
  "lots’"  => "lots"
  "lots''" => "lots'"
  "lots‘"  => none
  ""       => none
}
