test "a language is known by its tag, or by its name in any language" {
  expect negotiate(each("fr", "FR-ch", "fr_CH", " Français ", "französisch", "French")) == :fr
  expect negotiate(each("de", "gsw-CH", "tedesco")) == :de
}

test "each language has a name in each of the four" {
  (language, names) = each(
    (Language.de, "Deutsch allemand tedesco German"),
    (Language.fr, "Französisch français francese French"),
    (Language.it, "Italienisch italien italiano Italian"),
    (Language.en, "Englisch anglais inglese English"),
  )
  for name in names.words() { expect negotiate(name) == language }
}

test "the first language that the server speaks wins, unless weights say otherwise" {
  expect negotiate("rm, it, de") == :it
  expect negotiate("rm, de;q=0.5, en-GB; q=0.8, fr;q=0.8") == :en
}

test "a preference that is unknown, ruled out or malformed selects nothing" {
  expect negotiate(each("", ",", "rm", "den", "de;q=0", "de;q=2", "de;q=nan", "de;x")) is none
}
