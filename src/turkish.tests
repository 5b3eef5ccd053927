expect lower("IŞIK İÇİN ÖĞÜT") == "ışık için öğüt"
expect capitalize("ISPANAKLI") == "Ispanaklı"
expect capitalize("incİr") == "İncir"
expect capitalize("ıhlamur") == "Ihlamur"

expect key("SIR") != key("SİR")
expect key(" PINAR\u{a0}\tSÜT\n") == key("pınar süt")
expect key("I\u{307}C\u{327}I\u{200b}\u{307}M") == "içim"
expect key("i\u{307}çi\u{307}m") == "içim"

expect ascii_spelling("SÜZME AĞIRLIK") == ascii_spelling("SUZME AGIRLIK")

test "every letter of the alphabet has its own capital" {
  at = each(0..29)
  small = "abcçdefgğhıijklmnoöprsştuüvyz".char_list()[at]
  capital = "ABCÇDEFGĞHIİJKLMNOÖPRSŞTUÜVYZ".char_list()[at]
  expect upper_char(small) == capital and upper_char(capital) == capital
  expect lower_char(capital) == small and lower_char(small) == small
}

// Each way to type an I, and what may come between two, with what cleaning has to leave of it.
table Typed        | raw: Str           | cleaned: Str {
  capital          | "I"                | "I"
  dotted_capital   | "İ"                | "İ"
  small            | "ı"                | "ı"
  dotted_small     | "i"                | "i"
  separate_dot     | "I\u{307}"         | "İ"
  distant_dot      | "I\u{200b}\u{307}" | "İ"
  second_dot       | "i\u{307}"         | "i"
  separate_cedilla | "S\u{327}"         | "Ş"
  soft_hyphen      | "\u{ad}"           | ""
  spaces           | "A\u{a0}\tA"       | "A A"
}

test "cleaning keeps the dot of an I, however it was typed" (letters: List<Typed>) {
  expect clean(letters.map(it => it.raw).join("")) == letters.map(it => it.cleaned).join("")
}
