fn named(typed: Str) -> Name { Name.read(typed) else panic("that's a name") }

// Also checks that the order doesn't matter, and that an index would bring the two together.
fn compare(first: Str, second: Str) -> Likeness {
  (a, b) = (named(first), named(second))
  likeness = a.likeness(b)
  expect b.likeness(a) == likeness
  if likeness != :different { expect a.search_keys().any(key => b.search_keys().has(key)) }
  likeness
}

test "a name is the same however its Turkish letters are typed" {
  typed = each(
    "ÇAĞRI İŞÖZÜ",
    "Cagri Isozu",
    "CAGRI ISOZU",
    "cagrı ısozu",
    "Chaghri Ishoezue",
    "Çaðrý Ýþözü",
    "C\u{327}ag\u{306}rı I\u{307}s\u{327}o\u{308}zu\u{308}",
    "Çâǧrı İșözü",
  )

  expect compare("Çağrı İşözü", typed) == :same
}

expect compare("Ayşe Nur Yılmaz", "Aysenur Yilmaz") == :same
expect compare("Enes Han Kaya", "Eneshan Kaya") == :same
expect compare("YILMAZ, Ayşe", " ayse\u{a0} yil\u{200b}maz") == :same
expect compare("Muhammed Sa'id", "Muhamed Said") == :same
expect compare("أحمد الحلبي", "احمد الحلبي") == :same
expect compare("Elif", "ELİF") == :same

expect compare("Mehmet Ali Yılmaz", "Mehmed Yilmaz") == :similar
expect compare("Fatma Erdoğan", "Fatma Erdoan") == :similar
expect compare("Yiğit Aydın", "Yiit Aydin") == :similar
expect compare("Ayşe Demir", "Asye Demir") == :similar
expect compare("Zeynep Kaya Demir", "Zeynep Demir") == :similar

expect compare("Mehmet Ali Yılmaz", "Mehmet Ali Kaya") == :different
expect compare("Ayşe Yılmaz", "Ayla Yılmaz") == :different
expect compare("Ali Yılmaz", "Ala Yılmaz") == :different
expect compare("Elif", "Elif Yılmaz") == :different

expect named(" Işıl Öz ").text() == "Işıl Öz"
expect Name.read("") is none and Name.read(" ?- ") is none
expect Name.read("ş".repeat(100)) is not none and Name.read("ş".repeat(101)) is none
expect Name.read("al ".repeat(12)) is not none and Name.read("al ".repeat(13)) is none

type Way = Int where 0 <= it < 4

// The Turkish letters, and those that could be mistaken for part of one.
table Letter | ways: [Str; 4] {
  c          | ["ç", "Ç", "c", "ch"]
  g          | ["ğ", "Ð", "g", "gh"]
  i          | ["ı", "İ", "I", "ý"]
  o          | ["ö", "O\u{308}", "o", "oe"]
  s          | ["ş", "þ", "S", "sh"]
  u          | ["ü", "Ü", "u", "UE"]
  e          | ["e", "E", "e", "ê"]
  h          | ["h", "H", "h", "hh"]
  space      | [" ", "  ", "-", ""]
}

type Typing = List<(Letter, Way)> where it.size <= 12

test "any mix of ways to type a name gives the same name" (typing: Typing) {
  proper = typing.map(((letter, _)) => letter.ways[0]).join("")
  mixed = typing.map(((letter, way)) => letter.ways[way]).join("")
  expect compare("a{proper}", "a{mixed}") == :same
}

test "every single typo in a name is recognized" {
  word = each("kaya", "demir", "mustafa")
  for at in 0..word.size {
    (before, letter, after) = (word[..at], word[at..at + 1], word[at + 1..])
    var typos: List<Text> = [
      "{before}x{after}",
      "{before}x{letter}{after}",
      "{before}{after}",
      "{word}x",
    ]
    if not after.is_empty() { typos.push("{before}{after[..1]}{letter}{after[1..]}") }
    for typo in typos { expect compare("Can {word}", "{typo} Can") == :similar }
  }
}
