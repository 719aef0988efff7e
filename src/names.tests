import ./samples { named }

// Also checks that the order doesn't matter, and that an index would bring the two together.
fn compare(first: Str, second: Str) -> Likeness {
  (a, b) = (named(first), named(second))
  likeness = a.likeness(b)
  expect b.likeness(a) == likeness
  if likeness != :different { expect finds(a, b) and finds(b, a) }
  likeness
}

fn finds(wanted: Name, stored: Name) -> Bool {
  Set.of(wanted.keys_to_look_up()).has_any(Set.of(stored.search_keys()))
}

test "a name has the forms that are shown at the top of names.stet" {
  name = named("Ayshe DAĞHAN")
  forms = name.words + [name.unspaced]
  expect forms.map(word => word.written.plain) == ["ayshe", "daghan", "ayshe daghan"]
  expect forms.map(word => word.written.short) == ["ayse", "dagan", "aysedagan"]
  expect forms.map(word => word.by_ear.map(it => it.plain)) == [[], ["dahan"], ["ayshedahan"]]
  expect forms.map(word => word.by_ear.map(it => it.short)) == [[], ["dahan"], ["aysedahan"]]
  expect forms.map(word => word.bare) == ["ayse", "dan", "aysedan"]
  expect compare("Dahan", "Dağhan") == :same
}

test "a name is the same however its Turkish letters are typed" {
  typed = each(
    "ÇAĞRI İŞÖZÜ",
    "Cagri Isozu",
    "CAGRI ISOZU",
    "cagrı ısozu",
    "Chaghri Ishoezue",
    "Çaðrý Ýþözü",
    "C\u{327}ag\u{306}rı I\u{307}s\u{327}o\u{308}zu\u{308}",
    "Çâǧrı İșözü",
  )

  expect compare("Çağrı İşözü", typed) == :same
}

expect compare("Ayşe Nur Yılmaz", "Aysenur Yilmaz") == :same
expect compare("Ayşe Nur Yılmaz", "YILMAZ, Aysenur") == :same
expect compare("Ayşe Nur Karadağ", "Kara Dag Aysenur") == :same
expect compare("Enes Han Kaya", "Eneshan Kaya") == :same
expect compare("YILMAZ, Ayşe", " ayse\u{a0} yil\u{200b}maz") == :same
expect compare("Muhammed Sa'id", "Muhamed Said") == :same
expect compare("أحمد الحلبي", "احمد الحلبي") == :same
expect compare("Elif", "ELİF") == :same
expect compare("Fatma Erdoğan", "Fatma Erdoan") == :same
expect compare("Yiğit Aydın", "Yiit Aydin") == :same
expect compare("Ayşe Gül Doan", "Aysegul Dogan") == :same
expect compare("Daghan Doghan", "Dahan Doan") == :same
expect compare("Abdülğani Dağ", "Abdulani Da") == :same
expect compare("Ali Ğ", "Ali") == :same

expect compare("Mehmet Ali Yılmaz", "Mehmed Yilmaz") == :similar
expect compare("Ayşe Demir", "Asye Demir") == :similar
expect compare("Zeynep Kaya Demir", "Zeynep Demir") == :similar

expect compare("Mehmet Ali Yılmaz", "Mehmet Ali Kaya") == :different
expect compare("Ayşe Yılmaz", "Ayla Yılmaz") == :different
expect compare("Ali Yılmaz", "Ala Yılmaz") == :different
expect compare("Elif", "Elif Yılmaz") == :different
expect compare("Çağrı Doğan", "Caro Doam") == :different
expect compare("Ali Dağ", "Ali Dal") == :different
expect compare("Uğur Kaya", "Nur Kaya") == :different

// A g that doesn't follow a vowel in its word isn't a ğ, and other letters aren't silent.
expect compare("Ali Göz", "Ali Öz") == :different and compare("Göz, Ali", "Ali Öz") == :different
expect compare("Sevgi Kaya", "Sevim Kaya") == :different
expect compare("Sezgin Kaya", "Sezin Kaya") == :similar
expect compare("Ahmet Kaya", "Amed Kaya") == :different

expect named(" Işıl Öz ").text() == "Işıl Öz"
expect Name.read("") is none and Name.read(" ?- ") is none
expect Name.read("ş".repeat(100)) is not none and Name.read("ş".repeat(101)) is none
expect Name.read("al ".repeat(12)) is not none and Name.read("al ".repeat(13)) is none

type Way = Int where 0 <= it < 4

// The Turkish letters, and those that could be mistaken for part of one.
table Letter | ways: [Str; 4] {
  c          | ["ç", "Ç", "c", "ch"]
  g          | ["ğ", "Ð", "g", "gh"]
  i          | ["ı", "İ", "I", "ý"]
  o          | ["ö", "O\u{308}", "o", "oe"]
  s          | ["ş", "þ", "S", "sh"]
  u          | ["ü", "Ü", "u", "UE"]
  e          | ["e", "E", "e", "ê"]
  h          | ["h", "H", "h", "hh"]
  space      | [" ", "  ", "-", ""]
}

type Typing = List<(Letter, Way)> where it.size <= 12

test "any mix of ways to type a name gives the same name" (typing: Typing) {
  proper = typing.map(((letter, _)) => letter.ways[0]).join("")
  mixed = typing.map(((letter, way)) => letter.ways[way]).join("")
  expect compare("a{proper}", "a{mixed}") == :same
}

// A ğ always follows a vowel. The rest are what may run into that vowel once it's left out.
table Sound | ways: [Str; 4] {
  ag        | ["ağ", "AG", "agh", "a"]
  ig        | ["ığ", "İĞ", "igh", "i"]
  og        | ["öğ", "oð", "oegh", "o"]
  ug        | ["üğ", "ug", "UGH", "ue"]
  a         | ["a", "A", "â", "aa"]
  e         | ["e", "E", "ê", "e"]
  gu        | ["gü", "GU", "gue", "gu"]
  s         | ["ş", "þ", "S", "sh"]
  space     | [" ", "", "-", ""]
}

type Dictation = List<(Sound, [Way; 2])> where it.size <= 12

fn written_down(name: Dictation, by: Int) -> Text {
  "k" + name.map(((sound, ways)) => sound.ways[ways[by]]).join("")
}

test "a name is the same whichever of its ğs either writer leaves out" (name: Dictation) {
  (one, other) = (written_down(name, 0), written_down(name, 1))
  expect compare(one, other) == :same
  expect compare("{one} Dağ", "Da, {other}") == :same

  (word, other_word) =
    (one.replace(" ", "").replace("-", ""), other.replace(" ", "").replace("-", ""))
  expect compare("{word} Ali Demir", "Demit {other_word}") == :similar
  expect named(word).is_short_for(named("{other_word} Demir"))
}

test "a word that has lost its ğ may still have one typo" {
  proper = each("çağrı", "doğan", "oğuz", "yiğit", "dağhan", "akdağ", "çağlaroğlu")
  typed = proper.replace("ğ", each("ğ", "g", "gh"))
  heard = proper.replace("ğ", "").replace("ç", "c").replace("ı", "i")
  for typo in typos_of(heard) {
    // Among three letters, another first one makes another name, as with Uur and Nur.
    if heard.size == 3 and typo[0] != heard[0] { continue }
    expect compare("Uğur {typed}", "{typo} Uur") != :different
  }
}

test "every single typo in a name is recognized" {
  word = each("kaya", "demir", "mustafa")
  for at in 0..word.size {
    (before, letter, after) = (word[..at], word[at..at + 1], word[at + 1..])
    var typos: List<Text> = [
      "{before}x{after}",
      "{before}x{letter}{after}",
      "{before}{after}",
      "{word}x",
    ]
    if not after.is_empty() { typos.push("{before}{after[..1]}{letter}{after[1..]}") }
    for typo in typos { expect compare("Can {word}", "{typo} Can") == :similar }
  }
}

const symbols = [";", "$", "?", ",", ".", "[", "-", "\u{fffd}"]

const proper_words = [
  "Ayşe", "Oğuz", "Çağrı", "Muhammed", "Kaan", "Gülşen", "Dağhan", "Abdurrahman",
]

type OneOfEight = Int where 0 <= it < 8

// The word is the longest of its name or the shortest, and has any punctuation beside it.
test "a symbol in place of any letter is one typo, like a wrong letter" (
  word: OneOfEight,
  symbol: OneOfEight,
  between: OneOfEight,
) {
  proper = proper_words[word]
  for at in 0..proper.char_count() {
    (before, after) = (text_of(proper.char_list()[..at]), text_of(proper.char_list()[at + 1..]))
    typo = "{before}{symbols[symbol]}{after}"
    for gap in [" ", symbols[between]] {
      for rest in ["Demir", "Demir{gap}Yıldırım"] {
        for typed in ["{typo}{gap}{rest}", "{rest}{gap}{typo}"] {
          expect compare(typed, "{proper} {rest}") != :different
          expect compare(typed, "{proper} Karaosmanoğlu {rest}") == :similar
          expect compare(typed, "Demir {proper}") != :different
        }
      }
    }

    // It uses up the one typo, unless the letter could have been left out anyway.
    if compare("{before}{after}", proper) == :same { continue }
    expect compare("{typo} Demit", "{proper} Demir") == :different
  }
}

expect compare("A?i Yılmaz", "Ali Yılmaz") == :different and compare("Ay;e", "Ayşe") == :different
expect compare("Ay;e Y?lmaz", "Ayşe Yılmaz") == :different
expect compare("Ay e Yılmaz", "Ayşe Yılmaz") == :different
expect compare("Ay;e Yılmaz", "Ayshe Yilmaz") == :similar

// Returns each word that's at most one typo from this one, using only the letters a, b and c.
fn typos_of(word: Str) -> Set<Text> {
  var typos = Set<Text>()
  for at in 0..=word.size {
    (before, rest) = (word[..at], word[at..])
    for letter in ["", "a", "b", "c"] {
      typos.add("{before}{letter}{rest}")
      if rest.size >= 1 { typos.add("{before}{letter}{rest[1..]}") }
    }

    if rest.size >= 2 { typos.add("{before}{rest[1..2]}{rest[..1]}{rest[2..]}") }
  }

  typos
}

test "nothing else counts as a typo, among all words of up to five letters from a to c" {
  var words: List<Text> = [""], at = 0
  while words[at].size < 5 {
    for letter in ["a", "b", "c"] { words.push(words[at] + letter) }
    at += 1
  }

  for word in words {
    typos = typos_of(word)
    for other in words {
      expect is_typo(word, other) == (typos.has(other) and max(word.size, other.size) >= 4)
    }
  }
}

// These are near each other in several ways: by a doubled letter, a pair, a typo or a space.
const near_words = ["Yiğit", "Yighit", "Yiit", "Yit", "Ayşe", "Nur", "Ayşenur", "Enes", "Han"]

type NearWord = Int where 0 <= it < 9
type NearName = List<NearWord> where 1 <= it.size <= 4

fn spelled(name: [NearWord]) -> Text { name.map(word => near_words[word]).join(" ") }

test "an index finds any name that's alike, whichever was typed first" (
  first: NearName,
  second: NearName,
) {
  _ = compare(spelled(first), spelled(second))
}

test "punctuation between words is the same as a space" (
  first: NearName,
  second: NearName,
  symbol: OneOfEight,
) {
  punctuated = spelled(first).replace(" ", symbols[symbol])
  for other in [spelled(second), "{spelled(first).replace("Ayşe Nur", "Ayşenur")} Kaya"] {
    expect compare(punctuated, other) == compare(spelled(first), other)
  }
}

// A part of a mistyped word may be a word of the other name, as Ayşe is of Ayşe?ur.
test "no shortcut overlooks a symbol that would make two names alike" (
  shared: NearName,
  added: [NearName; 2],
  sizes: [Way; 2],
) {
  [one, other] =
    [0, 1].map(at => spelled(added[at].first_items(sizes[at]) + shared)) else panic("there are two")
  letters = one.char_list()
  for at in 0..letters.size {
    typed = named("{text_of(letters[..at])};{text_of(letters[at + 1..])}")
    if typed.rejoined.any(two => are_alike(typed.words_with(two), named(other).words)) {
      expect compare(typed.typed, other) != :different
    }
  }
}

expect compare("Ayşe-Nur Yılmaz", "Ayşenur Yılmaz Kaya") == :different

test "a name is the same with its surname first and its given names run together" (
  given: NearName,
  surname: NearName,
) {
  usual = "{spelled(given)} {spelled(surname)}"
  expect compare(usual, "{spelled(surname)}, {spelled(given).replace(" ", "")}") == :same
}

type GivenName = List<NearWord> where 1 <= it.size <= 3

// Each gap is a space if its bit is set.
fn respaced(name: [NearWord], gaps: u8) -> Text {
  var typed = ""
  for at, word in name {
    typed.add(near_words[word] + if (gaps >> at) & 1 == 1 { " " } else { "" })
  }

  typed
}

test "a name is the same with its first words moved to the end, however it's then spaced" (
  first: NearName,
  last: NearName,
  gaps: [u8; 2],
) {
  usual = "{respaced(first, gaps[0])} {respaced(last, gaps[0] >> 4)}"
  for moved_gaps in [0, gaps[1]] {
    expect compare(usual, respaced(last + first, moved_gaps)) == :same
  }
}

// Letters don't move from one end of a word to the other.
expect compare("Nurgül", "Gülnur") == :different
expect compare("Nurgül Kaya", "Gülnur Kaya") == :different
expect compare("Ayşe Çelik", "LikAyşeÇe") == :different

test "a given name is short for the full name, however either is spaced" (
  given: GivenName,
  gaps: [u8; 2],
  is_surname_first: Bool,
) {
  (alone, within) = (respaced(given, gaps[0]), respaced(given, gaps[1]))
  full = named(if is_surname_first { "Kaya, {within}" } else { "{within} Kaya" })
  expect named(alone).is_short_for(full) and not full.is_short_for(named(alone))
  expect not named(alone).is_short_for(named(within))
  expect not named("{alone}x").is_short_for(full)
    and not named(alone).is_short_for(named("x{within} Kaya"))
}
