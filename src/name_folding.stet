// Folding a typed name into the forms that names.stet shows.
part of names

// Stands for any character that's neither a letter, a digit nor a space.
const symbol = '?'

fn folded(typed: Str) -> Name {
  with_symbols = plain_letters(typed)
  letters = with_symbols.replace("{symbol}", " ")
  words = letters.words().map(word => Word(word))
  Name { typed, words, unspaced: Word(letters), rejoined: rejoined_in(with_symbols) }
}

fn Word.new(letters: Str) -> Word {
  written = Spelling(letters.replace("ğ", "g"))
  var by_ear = List<Spelling>()

  // A gh may be a ğ, as in Doghan, or a ğ and an h, as in Daghan.
  for soft_g in ["g", "gh"] {
    if not written.plain.contains(soft_g) { continue }
    heard = without_soft_g(letters, drops_gh: soft_g == "gh")
    if heard != written.plain { by_ear.push_unique(Spelling(heard)) }
  }

  bare = without_extra_letters(written.short.replace("g", "").replace("h", ""))
  hard_gs = letters.words()
    .list()
    .filter(word => word.starts_with("g"))
    .map(word => Text(without_extra_letters(word).first_bytes(2)))
  Word { written, by_ear, bare, hard_gs }
}

fn Spelling.new(take plain: Text) -> Spelling {
  Spelling { short: without_extra_letters(plain), plain }
}

// Returns the text in lower case, with no accent but that of ğ, and only spaces and `symbol`
// between its words.
fn plain_letters(typed: Str) -> Text {
  var repaired = "", plain = ""
  for character in typed.chars { repaired.push_char(base_letter(character)) }
  for character in unicode.nfd(repaired).chars {
    if character is '\u{306}' | '\u{30c}' and plain.ends_with("g") {
      _ = plain.pop()
      plain.add("ğ")
    }

    if is_ignored(character) { continue }
    is_in_word = unicode.is_letter(character) or unicode.is_digit(character)
    gap: Char = if character.is_space() { ' ' } else { symbol }
    plain.push_char(if is_in_word { unicode.lower_char(character) } else { gap })
  }

  plain
}

fn is_ignored(character: Char) -> Bool {
  character is '\'' | '’' or unicode.category(character) is :nonspacing_mark | :format
}

// Taking off an accent wouldn't give these their base letter. Turkish text that was read as Latin-1
// has ý, þ and ð where it had ı, ş and ğ.
fn base_letter(letter: Char) -> Char {
  match letter {
    'ı' | 'ý' | 'Ý' => 'i'
    'þ' | 'Þ' => 's'
    'ð' | 'Ð' => 'ğ'
    else => letter
  }
}

// Without a Turkish keyboard, people write ç, ğ, ş, ö and ü as ch, gh, sh, oe and ue. This drops
// the second letter of those, and of a doubled letter, as in Muhammed and Muhamed.
fn without_extra_letters(word: Str) -> Text {
  var short = "", previous: Char = ' '
  for letter in word.chars {
    ends_pair = (previous, letter) is ('c' | 'g' | 's', 'h') | ('o' | 'u', 'e')
    if ends_pair or letter == previous or letter == ' ' { continue }
    short.push_char(letter)
    previous = letter
  }

  short
}

// In Turkish a ğ always follows a vowel, so only there can a g stand for one.
fn without_soft_g(letters: Str, drops_gh: Bool) -> Text {
  var heard = "", follows_vowel = false, previous: Char = ' '
  for letter in letters.chars {
    ends_gh = drops_gh and (previous, letter) is ('g', 'h')
    previous = letter
    if letter is 'ğ' | ' ' or (follows_vowel and (letter == 'g' or ends_gh)) { continue }
    heard.push_char(letter)
    follows_vowel = letter is 'a' | 'e' | 'i' | 'o' | 'u'
  }

  heard
}
