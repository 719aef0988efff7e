// People's names, and how alike two of them are.
import unicode

const max_characters = 100
const max_words = 12

// Only `typed` is saved, so a better way of folding also applies to names that are already stored.
pub type Name { typed: Text, words: List<Word>, unspaced: Word, rejoined: List<Rejoined> }

// Stands for any character that's neither a letter, a digit nor a space.
const symbol = '?'

// The word at `at` and the next, with only one symbol between them. That may be punctuation, or a
// typo for a letter, as in Ay;e. This is the one word that they'd then be.
data Rejoined { at: Int, word: Word }

// A word, or several that are read as one.
data Word {
  written: Spelling,
  by_ear: List<Spelling>,  // its other spellings, which leave out what may be a ğ
  bare: Text,              // without any g or h, so that all of its spellings have one key
  hard_gs: List<Text>,     // each g that begins a word, with the next letter
}

// Spellings are equal by their `short` form. A typo is looked for in both, since Kaan is one letter
// from Kalan only while it has its double a.
data Spelling { plain: Text, short: Text }

pub Name is Equal

pub Name is Shown {
  fn text(self) -> Text { @typed }
}

pub Name is FromText {
  misfit = "must be a name of 1 to 12 words and at most 100 characters"

  fn read(text: Str) -> Name? {
    typed = unicode.trim(text)
    if typed.char_count() > max_characters { return none }
    name = folded(typed)
    if 1 <= name.words.size <= max_words { name } else { none }
  }

  inline fn read_saved(text: Str) -> Name? { folded(text) }
}

fn folded(typed: Str) -> Name {
  with_symbols = plain_letters(typed)
  letters = with_symbols.replace("{symbol}", " ")
  words = letters.words().map(word => Word(word))
  Name { typed, words, unspaced: Word(letters), rejoined: rejoined_in(with_symbols) }
}

fn rejoined_in(letters: Str) -> List<Rejoined> {
  var found = List<Rejoined>(), words = 0
  for run in letters.words() {
    var previous: Str = ""
    for part in run.split(symbol) {
      if previous != "" and part != "" {
        found.push(Rejoined { at: words - 1, word: Word("{previous}{symbol}{part}") })
      }

      if part != "" { words += 1 }
      previous = part
    }
  }

  found
}

fn Name.words_with(self, rejoined: Rejoined) -> List<Word> {
  @words[..rejoined.at] + [rejoined.word] + @words[rejoined.at + 2..]
}

fn Word.new(letters: Str) -> Word {
  written = Spelling(letters.replace("ğ", "g"))
  var by_ear = List<Spelling>()

  // A gh may be a ğ, as in Doghan, or a ğ and an h, as in Daghan.
  for soft_g in ["g", "gh"] {
    if not written.plain.contains(soft_g) { continue }
    heard = without_soft_g(letters, drops_gh: soft_g == "gh")
    if heard != written.plain { by_ear.push_unique(Spelling(heard)) }
  }

  bare = without_extra_letters(written.short.replace("g", "").replace("h", ""))
  hard_gs = letters.words()
    .list()
    .filter(word => word.starts_with("g"))
    .map(word => Text(without_extra_letters(word).first_bytes(2)))
  Word { written, by_ear, bare, hard_gs }
}

fn Spelling.new(take plain: Text) -> Spelling {
  Spelling { short: without_extra_letters(plain), plain }
}

// Returns one form of each word, with those before `at` moved to the end.
fn joined(words: [Word], at: Int, form: fn(Word) -> Str) -> Text {
  var text = ""
  for next in at..at + words.size {
    text.add(form(words[next % words.size]))
    text.push(' ')
  }

  text
}

fn bare_of(words: [Word], at: Int) -> Text {
  without_extra_letters(joined(words, at, word => word.bare))
}

// Returns the text in lower case, with no accent but that of ğ, and only spaces and `symbol`
// between its words.
fn plain_letters(typed: Str) -> Text {
  var repaired = "", plain = ""
  for character in typed.chars { repaired.push_char(base_letter(character)) }
  for character in unicode.nfd(repaired).chars {
    if character is '\u{306}' | '\u{30c}' and plain.ends_with("g") {
      _ = plain.pop()
      plain.add("ğ")
    }

    if is_ignored(character) { continue }
    is_in_word = unicode.is_letter(character) or unicode.is_digit(character)
    gap: Char = if character.is_space() { ' ' } else { symbol }
    plain.push_char(if is_in_word { unicode.lower_char(character) } else { gap })
  }

  plain
}

fn is_ignored(character: Char) -> Bool {
  character is '\'' | '’' or unicode.category(character) is :nonspacing_mark | :format
}

// Taking off an accent wouldn't give these their base letter. Turkish text that was read as Latin-1
// has ý, þ and ð where it had ı, ş and ğ.
fn base_letter(letter: Char) -> Char {
  match letter {
    'ı' | 'ý' | 'Ý' => 'i'
    'þ' | 'Þ' => 's'
    'ð' | 'Ð' => 'ğ'
    else => letter
  }
}

// Without a Turkish keyboard, people write ç, ğ, ş, ö and ü as ch, gh, sh, oe and ue. This drops
// the second letter of those, and of a doubled letter, as in Muhammed and Muhamed.
fn without_extra_letters(word: Str) -> Text {
  var short = "", previous: Char = ' '
  for letter in word.chars {
    ends_pair = (previous, letter) is ('c' | 'g' | 's', 'h') | ('o' | 'u', 'e')
    if ends_pair or letter == previous or letter == ' ' { continue }
    short.push_char(letter)
    previous = letter
  }

  short
}

// In Turkish a ğ always follows a vowel, so only there can a g stand for one.
fn without_soft_g(letters: Str, drops_gh: Bool) -> Text {
  var heard = "", follows_vowel = false, previous: Char = ' '
  for letter in letters.chars {
    ends_gh = drops_gh and (previous, letter) is ('g', 'h')
    previous = letter
    if letter is 'ğ' | ' ' or (follows_vowel and (letter == 'g' or ends_gh)) { continue }
    heard.push_char(letter)
    follows_vowel = letter is 'a' | 'e' | 'i' | 'o' | 'u'
  }

  heard
}

// Returns whether some spelling of this word and some spelling of the other fit.
fn Word.has_spellings(self, other: Word, fit: fn(Spelling, Spelling) -> Bool) -> Bool {
  @has_spelling(ours => other.has_spelling(theirs => fit(ours, theirs)))
}

fn Word.has_spelling(self, fits: fn(Spelling) -> Bool) -> Bool {
  fits(@written) or @by_ear.any(spelling => fits(spelling))
}

// A g that begins a word isn't a ğ, though it follows a vowel once the words are run together. So
// Ali Göz is Aligöz, and not Ali Öz.
fn Word.is_same(self, other: Word) -> Bool {
  if @bare != other.bare { return false }
  @has_spellings(other, (a, b) => a.short == b.short)
    and @has_hard_gs_of(other)
    and other.has_hard_gs_of(self)
}

fn Word.has_hard_gs_of(self, other: Word) -> Bool {
  other.hard_gs.all(g => @written.short.contains(g))
}

// Returns whether this is those words run together, once any before `at` are moved to the end.
// Their bare form is far cheaper to work out.
fn Word.is_spelled_by(self, words: [Word], at: Int = 0) -> Bool {
  bare_of(words, at) == @bare and @is_same(Word(joined(words, at, word => word.written.plain)))
}

pub type Likeness = same | similar | different

// Names are the same if only their spaces or the order of their words differ. They're similar if
// the shorter has at least two words, and all of them are in the other, with at most one typo.
pub fn Name.likeness(self, other: Name) -> Likeness {
  if @unspaced.is_same(other.unspaced) { return :same }
  if @rotates_to(other) or other.rotates_to(self) { return :same }
  if @words.size <= other.words.size {
    @likeness_within(other)
  } else {
    other.likeness_within(self)
  }
}

fn Name.likeness_within(self, longer: Name) -> Likeness {
  if @words.size < 2 { return :different }
  left = Unpaired(@words, longer.words)
  likeness = left.likeness()

  // A symbol that's a typo explains two words at most. Trying each one on every pair of long names
  // would take too long.
  if likeness != :different or left.missing.size > 2 { return likeness }
  has_typo = @has_symbol_typo(longer, left.missing, left.spare)
    or longer.has_symbol_typo(self, left.spare, left.missing)
  if has_typo { :similar } else { :different }
}

// Returns whether this is like the other once one of its symbols is taken for a letter. That has to
// be beside one of our unpaired words, and make a typo for one of theirs.
fn Name.has_symbol_typo(self, other: Name, ours: [read Word], theirs: [read Word]) -> Bool {
  @rejoined.any(rejoined => {
    @words[rejoined.at..=rejoined.at + 1].any(part => ours.any(word => word.bare == part.bare))
      and theirs.any(word => rejoined.word.is_typo_for(word))
      and are_alike(@words_with(rejoined), other.words)
  })
}

fn are_alike(ours: [Word], theirs: [Word]) -> Bool {
  (shorter, longer) = if ours.size <= theirs.size { (ours, theirs) } else { (theirs, ours) }
  shorter.size >= 2 and Unpaired(shorter, longer).likeness() != :different
}

// Returns whether this spells the other once its first words are moved to the end, as
// "Yılmaz, Ayşenur" spells "Ayşe Nur Yılmaz".
fn Name.rotates_to(self, other: Name) -> Bool {
  any at in 1..@words.size {
    other.unspaced.bare.starts_with(@words[at].bare) and other.unspaced.is_spelled_by(@words, at)
  }
}

// The words of a shorter name that aren't in a longer one, and the reverse.
data Unpaired { missing: List<read Word>, spare: List<read Word> }

fn Unpaired.new(shorter: [Word], longer: [Word]) -> Unpaired {
  var missing = List<read Word>(), spare = List<read Word>()
  for word in shorter { missing.push(word) }
  for word in longer { spare.push(word) }

  // A word that's only the same by ear mustn't take the place of one that's written alike.
  pair_off(edit missing, edit spare, (word, other) => word.written.short == other.written.short)
  pair_off(edit missing, edit spare, (word, other) => word.is_same(other))
  Unpaired { missing, spare }
}

fn Unpaired.likeness(self) -> Likeness {
  match @missing {
    [] => if @spare.is_empty() { :same } else { :similar }
    [word] if @spare.any(other => word.is_typo_for(other)) => :similar
    else => :different
  }
}

// Removes each word that fits one of the others, along with that one.
fn pair_off(
  edit words: List<read Word>,
  edit others: List<read Word>,
  fits: fn(Word, Word) -> Bool,
) {
  words.retain(word => {
    at = others.find_where(other => fits(word, other)) else return true
    _ = others.remove(at)
    false
  })
}

const max_given_words = 3

// Returns whether this is a given name within a longer name, as Elif is in Elif Yılmaz, and Ayşenur
// in Ayşe Nur Yılmaz.
pub fn Name.is_short_for(self, full: Name) -> Bool {
  if @words.size > max_given_words or @unspaced.is_same(full.unspaced) { return false }
  any at in 0..full.words.size {
    @unspaced.bare.starts_with(full.words[at].bare) and any size in 1..=max_given_words {
      @unspaced.is_spelled_by(full.words[at..].first_items(size))
    }
  }
}

// In shorter words, one letter usually makes another name, as with Ali and Ala.
const shortest_word_with_typo = 4

// A ğ that's left out still counts toward a word's length, as in Ous for Oğuz, unless the first
// letter differs, as in Nur and Uğur.
fn Word.is_typo_for(self, other: Word) -> Bool {
  is_long = max(@size(), other.size()) >= shortest_word_with_typo
  @has_spellings(other, (a, b) => {
    starts_alike = a.plain.chars.first() == b.plain.chars.first()
    shortest = if is_long and starts_alike { 0 } else { shortest_word_with_typo }
    is_typo(a.plain, b.plain, shortest) or is_typo(a.short, b.short)
  })
}

fn Word.size(self) -> Int { @written.short.char_count() }

// Returns whether at most one letter was changed, added, dropped or swapped with the next. A
// symbol that takes no letter's place is punctuation, so Ayşe-Nur isn't a typo for Ayşenur.
fn is_typo(word: Str, other: Str, shortest: Int = shortest_word_with_typo) -> Bool {
  (size, other_size) = (word.char_count(), other.char_count())
  if max(size, other_size) < shortest or (size - other_size).abs() > 1 { return false }

  (a, b) = (word.char_list(), other.char_list())
  var start = 0, a_end: Int = a.size, b_end: Int = b.size
  while start < min(a_end, b_end) and a[start] == b[start] { start += 1 }
  while start < min(a_end, b_end) and a[a_end - 1] == b[b_end - 1] {
    a_end -= 1
    b_end -= 1
  }

  match (a_end - start, b_end - start) {
    (0, 0) | (1, 1) => true
    (1, 0) => a[start] != symbol
    (0, 1) => b[start] != symbol
    (2, 2) => a[start] == b[start + 1] and a[start + 1] == b[start]
    else => false
  }
}

// Returns the keys that an index keeps this name under. A pair that isn't the main one is marked,
// so that it's only found by a name whose main pair it is. So is a rotation, which is only found by
// a name that spells it.
pub fn Name.search_keys(self) -> List<Text> {
  main = @main_pair_keys()
  pairs = pair_keys(@words).map(key => if main.has(key) { key } else { marked(key) })
  [@unspaced.bare] + @rotations().map(key => marked(key)) + pairs
}

// Any name that's the same as this one or similar has one of these among its `search_keys`, since
// the shorter name's main pair is in the longer. Those that are the same tend to come first.
pub fn Name.keys_to_look_up(self) -> List<Text> {
  var keys: List<Text> = [@unspaced.bare]
  for key in @rotations() { keys.push_unique(key) }
  keys.push(marked(@unspaced.bare))
  for key in @main_pair_keys() { keys.extend([key, marked(key)]) }
  for key in pair_keys(@words) { keys.push_unique(key) }
  keys
}

// Returns the bare forms of this name with its first words moved to the end.
fn Name.rotations(self) -> List<Text> {
  var forms = List<Text>()
  for at in 1..@words.size { forms.push(bare_of(@words, at)) }
  forms
}

// A name has another main pair for each symbol that may be a typo. Its other pairs need no more
// keys, since a rejoined word has the first letter of its first part.
fn Name.main_pair_keys(self) -> List<Text> {
  var keys = keys_of_longest(@words)
  for rejoined in @rejoined {
    for key in keys_of_longest(@words_with(rejoined)) { keys.push_unique(key) }
  }

  keys
}

// The main pair is the two longest words, since a short one, such as el, is in too many names.
fn keys_of_longest(words: [Word]) -> List<Text> {
  pair_keys(words.sorted_by(word => -word.size()).first_items(2))
}

// Each key has a whole word and one end of another, since a typo can't spoil both ends.
fn pair_keys(words: [Word]) -> List<Text> {
  var keys = Set<Text>()
  for at, word in words {
    ends = Set.of(word.written.ends() + word.by_ear.flat_map(spelling => spelling.ends()))
    for whole_at, whole in words {
      if whole_at == at { continue }
      for end in ends { keys.add("{whole.bare} {end}") }
    }
  }

  keys.keys()
}

fn marked(key: Str) -> Text { "+{key}" }

fn Spelling.ends(self) -> List<Text> {
  [first_letter(@plain), last_two_letters(@plain), last_two_letters(@short)]
}

// A lone ğ has no letters once it's left out.
fn first_letter(word: Str) -> Text { text_of(word.char_list().first_items(1)) }
fn last_two_letters(word: Str) -> Text { text_of(word.char_list().last_items(2)) }
fn text_of(letters: [Char]) -> Text { letters.map(letter => "{letter}").join("") }
