// People's names, and how alike two of them are.
import unicode

const max_characters = 100
const max_words = 12

// Only `typed` is saved, so a better way of folding also applies to names that are already stored.
pub type Name { typed: Text, words: List<Word>, unspaced: Text }

// Words are equal by their `short` form. A typo is looked for in both, since Yiit is one letter
// from Yiğit only while it has its double i.
data Word { plain: Text, short: Text }

pub Name is Equal

pub Name is Shown {
  fn text(self) -> Text { @typed }
}

pub Name is FromText {
  misfit = "must be a name of 1 to 12 words and at most 100 characters"

  fn read(text: Str) -> Name? {
    typed = unicode.trim(text)
    if typed.char_count() > max_characters { return none }
    name = folded(typed)
    if 1 <= name.words.size <= max_words { name } else { none }
  }

  inline fn read_saved(text: Str) -> Name? { folded(text) }
}

fn folded(typed: Str) -> Name {
  words =
    plain_letters(typed).words().map(plain => Word { plain, short: without_extra_letters(plain) })
  Name { typed, unspaced: without_spaces(words), words }
}

fn without_spaces(words: [Word]) -> Text {
  without_extra_letters(words.map(word => word.plain).join(""))
}

// Returns the text in lower case and without accents, with only spaces between its words.
fn plain_letters(typed: Str) -> Text {
  var repaired = "", plain = ""
  for character in typed.chars { repaired.push_char(base_letter(character)) }
  for character in unicode.nfd(repaired).chars {
    if is_ignored(character) { continue }
    is_in_word = unicode.is_letter(character) or unicode.is_digit(character)
    plain.push_char(if is_in_word { unicode.lower_char(character) } else { ' ' })
  }

  plain
}

fn is_ignored(character: Char) -> Bool {
  character is '\'' | '’' or unicode.category(character) is :nonspacing_mark | :format
}

// Taking off an accent wouldn't give these their base letter. Turkish text that was read as Latin-1
// has ý, þ and ð where it had ı, ş and ğ.
fn base_letter(letter: Char) -> Char {
  match letter {
    'ı' | 'ý' | 'Ý' => 'i'
    'þ' | 'Þ' => 's'
    'ð' | 'Ð' => 'g'
    else => letter
  }
}

// Without a Turkish keyboard, people write ç, ğ, ş, ö and ü as ch, gh, sh, oe and ue. This drops
// the second letter of those, and of a doubled letter, as in Muhammed and Muhamed.
fn without_extra_letters(word: Str) -> Text {
  var short = "", previous: Char = ' '
  for letter in word.chars {
    ends_pair = (previous, letter) is ('c' | 'g' | 's', 'h') | ('o' | 'u', 'e')
    if ends_pair or letter == previous { continue }
    short.push_char(letter)
    previous = letter
  }

  short
}

pub type Likeness = same | similar | different

// Names are the same if only their spaces or the order of their words differ. They're similar if
// the shorter has at least two words, and all of them are in the other, with at most one typo.
pub fn Name.likeness(self, other: Name) -> Likeness {
  if @unspaced == other.unspaced or (@rotates_to(other) and other.rotates_to(self)) { return :same }
  if @words.size <= other.words.size {
    likeness_of_words(@words, other.words)
  } else {
    likeness_of_words(other.words, @words)
  }
}

// Returns whether this spells the other once its first words are moved to the end, as
// "Yılmaz, Ayşenur" spells "Ayşe Nur Yılmaz".
fn Name.rotates_to(self, other: Name) -> Bool {
  any at in 1..@words.size {
    other.unspaced.starts_with(@words[at].short) and @rotated(at) == other.unspaced
  }
}

fn Name.rotated(self, at: Int) -> Text { without_spaces(@words[at..] + @words[..at]) }

fn likeness_of_words(shorter: [Word], longer: [Word]) -> Likeness {
  if shorter.size < 2 { return :different }
  var missing = List<Word>(), spare = copy longer
  for word in shorter {
    if spare.find_where(other => other.short == word.short) is some(at) {
      _ = spare.remove(at)
    } else {
      missing.push(word)
    }
  }

  match missing {
    [] => if spare.is_empty() { :same } else { :similar }
    [word]
      if spare.any(other => is_typo(word.plain, other.plain) or is_typo(word.short, other.short)) =>
        :similar
    else => :different
  }
}

const max_given_words = 3

// Returns whether this is a given name within a longer name, as Elif is in Elif Yılmaz, and Ayşenur
// in Ayşe Nur Yılmaz.
pub fn Name.is_short_for(self, full: Name) -> Bool {
  if @words.size > max_given_words or @unspaced == full.unspaced { return false }
  any at in 0..full.words.size {
    @unspaced.starts_with(full.words[at].short) and any size in 1..=max_given_words {
      without_spaces(full.words[at..].first_items(size)) == @unspaced
    }
  }
}

// In shorter words, one letter usually makes another name, as with Ali and Ala.
const shortest_word_with_typo = 4

// Returns whether at most one letter was changed, added, dropped or swapped with the next.
fn is_typo(word: Str, other: Str) -> Bool {
  (a, b) = (word.char_list(), other.char_list())
  if max(a.size, b.size) < shortest_word_with_typo { return false }

  var start = 0, a_end: Int = a.size, b_end: Int = b.size
  while start < min(a_end, b_end) and a[start] == b[start] { start += 1 }
  while start < min(a_end, b_end) and a[a_end - 1] == b[b_end - 1] {
    a_end -= 1
    b_end -= 1
  }

  match (a_end - start, b_end - start) {
    (0 | 1, 0 | 1) => true
    (2, 2) => a[start] == b[start + 1] and a[start + 1] == b[start]
    else => false
  }
}

// Returns the keys that an index keeps this name under. A pair that isn't the main one is marked,
// so that it's only found by a name whose main pair it is.
pub fn Name.search_keys(self) -> List<Text> {
  main = @main_pair_keys()
  [@unspaced] + pair_keys(@words).map(key => if main.has(key) { key } else { marked(key) })
}

// Any name that's the same as this one or similar has one of these among its `search_keys`, since
// the shorter name's main pair is in the longer. Those that are the same tend to come first.
pub fn Name.keys_to_look_up(self) -> List<Text> {
  var keys: List<Text> = [@unspaced]
  for at in 1..@words.size { keys.push_unique(@rotated(at)) }
  for key in @main_pair_keys() { keys.extend([key, marked(key)]) }
  for key in pair_keys(@words) { keys.push_unique(key) }
  keys
}

// The main pair is the two longest words, since a short one, such as el, is in too many names.
fn Name.main_pair_keys(self) -> List<Text> {
  pair_keys(@words.sorted_by(word => -word.short.char_count()).first_items(2))
}

// Each key has a whole word and one end of another, since a typo can't spoil both ends.
fn pair_keys(words: [Word]) -> List<Text> {
  var keys = Set<Text>()
  for at, word in words {
    ends = [first_letter(word.plain), last_two_letters(word.plain), last_two_letters(word.short)]
    for whole_at, whole in words {
      if whole_at == at { continue }
      for end in ends { keys.add("{whole.short} {end}") }
    }
  }

  keys.keys()
}

fn marked(key: Str) -> Text { "+{key}" }

fn first_letter(word: Str) -> Text { "{word.char_list()[0]}" }

fn last_two_letters(word: Str) -> Text {
  word.char_list().last_items(2).map(letter => "{letter}").join("")
}
