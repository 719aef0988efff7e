// The keys by which an index brings together the names that may be alike.
part of names

// Returns the keys that an index keeps this name under. A pair that isn't the main one is marked,
// so that it's only found by a name whose main pair it is. So is a rotation, which is only found by
// a name that spells it.
pub fn Name.search_keys(self) -> List<Text> {
  main = @main_pair_keys()
  pairs = pair_keys(@words).map(key => if main.has(key) { key } else { marked(key) })
  [@unspaced.bare] + @rotations().map(key => marked(key)) + pairs
}

// Any name that's the same as this one or similar has one of these among its `search_keys`, since
// the shorter name's main pair is in the longer. Those that are the same tend to come first.
pub fn Name.keys_to_look_up(self) -> List<Text> {
  var keys: List<Text> = [@unspaced.bare]
  for key in @rotations() { keys.push_unique(key) }
  keys.push(marked(@unspaced.bare))
  for key in @main_pair_keys() { keys.extend([key, marked(key)]) }
  for key in pair_keys(@words) { keys.push_unique(key) }
  keys
}

// A name has another main pair for each symbol that may be a typo. Its other pairs need no more
// keys, since a rejoined word has the first letter of its first part.
fn Name.main_pair_keys(self) -> List<Text> {
  var keys = keys_of_longest(@words)
  for rejoined in @rejoined {
    for key in keys_of_longest(@words_with(rejoined)) { keys.push_unique(key) }
  }

  keys
}

// The main pair is the two longest words, since a short one, such as el, is in too many names.
fn keys_of_longest(words: [Word]) -> List<Text> {
  pair_keys(words.sorted_by(word => -word.size()).first_items(2))
}

// Each key has a whole word and one end of another, since a typo can't spoil both ends.
fn pair_keys(words: [Word]) -> List<Text> {
  var keys = Set<Text>()
  for at, word in words {
    ends = Set.of(word.written.ends() + word.by_ear.flat_map(spelling => spelling.ends()))
    for whole_at, whole in words {
      if whole_at == at { continue }
      for end in ends { keys.add("{whole.bare} {end}") }
    }
  }

  keys.keys()
}

fn marked(key: Str) -> Text { "+{key}" }

fn Spelling.ends(self) -> List<Text> {
  [first_letter(@plain), last_two_letters(@plain), last_two_letters(@short)]
}

// A lone ğ has no letters once it's left out.
fn first_letter(word: Str) -> Text { text_of(word.char_list().first_items(1)) }
fn last_two_letters(word: Str) -> Text { text_of(word.char_list().last_items(2)) }
fn text_of(letters: [Char]) -> Text { letters.map(letter => "{letter}").join("") }
