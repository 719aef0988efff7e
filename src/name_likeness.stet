// Comparing two folded names, and the words in them.
part of names

pub type Likeness = same | similar | different

// Names are the same if only their spaces or the order of their words differ. They're similar if
// the shorter has at least two words, and all of them are in the other, with at most one typo.
//
// This compares them `unspaced`, then with either's first words moved to the end, and then word by
// word. names.stet shows a name in the forms that it uses.
pub fn Name.likeness(self, other: Name) -> Likeness {
  if @unspaced.is_same(other.unspaced) { return :same }
  if @rotates_to(other) or other.rotates_to(self) { return :same }
  if @words.size <= other.words.size {
    @likeness_within(other)
  } else {
    other.likeness_within(self)
  }
}

fn Name.likeness_within(self, longer: Name) -> Likeness {
  if @words.size < 2 { return :different }
  left = Unpaired(@words, longer.words)
  likeness = left.likeness()

  // A symbol that's a typo explains two words at most. Trying each one on every pair of long names
  // would take too long.
  if likeness != :different or left.missing.size > 2 { return likeness }
  has_typo = @has_symbol_typo(longer, left.missing, left.spare)
    or longer.has_symbol_typo(self, left.spare, left.missing)
  if has_typo { :similar } else { :different }
}

// Returns whether this is like the other once one of its symbols is taken for a letter. That has to
// be beside one of our unpaired words, and make a typo for one of theirs.
fn Name.has_symbol_typo(self, other: Name, ours: [read Word], theirs: [read Word]) -> Bool {
  @rejoined.any(rejoined => {
    @words[rejoined.at..=rejoined.at + 1].any(part => ours.any(word => word.bare == part.bare))
      and theirs.any(word => rejoined.word.is_typo_for(word))
      and are_alike(@words_with(rejoined), other.words)
  })
}

fn are_alike(ours: [Word], theirs: [Word]) -> Bool {
  (shorter, longer) = if ours.size <= theirs.size { (ours, theirs) } else { (theirs, ours) }
  shorter.size >= 2 and Unpaired(shorter, longer).likeness() != :different
}

// Returns whether this spells the other once its first words are moved to the end, as
// "Yılmaz, Ayşenur" spells "Ayşe Nur Yılmaz".
fn Name.rotates_to(self, other: Name) -> Bool {
  any at in 1..@words.size {
    other.unspaced.bare.starts_with(@words[at].bare) and other.unspaced.is_spelled_by(@words, at)
  }
}

// The words of a shorter name that aren't in a longer one, and the reverse.
data Unpaired { missing: List<read Word>, spare: List<read Word> }

fn Unpaired.new(shorter: [Word], longer: [Word]) -> Unpaired {
  var missing = List<read Word>(), spare = List<read Word>()
  for word in shorter { missing.push(word) }
  for word in longer { spare.push(word) }

  // A word that's only the same by ear mustn't take the place of one that's written alike.
  pair_off(edit missing, edit spare, (word, other) => word.written.short == other.written.short)
  pair_off(edit missing, edit spare, (word, other) => word.is_same(other))
  Unpaired { missing, spare }
}

fn Unpaired.likeness(self) -> Likeness {
  match @missing {
    [] => if @spare.is_empty() { :same } else { :similar }
    [word] if @spare.any(other => word.is_typo_for(other)) => :similar
    else => :different
  }
}

// Removes each word that fits one of the others, along with that one.
fn pair_off(
  edit words: List<read Word>,
  edit others: List<read Word>,
  fits: fn(Word, Word) -> Bool,
) {
  words.retain(word => {
    at = others.find_where(other => fits(word, other)) else return true
    _ = others.remove(at)
    false
  })
}

const max_given_words = 3

// Returns whether this is a given name within a longer name, as Elif is in Elif Yılmaz, and Ayşenur
// in Ayşe Nur Yılmaz.
pub fn Name.is_short_for(self, full: Name) -> Bool {
  if @words.size > max_given_words or @unspaced.is_same(full.unspaced) { return false }
  any at in 0..full.words.size {
    @unspaced.bare.starts_with(full.words[at].bare) and any size in 1..=max_given_words {
      @unspaced.is_spelled_by(full.words[at..].first_items(size))
    }
  }
}

// A g that begins a word isn't a ğ, though it follows a vowel once the words are run together. So
// Ali Göz is Aligöz, and not Ali Öz.
fn Word.is_same(self, other: Word) -> Bool {
  if @bare != other.bare { return false }
  @has_spellings(other, (a, b) => a.short == b.short)
    and @has_hard_gs_of(other)
    and other.has_hard_gs_of(self)
}

fn Word.has_hard_gs_of(self, other: Word) -> Bool {
  other.hard_gs.all(g => @written.short.contains(g))
}

// Returns whether some spelling of this word and some spelling of the other fit.
fn Word.has_spellings(self, other: Word, fit: fn(Spelling, Spelling) -> Bool) -> Bool {
  @has_spelling(ours => other.has_spelling(theirs => fit(ours, theirs)))
}

fn Word.has_spelling(self, fits: fn(Spelling) -> Bool) -> Bool {
  fits(@written) or @by_ear.any(spelling => fits(spelling))
}

// In shorter words, one letter usually makes another name, as with Ali and Ala.
const shortest_word_with_typo = 4

// A ğ that's left out still counts toward a word's length, as in Ous for Oğuz, unless the first
// letter differs, as in Nur and Uğur.
fn Word.is_typo_for(self, other: Word) -> Bool {
  is_long = max(@size(), other.size()) >= shortest_word_with_typo
  @has_spellings(other, (a, b) => {
    starts_alike = a.plain.chars.first() == b.plain.chars.first()
    shortest = if is_long and starts_alike { 0 } else { shortest_word_with_typo }
    is_typo(a.plain, b.plain, shortest) or is_typo(a.short, b.short)
  })
}

// Returns whether at most one letter was changed, added, dropped or swapped with the next. A
// symbol that takes no letter's place is punctuation, so Ayşe-Nur isn't a typo for Ayşenur.
fn is_typo(word: Str, other: Str, shortest: Int = shortest_word_with_typo) -> Bool {
  (size, other_size) = (word.char_count(), other.char_count())
  if max(size, other_size) < shortest or (size - other_size).abs() > 1 { return false }

  (a, b) = (word.char_list(), other.char_list())
  var start = 0, a_end: Int = a.size, b_end: Int = b.size
  while start < min(a_end, b_end) and a[start] == b[start] { start += 1 }
  while start < min(a_end, b_end) and a[a_end - 1] == b[b_end - 1] {
    a_end -= 1
    b_end -= 1
  }

  match (a_end - start, b_end - start) {
    (0, 0) | (1, 1) => true
    (1, 0) => a[start] != symbol
    (0, 1) => b[start] != symbol
    (2, 2) => a[start] == b[start + 1] and a[start + 1] == b[start]
    else => false
  }
}
