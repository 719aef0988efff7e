// People's names, and how alike two of them are.
import unicode

part name_folding, name_readings, name_likeness, name_keys

const max_characters = 100
const max_words = 12

// Only `typed` is saved, so a better way of folding also applies to names that are already stored.
pub type Name { typed: Text, words: List<Word>, unspaced: Word, rejoined: List<Rejoined> }

// A word, or several that are read as one.
data Word {
  written: Spelling,
  by_ear: List<Spelling>,  // its other spellings, which leave out what may be a ğ
  bare: Text,              // without any g or h, so that all of its spellings have one key
  hard_gs: List<Text>,     // each g that begins a word, with the next letter
}

// Spellings are equal by their `short` form. A typo is looked for in both, since Kaan is one letter
// from Kalan only while it has its double a.
data Spelling { plain: Text, short: Text }

pub Name is Equal

pub Name is Shown {
  fn text(self) -> Text { @typed }
}

pub Name is FromText {
  misfit = "must be a name of 1 to 12 words and at most 100 characters"

  fn read(text: Str) -> Name? {
    typed = unicode.trim(text)
    if typed.char_count() > max_characters { return none }
    name = folded(typed)
    if 1 <= name.words.size <= max_words { name } else { none }
  }

  inline fn read_saved(text: Str) -> Name? { folded(text) }
}

fn Word.size(self) -> Int { @written.short.char_count() }
