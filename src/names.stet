// People's names, and how alike two of them are.
//
// A name is folded once, as it's read. These are the forms of one that's `typed` as "Ayshe DAĞHAN":
//
//                     words[0]   words[1]   unspaced
//     written.plain   ayshe      daghan     ayshe daghan   in lower case, without accents
//     written.short   ayse       dagan      aysedagan      and without the h of sh or gh, or spaces
//     by_ear.plain               dahan      ayshedahan     with what may be a ğ left out
//     by_ear.short               dahan      aysedahan      and shortened in the same way
//     bare            ayse       dan        aysedan        short, and without any g or h
//
// Two words are the same if a `short` form of one equals a `short` form of the other, so Dahan is
// Dağhan by ear. Such words have the same `bare` form, which makes that the index's key, and a
// quick way to tell most words apart. A typo is looked for in the `plain` and `short` forms.
import unicode

part name_folding, name_readings, name_likeness, name_keys

const max_characters = 100
const max_words = 12

// Only `typed` is saved, so a better way of folding also applies to names that are already stored.
pub type Name { typed: Text, words: List<Word>, unspaced: Word, rejoined: List<Rejoined> }

// A word, or several that are read as one.
data Word {
  written: Spelling,
  by_ear: List<Spelling>,  // its other spellings, which leave out what may be a ğ
  bare: Text,              // without any g or h, so that all of its spellings have one key
  hard_gs: List<Text>,     // each g that begins a word, with the next letter
}

// Spellings are equal by their `short` form. A typo is looked for in both, since Kaan is one letter
// from Kalan only while it has its double a.
data Spelling { plain: Text, short: Text }

pub Name is Equal

pub Name is Shown {
  fn text(self) -> Text { @typed }
}

pub Name is FromText {
  misfit = "must be a name of 1 to 12 words and at most 100 characters"

  fn read(text: Str) -> Name? {
    typed = unicode.trim(text)
    if typed.char_count() > max_characters { return none }
    name = folded(typed)
    if 1 <= name.words.size <= max_words { name } else { none }
  }

  inline fn read_saved(text: Str) -> Name? { folded(text) }
}

fn Word.size(self) -> Int { @written.short.char_count() }
