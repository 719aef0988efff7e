// Other ways to read a folded name's words: with a symbol taken for a letter, or with the first
// words moved to the end. Comparing tries each reading, so the index needs keys for it too.
part of names

// The word at `at` and the next, with only one symbol between them. That may be punctuation, or a
// typo for a letter, as in Ay;e. This is the one word that they'd then be.
data Rejoined { at: Int, word: Word }

fn rejoined_in(letters: Str) -> List<Rejoined> {
  var found = List<Rejoined>(), words = 0
  for run in letters.words() {
    var previous: Str = ""
    for part in run.split(symbol) {
      if previous != "" and part != "" {
        found.push(Rejoined { at: words - 1, word: Word("{previous}{symbol}{part}") })
      }

      if part != "" { words += 1 }
      previous = part
    }
  }

  found
}

// Returns the words as they'd be if that symbol were a letter.
fn Name.words_with(self, rejoined: Rejoined) -> List<Word> {
  @words[..rejoined.at] + [rejoined.word] + @words[rejoined.at + 2..]
}

// Returns the bare forms of this name with its first words moved to the end.
fn Name.rotations(self) -> List<Text> {
  var forms = List<Text>()
  for at in 1..@words.size { forms.push(bare_of(@words, at)) }
  forms
}

// Returns one form of each word, with those before `at` moved to the end.
fn joined(words: [Word], at: Int, form: fn(Word) -> Str) -> Text {
  var text = ""
  for next in at..at + words.size {
    text.add(form(words[next % words.size]))
    text.push(' ')
  }

  text
}

fn bare_of(words: [Word], at: Int) -> Text {
  without_extra_letters(joined(words, at, word => word.bare))
}

// Returns whether this is those words run together, once any before `at` are moved to the end.
// Their bare form is far cheaper to work out.
fn Word.is_spelled_by(self, words: [Word], at: Int = 0) -> Bool {
  bare_of(words, at) == @bare and @is_same(Word(joined(words, at, word => word.written.plain)))
}
