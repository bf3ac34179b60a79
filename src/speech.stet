// Turns a typed line into words. A word is the smallest thing that a paper can keep or cut.

// `after` is the punctuation and space between this word and the next.
pub data Word { text: Text, after: Text }

// Double quotation marks and square brackets are kept for the papers and the transcript, so that
// an answer can't close a quotation or fake a cut.
fn as_recorded(c: Char) -> Char {
  match c {
    '"' | '“' | '”' | '„' | '\u{201f}' | '«' | '»' | '\u{ff02}' => '\''
    '‘' | '’' | '´' | '`' | 'ʼ' | '′' => '\''  // Keyboards have many apostrophes.
    '[' => '('
    ']' => ')'
    else => if c.is_space() or c.is_unsafe_to_print() { ' ' } else { c }
  }
}

fn is_between_words(chars: [Char], at: Int) -> Bool {
  match chars[at] {
    ' ' | '!' | '?' | ';' | '…' | '—' | '–' => true
    // Splitting 1,000 or 26.2 would let a paper quote a number that was never said.
    '.' | ',' | ':' => not is_flanked(chars, at, c => c.is_digit())
    '-' => chars.get(at + 1) is none | some(' ' | '-') or chars.get(at - 1) is some('-')
    else => false
  }
}

fn is_flanked(chars: [Char], at: Int, accepts: fn(Char) -> Bool) -> Bool {
  chars.get(at - 1) is some(left)
    and accepts(left)
    and chars.get(at + 1) is some(right)
    and accepts(right)
}

// Punctuation before the first word is dropped, so a line that has nothing else is a silence.
pub fn words(line: Str) -> List<Word> {
  spaced = Text.from_chars(line.char_list().map(as_recorded))
  chars = spaced.words().list().join(" ").char_list()
  var found = List<Word>(), is_in_word = false
  for at, c in chars {
    if is_between_words(chars, at) {
      if not found.is_empty() { found[found.size - 1].after.push_char(c) }
      is_in_word = false
    } else {
      if not is_in_word { found.push(Word { text: "", after: "" }) }
      found[found.size - 1].text.push_char(c)
      is_in_word = true
    }
  }

  without_stray_marks(found)
}

// A bracket or a quotation mark on its own, like the last in 'No,' is punctuation and not a word.
fn without_stray_marks(take found: List<Word>) -> List<Word> {
  var kept = List<Word>()
  for word in take found {
    if not word.text.bytes.all(byte => byte is '(' | ')' | '\'') {
      kept.push(word)
    } else if not kept.is_empty() {
      kept[kept.size - 1].after.add(word.text + word.after)
    }
  }

  kept
}

pub fn text(said: [Word]) -> Text {
  claim result == said.flat_map(word => word.text.bytes + word.after.bytes)

  said.map(word => word.text + word.after).join("")
}
