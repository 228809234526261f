// Reads a text or a name into the words that mentions.stet compares. A saved name has to pass
// `has_words`, so no change here may make that false of a name that it was true of.
//
// A sign may be part of a name, as in "E² Energy", or only a footnote, as in "Acme² Mining". So
// texts and names are each read twice: without their signs, and with those spelled out.
import text_search
import unicode
import ./vowels

// A part of a text, in bytes.
pub data Span { start: Int, end: Int }

// A text's words as they're compared, and where each one was typed.
pub data Reading { words: List<Text> = [], spans: List<Span> = [] }

// A vowel sign or a long-vowel mark isn't a name by itself.
pub fn has_words(name: Str) -> Bool { words(name, :skipped).any(word => has_letter_or_digit(word)) }

// If this is written out in `has_words`, two rules in `State.rules` lose their proofs.
fn words(text: Str, signs: Signs) -> List<Text> { reading_of(text, signs).words }

// Unlike `has_words`, this is false for a lone "&".
pub fn has_letter_or_digit(text: Str) -> Bool {
  text.chars.any(c => kind_of(c) is :letter | :caseless | :digit | :whole_word)
}

pub fn readings(text: Str) -> List<Reading> {
  var both: List<Reading> = [reading_of(text, :skipped), reading_of(text, :spelled_out)]
  both.dedup()
  both
}

// Soft hyphens and word joiners are read as if they weren't there, and this is all that drops them.
// `visit` gets each of the other characters, with its position in bytes.
fn each_char_but_joiners(text: Str, visit: fn(Int, Char)) {
  for (at, c) in unicode.char_indices(text) {
    if c is not '\u{ad}' | '\u{2060}' | '\u{feff}' { visit(at, c) }
  }
}

pub fn without_joiners(text: Str) -> Text {
  var plain = ""
  each_char_but_joiners(text, (_, c) => plain.push_char(c))
  plain
}

type CharKind =
  | letter
  | caseless  // a letter of a script that has no capitals
  | digit
  | whole_word  // a character that's a word by itself
  | vowel_sign
  | long_vowel
  | ampersand
  | plus
  | sign
  | accent
  | gap

type Signs = skipped | spelled_out

fn kind_of(c: Char) -> CharKind {
  if c is '&' | '＆' | '﹠' { return :ampersand }
  if c is '+' | '＋' | '﹢' { return :plus }
  if c is '₀'..='₉' { return :whole_word }  // Unlike a raised digit, it isn't a footnote.

  // Greek's subscript iota is a mark, but in capitals it's written as a letter.
  if c == '\u{345}' { return :letter }
  if unicode.is_default_ignorable(c) { return :gap }

  match unicode.category(c) {
    :uppercase_letter | :lowercase_letter | :titlecase_letter => :letter
    :other_letter => if may_lack_spaces(unicode.script(c)) { :whole_word } else { :caseless }
    :decimal_number => :digit
    :letter_number => :whole_word
    :modifier_letter if c is 'ー' | 'ｰ' => :long_vowel
    :modifier_letter | :other_number | :other_symbol | :currency_symbol => :sign
    :nonspacing_mark | :spacing_mark | :enclosing_mark => if vowels.is_vowel_sign(c) {
      :vowel_sign
    } else {
      :accent
    }
    else => :gap
  }
}

// In these scripts a name can begin or end at any character.
fn may_lack_spaces(script: unicode.Script) -> Bool {
  script is :han | :hiragana | :katakana | :hangul | :thai | :lao | :khmer | :myanmar
}

// Whether the `next` character belongs to the word that the `first` began. A word ends where the
// kind changes, so "Acme" is found after an Arabic or Hebrew prefix.
table continues(first: CharKind, next: CharKind) -> Bool {
  _                        | :accent     => true
  :letter                  | :letter     => true
  :caseless                | :caseless   => true
  :digit                   | :digit      => true

  // No name ends between a consonant and its vowel. A Latin word has no such vowel to take.
  :caseless or :whole_word | :vowel_sign => true
  _                        | _           => false
}

// The word that's being read, whose `kind` is that of its first character. A gap or a skipped sign
// is a word with no text.
type Word { kind: CharKind = :gap, text: Text = "", span: Span = Span { start: 0, end: 0 } }

// Splitting has to come before normalizing, which would turn "Acme™" into the one word "AcmeTM".
fn reading_of(text: Str, signs: Signs) -> Reading {
  var found = Reading {}, word = Word {}
  each_char_but_joiners(text, (at, c) => {
    kind = kind_of(c)
    if not continues(word.kind, kind) {
      found.add(word)
      word.begin(kind, at)
    }

    word.span.end = at + c.utf8_size()
    match kind {
      :gap | :accent => {}
      :plus | :sign if signs is :skipped => {}
      :ampersand | :plus => word.text.add("and")
      else => word.text.push_char(c)
    }
  })

  found.add(word)
  found
}

// Starts the next word, reusing this one's memory.
fn Word.begin(edit self, kind: CharKind, at: Int) {
  @kind = kind
  @text.clear()
  @span.start = at
}

fn Reading.add(edit self, word: Word) {
  if word.text.is_empty() { return }
  folded = fold(word.text)
  if not folded.is_empty() {
    @words.push(folded)
    @spans.push(word.span)
  }
}

fn fold(word: Str) -> Text {
  if word.is_ascii() { return word.lower_ascii() }

  // Accents come off first, since `text_search.fold` would put the one on "й" back.
  bare = without_accents_signs_or_gaps(unicode.nfkd(word))
  without_accents_signs_or_gaps(text_search.fold(unicode.fold_full(bare)))
}

// Normalizing can bring signs and gaps into a word, as it does the brackets of "⑴".
fn without_accents_signs_or_gaps(word: Str) -> Text {
  var plain = ""
  for c in word.chars {
    if kind_of(c) is not :accent | :sign | :gap { plain.push_char(c) }
  }

  plain
}
