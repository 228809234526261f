// Reads a text or a name into the words that mentions.stet compares. Saved names are checked by
// `has_words`, so a change here may need `stet accept`.
//
// A sign may be part of a name, as in "E² Energy", or only a footnote, as in "Acme² Mining". So
// texts and names are each read twice: without their signs, and with those spelled out.
import text_search
import unicode
import ./vowels

// A part of a text, in bytes.
pub data Span { start: Int, end: Int }

// A text's words as they're compared, and where each one was typed.
pub data Reading { words: List<Text> = [], spans: List<Span> = [] }

// A vowel sign or a long-vowel mark isn't a name by itself.
pub fn has_words(name: Str) -> Bool { words(name, :skipped).any(word => has_letter_or_digit(word)) }

// If this is written out in `has_words`, two rules in `State.rules` lose their proofs.
fn words(text: Str, signs: Signs) -> List<Text> { reading_of(text, signs).words }

// Unlike `has_words`, this is false for a lone "&".
pub fn has_letter_or_digit(text: Str) -> Bool {
  text.chars.any(c => kind_of(c) is :letter | :caseless | :digit | :whole_word)
}

pub fn readings(text: Str) -> List<Reading> {
  var both: List<Reading> = [reading_of(text, :skipped), reading_of(text, :spelled_out)]
  both.dedup()
  both
}

// A word ends where the kind changes, so "Acme" is found after an Arabic or Hebrew prefix.
type CharKind =
  | letter
  | caseless
  | digit
  | whole_word
  | vowel_sign
  | long_vowel
  | ampersand
  | plus
  | sign
  | accent
  | joiner
  | gap

type Signs = skipped | spelled_out

fn kind_of(c: Char) -> CharKind {
  if c is '&' | '＆' | '﹠' { return :ampersand }
  if c is '+' | '＋' | '﹢' { return :plus }
  if c is '₀'..='₉' { return :whole_word }  // Unlike a raised digit, it isn't a footnote.

  // Greek's subscript iota is a mark, but in capitals it's written as a letter.
  if c == '\u{345}' { return :letter }
  if unicode.is_default_ignorable(c) {
    return if is_joiner(c) { :joiner } else { :gap }
  }

  match unicode.category(c) {
    :uppercase_letter | :lowercase_letter | :titlecase_letter => :letter
    :other_letter => if may_lack_spaces(unicode.script(c)) { :whole_word } else { :caseless }
    :decimal_number => :digit
    :letter_number => :whole_word
    :modifier_letter if c is 'ー' | 'ｰ' => :long_vowel
    :modifier_letter | :other_number | :other_symbol | :currency_symbol => :sign
    :nonspacing_mark | :spacing_mark | :enclosing_mark => if vowels.is_vowel_sign(c) {
      :vowel_sign
    } else {
      :accent
    }
    else => :gap
  }
}

// A soft hyphen or a word joiner is read as if it weren't there.
pub fn is_joiner(c: Char) -> Bool { c is '\u{ad}' | '\u{2060}' | '\u{feff}' }

// In these scripts a name can begin or end at any character.
fn may_lack_spaces(script: unicode.Script) -> Bool {
  script is :han | :hiragana | :katakana | :hangul | :thai | :lao | :khmer | :myanmar
}

// Splitting has to come before normalizing, which would turn "Acme™" into the one word "AcmeTM".
fn reading_of(text: Str, signs: Signs) -> Reading {
  var found = Reading {}, word = "", start = 0, end = 0, previous = CharKind.gap
  for (at, c) in unicode.char_indices(text) {
    kind = kind_of(c)
    if kind is :joiner { continue }
    previous_end = replace(edit end, at + c.utf8_size())
    if kind is :accent { continue }

    // No name ends between a consonant and its vowel. A Latin word has no such vowel to take.
    if kind is :vowel_sign and previous is :caseless | :whole_word {
      word.push_char(c)
      continue
    }

    if kind != previous or kind is not :letter | :caseless | :digit {
      found.end_word(edit word, Span { start, end: previous_end })
      start = at
    }

    match kind {
      :gap => {}
      :plus | :sign if signs is :skipped => {}
      :ampersand | :plus => word.add("and")
      else => word.push_char(c)
    }

    previous = kind
  }

  found.end_word(edit word, Span { start, end })
  found
}

fn Reading.end_word(edit self, edit word: Text, span: Span) {
  folded = fold(word)
  if not folded.is_empty() {
    @words.push(folded)
    @spans.push(span)
  }

  word.clear()
}

fn fold(word: Str) -> Text {
  if word.is_ascii() { return word.lower_ascii() }

  // Accents come off first, since `text_search.fold` would put the one on "й" back.
  bare = without_marks(unicode.nfkd(word))
  without_marks(text_search.fold(unicode.fold_full(bare)))
}

fn without_marks(word: Str) -> Text {
  var plain = ""
  for c in word.chars {
    if kind_of(c) is not :accent | :sign | :gap { plain.push_char(c) }
  }

  plain
}
