import unicode
import ./words { has_words }

fn mentions(text: Str, name: Str) -> Bool {
  name_keys(name).any(key => candidate_keys(text, run => key.starts_with(run)).has(key))
}

test "case, spacing and punctuation don't hide a name" {
  text = each(
    "Rolls-Royce",
    "Buy ROLLS ROYCE.",
    "RollsRoyce",
    "Rolls\n  Royce",
    "Rolls–Royce’s margins",
    "(_Rolls_ **Royce**)",
    "Rolls Rolls Royce",
  )

  expect mentions(text, "Rolls-Royce")
}

test "footnotes, symbols and invisible characters don't hide a name" {
  text = each(
    "Acme¹",
    "Acme1",
    "Acme™",
    "Acmeʼs",
    "Ac\u{ad}me",
    "Ac\u{200b}me",
    "buy\u{200b}Acme",
    "Ａｃｍｅ",
    "𝐀𝐜𝐦𝐞",
  )
  expect mentions(text, "Acme")
}

expect mentions("Societe Generale", "Société Générale")
expect mentions("SOCIE\u{301}TE\u{301} GÉNÉRALE", "Societe Generale")
expect mentions("Лукои\u{306}л", "Лукойл")
expect mentions("Orsted", "Ørsted")
expect mentions("GROSSBANK", "Großbank")
expect mentions("Pﬁzer", "Pfizer")
expect mentions("Marks and Spencer", "Marks & Spencer")
expect mentions("AT & T", "AT&T")
expect mentions("ＡＴ＆Ｔ", "AT&T")
expect mentions("AT﹠T", "AT&T")
expect mentions("B.P. fell", "BP")
expect mentions("Sainsburys", "Sainsbury's")
expect mentions("3i Group", "3i")
expect mentions("我们看好腾讯的前景", "腾讯")
expect mentions("トヨタはAcmeを買う", "Acme")

// Only whole words count, in their order, and all of the name has to be there.
expect not mentions("seashell", "Shell")
expect not mentions("shelling", "Shell")
expect not mentions("Royce Rolls", "Rolls-Royce")
expect not mentions("Rolls in at Royce", "Rolls-Royce")
expect not mentions("Acme", "Acme Mining")
expect not mentions("", "Acme")
expect not mentions("مصرف", "مصر")

expect not has_words(" -- ")
expect not has_words("+™")

test "names that overlap are all found" {
  keys = ["Acme", "Acme Mining", "Mining Partners"].flat_map(name => name_keys(name))
  found = candidate_keys("Acme Mining Partners", run => keys.any(key => key.starts_with(run)))
  expect keys.all(key => found.has(key))
}

test "any name is found wherever it's written" (before: Text, name: Text, after: Text) {
  if has_words(name) { expect mentions("{before} {name} {after}", name) }
}

test "every character is the same in either case, and however its accents are typed" {
  for code in 0..=0x10_ffff {
    c = Char.of(u32(code)) else continue
    text = "{c}"
    for other in [unicode.upper(text), unicode.lower(text), unicode.nfd(text)] {
      if other != text { expect name_keys(other) == name_keys(text) }
    }
  }
}

// Returns each character that Unicode also spells with other letters or digits, and that spelling.
fn respellings() -> List<(Text, Text)> {
  var found = List<(Text, Text)>()
  for code in 0..=0x10_ffff {
    c = Char.of(u32(code)) else continue
    plain = unicode.nfkc("{c}")
    if plain != "{c}" and plain.chars.any(part => is_letter_or_digit(part)) {
      found.push(("{c}", plain))
    }
  }

  found
}

fn is_letter_or_digit(c: Char) -> Bool {
  unicode.category(c) is :uppercase_letter | :lowercase_letter | :other_letter | :decimal_number
}

test "a sign and what it stands for find each other, and both are still found as typed" {
  var pairs = respellings()
  for c in "&＆﹠+＋﹢".chars { pairs.push(("{c}", "and")) }
  for (sign, plain) in pairs {
    (signed, spelled_out) = ("Acme{sign}Mining", "Acme {plain} Mining")
    expect mentions(signed, spelled_out) and mentions(spelled_out, signed)
    expect mentions(signed, signed)
  }
}

test "a footnote or a mark inside a name doesn't hide it" {
  name = each("Acme", "H₂O", "Fund Ⅲ", "M&G", "Canal+", "E²")
  for mark in "¹²³⁴⁺ᵃᵇ①⑴ⓐⓇ®©™℠㈱*†+".chars { expect mentions("{name}{mark} Group", "{name} Group") }
}

test "a Latin name is found beside any letter that has no case" {
  for code in 0..=0x10_ffff {
    c = Char.of(u32(code)) else continue
    if unicode.category(c) is :other_letter | :modifier_letter {
      expect mentions("{c}Acme{c}", "Acme")
    }
  }
}

test "every invisible character parts words, but for a soft hyphen and the word joiners" {
  for code in 0..=0x10_ffff {
    c = Char.of(u32(code)) else continue
    if not unicode.is_default_ignorable(c) { continue }
    expect mentions("sea{c}shell", "Shell") == not [0xad, 0x2060, 0xfeff].has(code)
    expect mentions("sea{c}shell", "Seashell")
  }
}

// For each script, a consonant alone and then with each of its vowels.
const syllables = [
  "क कऺ कऻ का कि की कु कू कृ कॄ कॅ कॆ के कै कॉ कॊ को कौ कॎ कॏ कॕ कॖ कॗ कॢ कॣ",
  "ক কা কি কী কু কূ কৃ কৄ কে কৈ কো কৌ কৢ কৣ",
  "ਕ ਕਾ ਕਿ ਕੀ ਕੁ ਕੂ ਕੇ ਕੈ ਕੋ ਕੌ",
  "ક કા કિ કી કુ કૂ કૃ કૄ કૅ કે કૈ કૉ કો કૌ કૢ કૣ",
  "କ କା କି କୀ କୁ କୂ କୃ କୄ କେ କୈ କୋ କୌ କୢ କୣ",
  "க கா கி கீ கு கூ கெ கே கை கொ கோ கௌ",
  "క కా కి కీ కు కూ కృ కౄ కె కే కై కొ కో కౌ కౢ కౣ",
  "ಕ ಕಾ ಕಿ ಕೀ ಕು ಕೂ ಕೃ ಕೄ ಕೆ ಕೇ ಕೈ ಕೊ ಕೋ ಕೌ ಕೢ ಕೣ",
  "ക കാ കി കീ കു കൂ കൃ കൄ കെ കേ കൈ കൊ കോ കൌ കൢ കൣ",
  "ක කා කැ කෑ කි කී කු කූ කෘ කෙ කේ කෛ කො කෝ කෞ කෟ කෲ කෳ",
  "ꯀ ꯀꯣ ꯀꯤ ꯀꯥ ꯀꯦ ꯀꯧ ꯀꯨ ꯀꯩ ꯀꯪ",
  "ཀ ཀཱ ཀི ཀཱི ཀུ ཀཱུ ཀེ ཀཻ ཀོ ཀཽ",
  "ก กะ กั กา กำ กิ กี กึ กื กุ กู ก็",
  "ກ ກະ ກັ ກາ ກຳ ກິ ກີ ກຶ ກື ກຸ ກູ ກົ",
  "ក កា កិ កី កឹ កឺ កុ កូ កួ កើ កឿ កៀ កេ កែ កៃ កោ កៅ",
  "က ကါ ကာ ကိ ကီ ကု ကူ ကေ ကဲ",
  "カ カー カーー カア",
]

test "a name is found with its own vowels, however they're encoded, and with no others" {
  for row in syllables {
    spellings = unicode.words(row)
    consonant = spellings[0]
    for named in spellings {
      for written in spellings {
        (name, text) = ("{named}{consonant}", "{written}{consonant}")
        for typed in [text, unicode.nfkd(text), text.replace("ー", "ｰ")] {
          expect mentions(typed, name) == (written == named)
        }
      }
    }
  }
}

// A name can't end between a consonant and its vowel sign, and nor does a sign end a word.
expect not mentions("กรุง", "กร")
expect not mentions("टाटा", "टाट")
expect not mentions("टाटा", "टा")
expect mentions("ソニー", "ソニ")  // The long-vowel mark is a word, as each kana is.

test "accents, vowel points and the other marks that aren't vowel signs are ignored" {
  for code in 0..=0x10_ffff {
    c = Char.of(u32(code)) else continue
    if unicode.category(c) is not :nonspacing_mark | :spacing_mark | :enclosing_mark { continue }

    // No name is hidden by a mark at its end. Greek's subscript iota is read as a letter.
    if c == '\u{345}' { continue }
    expect mentions("Acme{c}", "Acme") and not has_words("{c}")
    if unicode.script(c) is :inherited | :cyrillic | :arabic | :hebrew {
      expect mentions("ب{c}ب", "بب")
    }
  }

  // A nukta, a virama, an anusvara, a Thai tone mark and a Japanese voicing mark
  for (text, name) in [("ज़ी", "जी"), ("बैंक्", "बैक"), ("ดี้", "ดี"), ("バー", "ハー")] {
    expect mentions(text, name) and mentions(name, text)
  }
}

expect not has_words("ーｰ")

// The rest of this file makes names and texts from a few words, types each in any style, and knows
// from the plain words whether there's a mention. The words overlap, so many are near misses.
type Word = sea | shell | seashell | shells | s | ampersand | three
type Case = lower | upper | mixed
type Letters = plain | accented | combining | full_width

table Gap  | text: Str {
  space    | " "
  lines    | "\r\n\t"
  stop     | ". "
  hyphen   | "-"
  dash     | "—"
  quote    | "’"
  markup   | "**_"
  sign     | "™"
  raised   | "²"
  no_break | "\u{a0}"
  hidden   | "\u{200b}"
}

data Typed { word: Word, case: Case, letters: Letters, gap: Gap }
type Phrase = List<Typed> where 1 <= it.size <= 8

fn Word.spelling(self) -> Str {
  match self {
    :ampersand => "and"
    :three => "3"
    else => @name
  }
}

fn Typed.text(self) -> Text {
  word = if @word is :ampersand and @case is :mixed { "&" } else { @word.spelling() }
  var text = ""
  for at, byte in word.bytes {
    is_upper = @case is :upper or (@case is :mixed and at % 2 == 0)
    c = if is_upper { unicode.upper_char(Char(byte)) } else { Char(byte) }
    text.add(match @letters {
      :plain => "{c}"
      :accented => unicode.nfc("{c}\u{301}")
      :combining => "{c}\u{323}\u{308}"
      :full_width => "{Char.of(u32(Int(c) + 0xfee0)) else panic("not ASCII")}"
    })
  }

  text + @gap.text
}

fn typed(phrase: [Typed]) -> Text { phrase.map(one => one.text()).join("") }

fn spelled(phrase: [Typed]) -> Text { phrase.map(one => one.word.spelling()).join("") }

fn has_run(text: [Typed], name: [Typed]) -> Bool {
  for first in 0..text.size {
    for last in first..text.size {
      if spelled(text[first..=last]) == spelled(name) { return true }
    }
  }

  false
}

test "a name is found only where a run of words spells it" (text: Phrase, name: Phrase) {
  for size in 1..=name.size {
    expect mentions(typed(text), typed(name[..size])) == has_run(text, name[..size])
  }
}

test "every run of words is found, in any style" (text: Phrase, style: Typed) {
  restyled = text.map(one => Typed { ..style, word: one.word })
  for first in 0..text.size {
    for last in first..text.size { expect mentions(typed(text), typed(restyled[first..=last])) }
  }
}
