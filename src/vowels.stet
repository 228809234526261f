// In Indian scripts and their relatives, such as Thai, most vowels are written as marks on a
// consonant. Unlike accents, those are never optional.

// `mark` has to be a combining mark, since the ranges also have a few other characters.
pub fn is_vowel_sign(mark: Char) -> Bool {
  // These have other uses too, but are all that tells Thai and Lao "am" from "aa", and a long "e"
  // or "o" in Sinhala from a short one.
  if mark is '\u{e4d}' | '\u{ecd}' | '\u{dca}' { return true }

  // Unicode 14's marks with Indic_Syllabic_Category=Vowel_Dependent, which `unicode` doesn't have.
  Int(mark) is 0x93a..=0x93b | 0x93e..=0x94c | 0x94e..=0x94f  // Devanagari
    | 0x955..=0x957 | 0x962..=0x963                                 // Devanagari
    | 0x9be..=0x9cc | 0x9d7 | 0x9e2..=0x9e3                         // Bengali
    | 0xa3e..=0xa4c                                                 // Gurmukhi
    | 0xabe..=0xacc | 0xae2..=0xae3                                 // Gujarati
    | 0xb3e..=0xb4c | 0xb55..=0xb57 | 0xb62..=0xb63                 // Oriya
    | 0xbbe..=0xbcc | 0xbd7                                         // Tamil
    | 0xc3e..=0xc4c | 0xc55..=0xc56 | 0xc62..=0xc63                 // Telugu
    | 0xcbe..=0xccc | 0xcd5..=0xcd6 | 0xce2..=0xce3                 // Kannada
    | 0xd3e..=0xd4c | 0xd57 | 0xd62..=0xd63                         // Malayalam
    | 0xdcf..=0xddf | 0xdf2..=0xdf3                                 // Sinhala
    | 0xe31..=0xe39 | 0xe47                                         // Thai
    | 0xeb1..=0xeb9 | 0xebb                                         // Lao
    | 0xf71..=0xf7d | 0xf80..=0xf81                                 // Tibetan
    | 0x102b..=0x1035 | 0x1056..=0x1059 | 0x1062 | 0x1067..=0x1068  // Burmese
    | 0x1071..=0x1074 | 0x1083..=0x1086 | 0x109c..=0x109d           // Burmese
    | 0x1712..=0x1713                                               // Tagalog
    | 0x1732..=0x1733                                               // Hanunoo
    | 0x1752..=0x1753                                               // Buhid
    | 0x1772..=0x1773                                               // Tagbanwa
    | 0x17b6..=0x17c5 | 0x17c8                                      // Khmer
    | 0x1920..=0x1928 | 0x193a                                      // Limbu
    | 0x1a17..=0x1a1b                                               // Buginese
    | 0x1a61..=0x1a73                                               // Tai Tham
    | 0x1b35..=0x1b43                                               // Balinese
    | 0x1ba4..=0x1ba9                                               // Sundanese
    | 0x1be7..=0x1bef                                               // Batak
    | 0x1c26..=0x1c2c                                               // Lepcha
    | 0xa802 | 0xa823..=0xa827                                      // Syloti Nagri
    | 0xa8b5..=0xa8c3                                               // Saurashtra
    | 0xa8ff                                                        // Devanagari
    | 0xa947..=0xa94e                                               // Rejang
    | 0xa9b4..=0xa9bc                                               // Javanese
    | 0xa9e5                                                        // Burmese
    | 0xaa29..=0xaa32                                               // Cham
    | 0xaab0..=0xaabe                                               // Tai Viet
    | 0xaaeb..=0xaaef | 0xabe3..=0xabea                             // Meetei Mayek
    | 0x10a01..=0x10a0d                                             // Kharoshthi
    | 0x11038..=0x11045 | 0x11073..=0x11074                         // Brahmi
    | 0x110b0..=0x110b8 | 0x110c2                                   // Kaithi
    | 0x11127..=0x11132 | 0x11145..=0x11146                         // Chakma
    | 0x111b3..=0x111bf | 0x111cb..=0x111ce                         // Sharada
    | 0x1122c..=0x11233                                             // Khojki
    | 0x112e0..=0x112e8                                             // Khudawadi
    | 0x1133e..=0x1134c | 0x11357 | 0x11362..=0x11363               // Grantha
    | 0x11435..=0x11441                                             // Newa
    | 0x114b0..=0x114be                                             // Tirhuta
    | 0x115af..=0x115bb | 0x115dc..=0x115dd                         // Siddham
    | 0x11630..=0x1163c | 0x11640                                   // Modi
    | 0x116ad..=0x116b5                                             // Takri
    | 0x11720..=0x1172a                                             // Ahom
    | 0x1182c..=0x11836                                             // Dogra
    | 0x11930..=0x11938                                             // Dives Akuru
    | 0x119d1..=0x119dd | 0x119e4                                   // Nandinagari
    | 0x11a01..=0x11a0a                                             // Zanabazar Square
    | 0x11a51..=0x11a5b                                             // Soyombo
    | 0x11c2f..=0x11c3b                                             // Bhaiksuki
    | 0x11cb0..=0x11cb4                                             // Marchen
    | 0x11d31..=0x11d3f | 0x11d43                                   // Masaram Gondi
    | 0x11d8a..=0x11d94                                             // Gunjala Gondi
    | 0x11ef3..=0x11ef6                                             // Makasar
}
