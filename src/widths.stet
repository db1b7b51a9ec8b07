// How wide words are, in pixels. There are two measures, and changing either moves words.
//
// `in_arial` is for words outside the views. It's close, since it decides whether a line has to be
// shortened or made smaller, and a line that fits should be left alone.
//
// `with_slack` is for names and a pass's words inside the views. It's rough and on the wide side,
// since those only look for a clear place, and some slack keeps them clear in a wider font.
import unicode

// These are in eighteenths of the font's size, in which Arial was drawn. A letter with an accent is
// only here if that changes its width.
const regular: Map<Char, Int> = by_letter([
  (4, "'ijlłſιіј‘’"),
  (5, " !,./:;I[\\]ft|¦·ìíîïĩīĭıŧΙІї"),
  (6, "()-`r\{}¡¨²³´¸¹ľŀ“”ʻʼ"),
  (7, "\"*ªºťг"),
  (8, "°ĳεζτкґ"),
  (9, "J^cksvxyzĸγκλνξςЈзстухѕҐ"),
  (10, "#$0123456789?L_abdeghnopqu¢£¤¥§«¯±¶»ð÷þđħĿŁŋΓδηθουχГавенопрчьэяђєћџ–"),
  (11, "+<=>FTZ~¬µ¿×ßøŉŦơΖΤαβμρЗКТбдилц"),
  (12, "&ABEKPSVXYÞďưΑΒΔΕΚΛΞΡΣΥΧσφЅАБВЕЛРУХЧЬжъ"),
  (13, "CDHNRUwÐĐĦŊΗΝΠπψЄЏДИНПСЭЯмы"),
  (14, "GOQ©®ØĲΘΟΩОФЦю"),
  (15, "Mm¼½¾ΜΦΨωМЪфшщњ"),
  (16, "%æƯЂЋЫ"),
  (17, "WœƠЖШЩљ"),
  (18, "ÆŒ—…←→"),
  (19, "@ЉЊЮ"),
])

const bold: Map<Char, Int> = by_letter([
  (5, " ',./I\\ijl|¦·ıłſΙιІіј‘’"),
  (6, "!()-:;[]`ft¡¨²³´¸¹ŧїʻʼ"),
  (7, "*r\{}ªºľ"),
  (8, "°ξτгґ"),
  (9, "\"zŀťεζзктҐ“”"),
  (10, "#$0123456789J_aceksvxy¢£¤¥§«¯±¶»÷ĳĸγθκλνςЈаесухэєѕ–"),
  (11, "+<=>?FLTZ^bdghnopqu~¬µ¿×ßðøþđħĿŁŋŦΓΖΣΤβδημουχГКТнопрчяђћџ"),
  (12, "EPSVXYÞưΕΛΞΡΥΧαρЅЕЗРУХбвдилць"),
  (13, "&ABCDHKNRUÐďĐĦŉŊΑΒΔΗΚΝΠσφЄЏАБВДИЛНПСЧЬЭЯж"),
  (14, "GOQw©®ØΘΟπψОЦмъ"),
  (15, "M¼½¾ĲΜΦΨΩМш"),
  (16, "%mæƯωЂЋФЪфщыю"),
  (17, "WœƠЖњ"),
  (18, "@ÆŒЫљ—…←→"),
  (19, "ШЩЮ"),
  (20, "ЉЊ"),
])

// Nearly anything that another font has to draw is narrower than an emoji.
const emoji = 23

fn by_letter(rows: [(Int, Str)]) -> Map<Char, Int> {
  var widths = Map<Char, Int>()
  for (width, letters) in rows {
    for letter in letters.chars { widths[letter] = width }
  }

  widths
}

table other_width(script: unicode.Script) -> Int {
  :hebrew                                   => 13
  :han or :hiragana or :katakana or :hangul => 19
  else                                      => emoji
}

// `character` is one as a reader counts them, with any accents.
fn character_width(character: Str, widths: Map<Char, Int>) -> Int {
  if unicode.nfc(character).char_list() is [letter] and widths.get(letter) is some(width) {
    return width
  }

  letters = unicode.nfd(character).char_list()
  has_only_accents = letters[1..].all(it => it is '\u{300}'..='\u{36f}')
  if has_only_accents and widths.get(letters[0]) is some(width) { return width }
  other_width(unicode.script(letters[0]))
}

// A viewer shows a run of spaces as one.
pub fn in_arial(words: Str, size: F64, is_bold: Bool) -> F64 {
  var total = 0
  for character in unicode.graphemes(words.words().list().join(" ")) {
    total += character_width(character, if is_bold { bold } else { regular })
  }

  F64(total) * size / 18.0
}

// These are for the views' one size of letters, which style.svg gives.
table slack_width(letter: Char) -> F64 {
  'f' or 'i' or 'j' or 'l' or 'r' or 't' or ' ' or 'I' => 5.0
  'm' or 'w' or 'M' or 'W' => 14.5
  'a'..='z' or '0'..='9'   => 8.5
  ' '..='~'                => 11.7
  else                     => 15.0
}

pub fn with_slack(words: Str) -> F64 {
  var width = 0.0
  for letter in words.chars { width += slack_width(letter) }
  width
}

// Chromium gives these widths. Arial's own are up to a thousandth over whole eighteenths.
test "words are as wide as in a browser" {
  (words, size, is_bold, measured) =
    each(("67P/Churyumov-Gerasimenko", 15.0, false, 201.75), ("15 Mar 2027", 32.0, true, 181.47))

  expect 0.999 * measured <= in_arial(words, size, is_bold) <= 1.01 * measured
}

test "an accent takes no room, however it's spelled, and nor does a second space" {
  expect in_arial(each("Żéna Io", "Z\u{307}e\u{301}na Io", "Zena \n Io"), 18.0, false) == 61.0
}
