// Spellings for tests to try. Each test asks the catalog which of them it takes as one citation.
import unicode

// Each character that Unicode has another case or form of, but only some of the Korean syllables.
pub fn respellable() -> List<Text> {
  var chars = List<Text>()
  for code in 0x80..0x30000 {
    if 0xac00 <= code <= 0xd7a3 and code % 97 != 0 { continue }
    char = "{Char.of(u32(code)) else continue}"
    if spellings_of(char).size > 1 { chars.push(char) }
  }

  chars
}

// The first is the text itself.
pub fn spellings_of(text: Str) -> List<Text> {
  var all: List<Text> = [text]
  for other in [
    unicode.nfd(text),
    unicode.nfc(text),
    unicode.upper(text),
    unicode.fold_full(text),
  ] {
    all.push_unique(other)
  }

  all.push_unique(text.replace(" ", "\u{a0}\n"))
  all
}
