// A title or a citation as it's compared: its letters and digits, without case, accents or TeX.
import bitset { BitSet }
import text_search
import unicode

const phrase_marks = ascii_set(",.:;()")
const digits = ascii_set("0123456789")
const tex_letters = ascii_set_where(byte => byte is 'a'..='z' | 'A'..='Z')

pub type Wording {
  pub readonly letters: Text,  // and digits
  pub readonly surname: Text?,
  pub readonly years: BitSet,  // counted from 1800
  phrase_ends: List<u32>,      // in `letters`
}

pub fn Wording.new(text: Str) -> Wording {
  plain = text_search.fold(without_tex(text))
  var letters = "", phrase_ends = List<u32>()
  for phrase in plain.split_in(phrase_marks) {
    start = letters.size
    add_letters_and_digits(edit letters, phrase)
    if letters.size > start { phrase_ends.push(u32(letters.size)) }
  }

  // BibTeX writes the & between two authors as \&.
  surname = if text.contains(`\&`) {
    surname_in(text_search.fold(without_tex(text, keeps_ampersands: true)))
  } else {
    surname_in(plain)
  }

  Wording { letters, surname, years: years_in(plain), phrase_ends }
}

pub fn Wording.phrases(self) -> List<Str> {
  List.filled_by(@phrase_ends.size, at => @letters[@phrase_start(at)..@phrase_ends[at]])
}

fn Wording.phrase_start(self, at: Size) -> Size {
  if at == 0 { 0 } else { @phrase_ends[at - 1] }
}

pub fn Wording.longest_phrases(self) -> List<Str> {
  phrases = @phrases()
  longest = phrases.map(phrase => phrase.char_count()).max()
  phrases.filter(phrase => phrase.char_count() == longest)
}

// A shorter title, such as "Stacks", would be found in too many others.
const shortest_title = 12

pub fn Wording.is_long_enough_title(self) -> Bool { @letters.char_count() >= shortest_title }

// The sizes of the titles that begin with each opening. A citation can have 125,000 runs of
// phrases, and this rules out nearly all of them without reading each.
pub type Titles { sizes_by_opening: Map<[u8], BitSet> = Map() }

pub fn Titles.new(titles: [Str]) -> Titles {
  var known = Titles {}
  for title in titles {
    known.sizes_by_opening.get_or_insert(title.bytes[..shortest_title], BitSet()).add(title.size)
  }

  known
}

// Each phrase or run of phrases that may be one of the titles.
pub fn Wording.runs_like(self, titles: Titles) -> List<Str> {
  var runs = List<Str>()
  for at in 0..@phrase_ends.size {
    start = @phrase_start(at)
    opening = @letters.bytes.slice(start, start + shortest_title) else break
    sizes = titles.sizes_by_opening.get(opening) else continue
    for end in @phrase_ends[at..] {
      size = sizes.first_from(Int(end) - start) else break
      if start + size == end { runs.push(@letters[start..end]) }
    }
  }

  runs
}

// A command is a backslash with its letters, or with one other character.
fn without_tex(text: Str, keeps_ampersands: Bool = false) -> Text {
  var plain = "", rest = text
  loop {
    (before, after) = rest.cut('\\')
    plain.add(before)
    command = after else return plain
    first_size = command.bytes.decode_char(0)?.1 else return plain
    if keeps_ampersands and command.starts_with("&") { plain.push('&') }
    rest = command[max(command.skip(0, tex_letters), first_size)..]
  }
}

fn add_letters_and_digits(edit letters: Text, text: Str) {
  for char in text.chars {
    if unicode.is_letter(char) or unicode.is_digit(char) { letters.push_char(char) }
  }
}

const surname_marks = ascii_set(",.:;()&")

// The first word of two or more letters that ends a phrase, or comes before "and" or "&".
fn surname_in(plain: Str) -> Text? {
  for phrase in plain.split_in(surname_marks) {
    var last = ""

    // TeX writes a space as ~ where the line mustn't break, as in "Michael~F. Atiyah".
    for written in unicode.split_where(phrase, char => char.is_space() or char == '~') {
      var word = ""
      add_letters_and_digits(edit word, written)
      if word == "and" and has_two_letters(last) { return last }
      if not word.is_empty() { last = word }
    }

    if has_two_letters(last) { return last }
  }

  none
}

fn has_two_letters(word: Str) -> Bool {
  var count = 0
  for char in word.chars {
    if unicode.is_letter(char) { count += 1 }
  }

  count >= 2
}

fn years_in(plain: Str) -> BitSet {
  var years = BitSet(), rest = plain
  while rest.find_in(digits) is some(start) {
    end = rest.skip(start, digits)
    if end - start == 4 and rest[start..end].to_int() is some(year) and 1800 <= year <= 2099 {
      years.add(year - 1800)
    }

    rest = rest[end..]
  }

  years
}
