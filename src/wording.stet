// A title or a citation as it's compared: its letters and digits, without case, accents or TeX.
import bitset { BitSet }
import text_search
import unicode

const phrase_marks = ascii_set(",.:;()")
const digits = ascii_set("0123456789")
const tex_letters = ascii_set_where(byte => byte is 'a'..='z' | 'A'..='Z')

pub type Wording {
  pub readonly letters: Text,  // and digits
  pub readonly surname: Text?,
  pub readonly years: BitSet,  // counted from 1800
  phrase_ends: List<u32>,      // in `letters`
}

pub fn Wording.new(text: Str) -> Wording {
  plain = text_search.fold(without_tex(text))
  var letters = "", phrase_ends = List<u32>()
  for phrase in plain.split_in(phrase_marks) {
    start = letters.size
    add_letters_and_digits(edit letters, phrase)
    if letters.size > start { phrase_ends.push(u32(letters.size)) }
  }

  // BibTeX writes the & between two authors as \&.
  surname = if text.contains(`\&`) {
    surname_in(text_search.fold(without_tex(text, keeps_ampersands: true)))
  } else {
    surname_in(plain)
  }

  Wording { letters, surname, years: years_in(plain), phrase_ends }
}

pub fn Wording.phrases(self) -> List<Str> {
  List.filled_by(@phrase_ends.size, at => @letters[@phrase_start(at)..@phrase_ends[at]])
}

fn Wording.phrase_start(self, at: Size) -> Size {
  if at == 0 { 0 } else { @phrase_ends[at - 1] }
}

pub fn Wording.longest_phrases(self) -> List<Str> {
  phrases = @phrases()
  longest = phrases.map(phrase => phrase.char_count()).max()
  phrases.filter(phrase => phrase.char_count() == longest)
}

pub fn Wording.shorter_phrases(self) -> List<Str> {
  phrases = @phrases()
  longest = phrases.map(phrase => phrase.char_count()).max() else return []
  phrases.filter(phrase => phrase.char_count() < longest)
}

// A shorter title, such as "Stacks", would be found in too many others.
const shortest_title = 12

pub fn Wording.is_long_enough_title(self) -> Bool { @letters.char_count() >= shortest_title }

// The posted titles, each once. A title's number is its position in `sorted`.
pub type Titles {
  sorted: List<Str>,
  openings: Set<[u8]>,  // Few runs of phrases begin as any title does.

  // For each title, those that it begins with, from the shortest up to itself.
  prefixes: List<List<u32>>,
}

pub fn Titles.new(titles: [Str]) -> Titles {
  var sorted = titles.sorted(), prefixes = List<List<u32>>(), open = List<u32>()
  sorted.dedup()
  for number, title in sorted {
    open.truncate(open.partition_point(earlier => title.starts_with(sorted[earlier])))
    open.push(u32(number))
    prefixes.push(copy open)
  }

  openings = Set.of(titles.map(title => title.bytes[..shortest_title]))
  Titles { sorted, openings, prefixes }
}

pub fn Titles.count(self) -> Size { @sorted.size }

pub fn Titles.number_of(self, title: Str) -> Size { @sorted.partition_point(it => it < title) }

// The titles that `text` begins with. The last title that sorts up to it begins with them too.
fn Titles.starting(self, text: Str) -> [u32] {
  if not @openings.has(text.bytes.first_items(shortest_title)) { return [] }
  nearest = Size.of(@sorted.partition_point(title => title <= text) - 1) else return []
  (prefixes, shared) = (@prefixes[nearest][..], text.common_prefix(@sorted[nearest]))
  prefixes[..prefixes.partition_point(number => @sorted[number].size <= shared.size)]
}

// These have 1,275 runs, where a whole citation can have 125,000.
const phrases_for_titles = 50

// The number of each title that's a phrase or a run of phrases among the first ones. A member can
// make every run a title, so the letters are only compared for each start, and not for each run.
pub fn Wording.titles_within(self, titles: Titles) -> BitSet {
  ends = @phrase_ends.first_items(phrases_for_titles)
  letters = @letters[..ends.last() else return BitSet()]
  var numbers = BitSet()
  for at in 0..ends.size {
    start = @phrase_start(at)
    var next = at
    for number in titles.starting(letters[start..]) {
      end = start + titles.sorted[number].size
      while ends[next] < end { next += 1 }
      if ends[next] == end { numbers.add(number) }
    }
  }

  numbers
}

// A command is a backslash with its letters, or with one other character.
fn without_tex(text: Str, keeps_ampersands: Bool = false) -> Text {
  var plain = "", rest = text
  loop {
    (before, after) = rest.cut('\\')
    plain.add(before)
    command = after else return plain
    first_size = command.bytes.decode_char(0)?.1 else return plain
    if keeps_ampersands and command.starts_with("&") { plain.push('&') }
    rest = command[max(command.skip(0, tex_letters), first_size)..]
  }
}

fn add_letters_and_digits(edit letters: Text, text: Str) {
  for char in text.chars {
    if unicode.is_letter(char) or unicode.is_digit(char) { letters.push_char(char) }
  }
}

const surname_marks = ascii_set(",.:;()&")

// The first word of two or more letters that ends a phrase, or comes before "and" or "&".
fn surname_in(plain: Str) -> Text? {
  for phrase in plain.split_in(surname_marks) {
    var last = ""

    // TeX writes a space as ~ where the line mustn't break, as in "Michael~F. Atiyah".
    for written in unicode.split_where(phrase, char => char.is_space() or char == '~') {
      var word = ""
      add_letters_and_digits(edit word, written)
      if word == "and" and has_two_letters(last) { return last }
      if not word.is_empty() { last = word }
    }

    if has_two_letters(last) { return last }
  }

  none
}

fn has_two_letters(word: Str) -> Bool {
  var count = 0
  for char in word.chars {
    if unicode.is_letter(char) { count += 1 }
  }

  count >= 2
}

fn years_in(plain: Str) -> BitSet {
  var years = BitSet(), rest = plain
  while rest.find_in(digits) is some(start) {
    end = rest.skip(start, digits)
    if end - start == 4 and rest[start..end].to_int() is some(year) and 1800 <= year <= 2099 {
      years.add(year - 1800)
    }

    rest = rest[end..]
  }

  years
}
