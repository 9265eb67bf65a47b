// What a paper's title and address give away about which paper it is. It's all a guess, and
// NOTES.md gives its rules.
import bitset { BitSet }
import json { Json }
import unicode
import ./catalog { Catalog, Origin, PaperId, spelling_of }
import ./wording { Titles, Wording }

// Why two papers are alike, best first.
pub type Reason = doi | arxiv | wording | title
pub Reason is Json

// Two papers match in one of these ways if they share one of its years, and one mentions a key of
// the other. Having a key counts as mentioning it, except for a title, which may run past the
// phrases that are searched for titles.
pub table Way       | reason: Reason | mentions_own_keys: Bool {
  same_doi          | :doi           | true
  same_arxiv_number | :arxiv         | true
  same_letters      | :wording       | true
  longest_phrase    | :wording       | true
  posted_title      | :title         | false
}

// Only a phrase has a surname.
pub data Key { text: Str, surname: Str = "" }

pub type Clues { origin: Origin, dois: List<Text>, arxiv_numbers: List<Text>, wording: Wording }

pub fn Clues.new(catalog: Catalog, id: PaperId) -> Clues {
  paper = catalog.paper(id)
  title = catalog.spelling(id, paper)
  address = spelling_of(catalog.drafts.get(id)?.url else "")
  source = if paper.origin is :cited { title[..] } else { address[..] }
  Clues {
    origin: paper.origin,
    dois: dois_in(source),
    arxiv_numbers: arxiv_numbers_in(source),
    wording: Wording(title),
  }
}

pub fn Clues.keys(self, way: Way) -> List<Key> {
  match way {
    :same_doi => @dois.map(text => Key { text })
    :same_arxiv_number => @arxiv_numbers.map(text => Key { text })
    :same_letters => {
      if @origin is :posted or @wording.letters.is_empty() { return [] }
      [Key { text: @wording.letters }]
    }
    :longest_phrase => @with_surname(@wording.longest_phrases())
    :posted_title => {
      if @origin is :cited or not @wording.is_long_enough_title() { return [] }
      [Key { text: @wording.letters }]
    }
  }
}

// Besides its own keys, a paper mentions only these phrases and titles.
pub fn Clues.mentioned_phrases(self) -> List<Key> { @with_surname(@wording.shorter_phrases()) }

pub fn Clues.mentioned_titles(self, titles: Titles) -> BitSet { @wording.titles_within(titles) }

fn Clues.with_surname(self, phrases: [Str]) -> List<Key> {
  if @origin is :posted { return [] }
  surname = @wording.surname else return []
  phrases.map(text => Key { text, surname })
}

// In a way that ignores years, every paper gets this one, so any two share it. It's really 1800,
// but can't be mistaken for a citation's 1800, since years are only compared within one way.
const placeholder_year = BitSet.of([0])

// They aren't part of a key, since one citation can have 160 years and as many longest phrases.
pub fn Clues.years(self, way: Way) -> read BitSet {
  if way is :longest_phrase { @wording.years } else { placeholder_year }
}

const digits = ascii_set("0123456789")
const doi_closers = ascii_set(".;)")

fn dois_in(text: Str) -> List<Text> {
  var dois = List<Text>(), rest = text
  while rest.cut_text("10.").1 is some(after) {
    rest = after
    slash = after.skip(0, digits)
    if slash < 4 or after.get(slash) != '/' { continue }
    (found, following) =
      unicode.split_prefix_where(after, char => not char.is_space() and char is not ',' | '{' | '}')
    doi = found.trim_chars(doi_closers)
    if doi.size > slash + 1 { dois.push("10." + unicode.fold_simple(doi)) }
    rest = following
  }

  dois
}

fn arxiv_numbers_in(text: Str) -> List<Text> {
  lower = text.lower_ascii()
  var numbers = List<Text>(), rest = lower[..]
  while rest.cut_text("arxiv").1 is some(after) {
    rest = after
    start = after.strip_prefix(":").map(spaced => unicode.trim(spaced))
      else after.strip_prefix(".org/abs/")
      else after.strip_prefix(".org/pdf/")
      else continue
    numbers.push(new_arxiv_number(start) else old_arxiv_number(start) else continue)
  }

  numbers
}

// As in 1111.4914 or 2601.01234.
fn new_arxiv_number(text: Str) -> Text? {
  if text.skip(0, digits) != 4 or text.get(4) != '.' { return none }
  end = text.skip(5, digits)
  if end is 9 | 10 { text[..end] } else { none }
}

const archive_letters = ascii_set_where(byte => byte is 'a'..='z' | '-')

// As in math/0211159, which is also written with its subject, as math.DG/0211159.
fn old_arxiv_number(text: Str) -> Text? {
  archive = text[..text.skip(0, archive_letters)]
  slash = if text.get(archive.size) == '.' {
    text.skip(archive.size + 1, archive_letters)
  } else {
    archive.size
  }

  if archive.is_empty() or text.get(slash) != '/' { return none }
  end = text.skip(slash + 1, digits)
  if end == slash + 8 { archive + text[slash..end] } else { none }
}
