// Runs the built server on each way that we know for one member to make the suggestions costly. The
// page has to answer. README.md says how to run this, which takes some minutes.
import exec
import io
import ../test/harness { start }
import ../test/loads { time_page_after_flood }

type Flood =
  | short_runs      // each citation has 490 phrases of one letter, and each long run is a title
  | long_runs       // each run of the first 50 phrases is long, and is a title
  | different_runs  // the same, with a different title for each run
  | different_keys  // each citation has 199 longest phrases, which no other has
  | paired_keys     // the same, but one other has them
  | same_keys       // all have them, and most have the last of 300 years to come up
  | different_dois
  | costly_spelling  // the letters are among the slowest to put in the catalog's spelling

// A word of four-byte letters, which no other number gives.
fn word(number: Int, size: Int) -> Text {
  var letters = "", rest = number
  for _ in 0..size {
    letters.push_char(Char.of(u32(0x20000 + rest % 10_000)) else panic("it's an ideograph"))
    rest /= 10_000
  }

  letters
}

fn words(first: Int, count: Int, size: Int) -> List<Text> {
  List.filled_by(count, at => word(first + at, size))
}

fn Flood.titles(self) -> List<Text> {
  match self {
    :short_runs => List.filled_by(478, at => "a".repeat(12 + at))
    :long_runs => List.filled_by(900, at => word(0, 12 + at))
    :different_runs => List.filled_by(900, at => words(at % 25, 1 + at / 25, 18).join(""))
    else => []
  }
}

fn Flood.citation(self, number: Int) -> Text {
  digits = number.zero_pad(5).char_list().map(digit => "{digit}").join(",")
  match self {
    :short_runs => "a,".repeat(490) + "{number}"
    :long_runs => "{word(0, 18)},".repeat(50) + digits
    :different_runs => "{words(0, 50, 18).join(",")},{digits}"
    :different_keys => "ab,1999,{words(number * 198, 198, 4).join(",")}"
    :paired_keys => "ab,1999,{words(number / 2 * 197, 197, 4).join(",")},{number % 2}"
    :same_keys => "ab,{min(1800 + number, 2099)},{words(0, 196, 4).join(",")},{digits}"
    :costly_spelling => "\u{1d160}".repeat(400) + "\u{16126}".repeat(590) + digits
    :different_dois => words(number * 90, 90, 2).map(it => "10.1000/{it}").join(",")
  }
}

// A draft has to be saved within a second, and 1,000 costly spellings take nearly all of that.
fn Flood.citations_per_draft(self) -> Size {
  if self is :costly_spelling { 200 } else { 1_000 }
}

fn main() {
  for flood in Flood.all {
    server = start()
    took = time_page_after_flood(
      flood.titles(),
      number => flood.citation(number),
      flood.citations_per_draft(),
    )
    Console.print("{flood}: {took}")
    if flood is :short_runs and took >= 10s { panic("a page of suggestions is too slow") }
    _ = exec.stop(server, :kill, 0s)
    io.remove_tree("data")
  }
}
