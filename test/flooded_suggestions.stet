// Runs the built server on one member's citations of 490 phrases, whose runs match 478 titles. The
// page has to answer. This build is three times slower than `stet build`'s and shares the machine,
// so it's slow/floods.stet that holds the page to 10 s.
import exec
import ./harness { start }
import ./loads { time_page_after_flood }

fn main() {
  server = start()
  titles = List.filled_by(478, at => "a".repeat(12 + at))
  _ = time_page_after_flood(titles, number => "a,".repeat(490) + "{number}")
  _ = exec.stop(server, :kill, 0s)
}
