// Runs the built server on one member's citations of 490 phrases, whose runs match 478 titles.
import exec
import settings
import ./harness { start, time_page_after_flood }

fn main() {
  server = start("flood")
  url = settings.url("URL") else panic("URL isn't set")
  titles = List.filled_by(478, at => "a".repeat(12 + at))
  if time_page_after_flood(url, titles, number => "a,".repeat(490) + "{number}") >= 10s {
    panic("a page of suggestions is too slow")
  }

  _ = exec.stop(server, :kill, 0s)
}
