// Runs the built server on a large institute's catalog and the largest draft, and kills it.
import exec
import ./harness { Feed, start, stop_cleanly }
import ./loads { Reader, add_reader, post_large_catalog }

fn main() {
  var server = start()
  post_large_catalog()
  Reader { ann, feed_path, near, citing } = add_reader()
  feed = ann.get_json<Feed>(feed_path)
  if feed.recommendations[0] != near { panic("the closest draft isn't first") }
  if feed.tray != [citing] { panic("the citing draft isn't in the tray") }

  _ = exec.stop(server, :kill, 0s)
  server = start()
  if ann.get_json<Feed>(feed_path) != feed { panic("the feed has changed in a restart") }
  stop_cleanly(server)
}
