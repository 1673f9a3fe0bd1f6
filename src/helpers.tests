// Helpers that the tests of several modules share.
import ./reading { Reading }
import ./response { Response }
import ./theme { Theme }

pub fn named(name: Str) -> Theme { Theme.parse(name) else panic("a test names a valid theme") }

pub fn marked(first: Str, second: Str) -> Response {
  Response("a.txt", Reading.parse(first), Reading.parse(second))
}
