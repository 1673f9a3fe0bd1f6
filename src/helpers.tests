// Helpers that the tests of several modules share.
import ./theme { Theme }

pub fn named(name: Str) -> Theme { Theme.parse(name) else panic("a test names a valid theme") }
