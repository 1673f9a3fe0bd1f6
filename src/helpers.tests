// Helpers that the tests of several modules share.
import ./consultation { Consultation, Folder }
import ./reading { Reading }
import ./response { Response }
import ./theme { Theme }

pub fn named(name: Str) -> Theme { Theme.parse(name) else panic("a test names a valid theme") }

pub fn marked(first: Str, second: Str) -> Response {
  Response("a.txt", Reading.parse(first), Reading.parse(second))
}

// Takes Ana's and Ben's copy of each response, and names them 1.txt, 2.txt and so on.
pub fn consulted(copies: [(Str, Str)]) -> Consultation {
  var ana = Folder { reader: "ana", files: Map() }, ben = Folder { reader: "ben", files: Map() }
  for index, (first, second) in copies {
    ana.files["{index + 1}.txt"] = first
    ben.files["{index + 1}.txt"] = second
  }

  Consultation(ana, ben)
}
