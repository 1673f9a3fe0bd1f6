// Helpers that the tests of several modules share.
import ./answers { Answers }
import ./consultation { Consultation }
import ./folders { Folder }
import ./reading { Reading }
import ./report { Layout, Section }
import ./response { Response }
import ./theme { Theme }
import ./theme_list
import ./wrapping { Width }

pub fn named(name: Str) -> Theme { Theme.parse(name) else panic("a test names a valid theme") }

pub const direction_marks =
  "\u{61c}\u{200e}\u{200f}\u{202a}\u{202b}\u{202c}\u{202d}\u{202e}\u{2066}\u{2067}\u{2068}\u{2069}"

pub fn marked(first: Str, second: Str) -> Response {
  Response("a.txt", Reading.parse(first), Reading.parse(second))
}

// Takes Ana's and Ben's copy of each response, and names them 1.txt, 2.txt and so on.
pub fn consulted(copies: [(Str, Str)]) -> Consultation {
  var ana = Folder { reader: "ana", files: Map() }, ben = Folder { reader: "ben", files: Map() }
  for index, (first, second) in copies {
    ana.files["{index + 1}.txt"] = first
    ben.files["{index + 1}.txt"] = second
  }

  Consultation(ana, ben)
}

// The report on every theme, with no decisions.
pub fn report_of(consultation: Consultation, sections: [Section], width: Width? = none) -> Text {
  layout = Layout { sections, shows_final_counts: false, width }
  report.write(consultation, theme_list.used_in(consultation.responses), Answers(), layout)
}
