// What the readers have to settle: the responses that only one of them counted for a theme.
import ./counts { has_theme }
import ./reading { Reading }
import ./response { Response }
import ./spans { Span }
import ./theme { Theme }

pub fn is_question(response: Response, theme: Theme) -> Bool {
  claim result == (has_theme(response.first, theme) != has_theme(response.second, theme))

  counts.raises(response.first, theme) != counts.raises(response.second, theme)
}

// Returns the themes, as tagged, of the marks that hold any word of a passage, in order.
pub fn marked_here(reading: Reading, passage: Span) -> List<Theme> {
  claim every theme: Theme {
    result.has(theme) == any mark in reading.marks {
      mark.theme == theme and max(mark.span.start, passage.start) < min(mark.span.end, passage.end)
    }
  }

  claim result.all_distinct(theme => theme)

  here =
    reading.marks.filter(mark => mark.span.start < passage.end and passage.start < mark.span.end)
  Set.of(here.map(mark => mark.theme)).keys().sorted()
}
