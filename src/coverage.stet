// Which words of a response a reader gave to a theme, and which are left with none.
import ./answers { Answers }
import ./reading { Mark, Reading }
import ./response { Response }
import ./spans { Span }
import ./theme { Theme }

// Returns, for each word, whether it's inside one of the marks that are `chosen`.
fn covered(reading: Reading, chosen: pure fn(Mark) -> Bool) -> List<Bool> {
  claim result.size == reading.words.size
  claim every position in 0..result.size {
    result[position] == any mark in reading.marks { chosen(mark) and mark.span.has(position) }
  }

  var is_covered = List.filled(reading.words.size, false)
  for mark in reading.marks {
    if chosen(mark) { is_covered[mark.span.start..mark.span.end].fill(true) }
  }

  is_covered
}

// A word is `unclosed` if only unclosed marks gave it the theme.
pub type Cover = unmarked | unclosed | closed

pub spec fn is_marked(reading: Reading, theme: Theme, position: Int) -> Bool {
  any mark in reading.marks { theme.includes(mark.theme) and mark.span.has(position) }
}

pub spec fn is_in_closed_mark(reading: Reading, theme: Theme, position: Int) -> Bool {
  any mark in reading.marks {
    mark.is_closed and theme.includes(mark.theme) and mark.span.has(position)
  }
}

pub spec fn is_in_doubt(reading: Reading, theme: Theme, at: Int) -> Bool {
  is_marked(reading, theme, at) and not is_in_closed_mark(reading, theme, at)
}

// Returns how each word is covered by the theme and its subthemes.
pub fn of_theme(reading: Reading, theme: Theme) -> List<Cover> {
  claim result.size == reading.words.size
  claim every at in 0..result.size { (result[at] != :unmarked) == is_marked(reading, theme, at) }
  claim every at in 0..result.size {
    (result[at] == :closed) == is_in_closed_mark(reading, theme, at)
  }

  marked = covered(reading, mark => theme.includes(mark.theme))
  closed = covered(reading, mark => mark.is_closed and theme.includes(mark.theme))
  List.filled_by(marked.size, at => {
    if closed[at] { Cover.closed } else if marked[at] { :unclosed } else { :unmarked }
  })
}

// The reader gave the word a theme, by name or through a subtheme, that isn't answered no.
spec fn keeps_a_theme(
  reading: Reading,
  response: Response,
  answers: Answers,
  position: Int,
) -> Bool {
  any mark in reading.marks {
    answers.is_kept(response, mark.theme) and mark.span.has(position)
  }
}

fn still_covered(reading: Reading, response: Response, answers: Answers) -> List<Bool> {
  claim result.size == reading.words.size
  claim every at in 0..result.size { result[at] == keeps_a_theme(reading, response, answers, at) }

  // An outcome goes through all of the marks, so it's found for each theme and not for each mark.
  tagged = Set.of(reading.marks.map(mark => mark.theme)).keys()
  kept = Set.of(tagged.filter(theme => answers.is_kept(response, theme)))
  covered(reading, mark => kept.has(mark.theme))
}

pub fn unmarked_passages(response: Response, answers: Answers) -> List<Span> {
  claim every at in 0..response.word_count() {
    (keeps_a_theme(response.first, response, answers, at)
        or keeps_a_theme(response.second, response, answers, at))
      != any span in result { span.has(at) }
  }

  // Unmarked neighbours are in one passage.
  claim every at in 1..result.size { result[at - 1].end < result[at].start }

  first = still_covered(response.first, response, answers)
  second = still_covered(response.second, response, answers)
  spans.runs(List.filled_by(first.size, at => not first[at] and not second[at]))
}

// Returns the themes, as tagged, of the marks that hold any word of a passage, in order.
pub fn marked_here(reading: Reading, passage: Span) -> List<Theme> {
  claim every theme: Theme {
    result.has(theme) == any mark in reading.marks {
      mark.theme == theme and max(mark.span.start, passage.start) < min(mark.span.end, passage.end)
    }
  }

  claim result.all_distinct(theme => theme)

  here =
    reading.marks.filter(mark => mark.span.start < passage.end and passage.start < mark.span.end)
  Set.of(here.map(mark => mark.theme)).keys().sorted()
}
