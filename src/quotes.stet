// The passages of a response that belong to a theme.
import ./answers { Answers }
import ./coverage { Cover, is_in_doubt, is_marked }
import ./reading { Reading }
import ./response { Response }
import ./spans { Span }
import ./theme { Theme }

part proofs/quotes

// Who marked a passage. It's `shared` if they have some of its words in common, but not all.
pub type Credit = first | second | both | shared

pub data Quotation { span: Span, credit: Credit, has_unclosed_mark: Bool }

fn credit_for(first: [Cover], second: [Cover]) -> Credit {
  if second.all(cover => cover == :unmarked) { return :first }
  if first.all(cover => cover == :unmarked) { return :second }
  if first.has(:unmarked) or second.has(:unmarked) { :shared } else { :both }
}

// Whether one reader's marks end just before `at`, and the other's begin there.
fn hands_over(from: [Cover], to: [Cover], at: Int) -> Bool {
  from[at - 1] != :unmarked
    and from[at] == :unmarked
    and to[at - 1] == :unmarked
    and to[at] != :unmarked
}

spec fn marked_any(reading: Reading, theme: Theme, span: Span) -> Bool {
  any at in span.start..span.end { is_marked(reading, theme, at) }
}

spec fn marked_all(reading: Reading, theme: Theme, span: Span) -> Bool {
  every at in span.start..span.end { is_marked(reading, theme, at) }
}

spec fn share_a_word(response: Response, theme: Theme, span: Span) -> Bool {
  any at in span.start..span.end {
    is_marked(response.first, theme, at) and is_marked(response.second, theme, at)
  }
}

spec fn is_fair(credit: Credit, response: Response, theme: Theme, span: Span) -> Bool {
  (first, second) = (response.first, response.second)
  match credit {
    :first => marked_all(first, theme, span) and not marked_any(second, theme, span)
    :second => marked_all(second, theme, span) and not marked_any(first, theme, span)
    :both => marked_all(first, theme, span) and marked_all(second, theme, span)
    :shared => share_a_word(response, theme, span)
      and not (marked_all(first, theme, span) and marked_all(second, theme, span))
  }
}

spec fn marked_alone(reading: Reading, other: Reading, theme: Theme, at: Int) -> Bool {
  is_marked(reading, theme, at) and not is_marked(other, theme, at)
}

// One reader alone gave the theme to the word before `at`, and the other alone to the word at it.
spec fn changes_hands(response: Response, theme: Theme, at: Int) -> Bool {
  (first, second) = (response.first, response.second)
  (marked_alone(first, second, theme, at - 1) and marked_alone(second, first, theme, at))
    or (marked_alone(second, first, theme, at - 1) and marked_alone(first, second, theme, at))
}

// Marks that overlap or touch make one passage, so that nobody is quoted twice under a theme. It's
// cut where it changes hands, so that a reader isn't credited for merely marking the next word.
pub fn find(response: Response, theme: Theme) -> List<Quotation> {
  claim every at in 0..response.word_count() {
    (is_marked(response.first, theme, at) or is_marked(response.second, theme, at))
      == any quotation in result { quotation.span.has(at) }
  }

  // No word is quoted twice, and a passage is cut just where it changes hands.
  claim every at in 1..result.size {
    (end, start) = (result[at - 1].span.end, result[at].span.start)
    end < start or (end == start and changes_hands(response, theme, start))
  }

  claim every quotation in result {
    every at in quotation.span.start + 1..quotation.span.end {
      not changes_hands(response, theme, at)
    }
  }

  claim every quotation in result { quotation.span.end <= response.word_count() }
  claim every quotation in result { is_fair(quotation.credit, response, theme, quotation.span) }
  claim every quotation in result {
    quotation.has_unclosed_mark == any at in quotation.span.start..quotation.span.end {
      is_in_doubt(response.first, theme, at) or is_in_doubt(response.second, theme, at)
    }
  }

  first = coverage.of_theme(response.first, theme)
  second = coverage.of_theme(response.second, theme)
  by_either = List.filled_by(first.size, at => first[at] != :unmarked or second[at] != :unmarked)
  cuts = List.filled_by(first.size, at => {
    at > 0 and (hands_over(first, second, at) or hands_over(second, first, at))
  })

  passages = spans.runs(by_either, cuts)
  prove every span in passages { is_shared_or_one_readers(response, theme, span) } by {
    uncut_passage(response, theme, span)
  }

  passages.map(span => {
    ours = first[span.start..span.end]
    theirs = second[span.start..span.end]
    Quotation {
      span,
      credit: credit_for(ours, theirs),
      has_unclosed_mark: ours.has(:unclosed) or theirs.has(:unclosed),
    }
  })
}

// A response that's answered no for a theme isn't quoted under it. No other quotation changes, so
// the words of a subtheme that's answered no stay under its theme.
pub fn published(response: Response, theme: Theme, answers: Answers) -> List<Quotation> {
  claim if answers.outcome_of(response, theme) == :no {
    result.is_empty()
  } else {
    result == find(response, theme)
  }

  if answers.outcome(response, theme) == :no { [] } else { find(response, theme) }
}
