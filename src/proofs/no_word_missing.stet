// Shows that the quotations of the listed themes and the unmarked passages cover every word.
import ../answers { Answers }
import ../coverage
import ../quotes
import ../response { Response }
import ../theme_list

// A word is quoted under one of the listed themes, or else listed as unmarked, and never both.
pub proof fn no_word_goes_missing(
  responses: [Response],
  answers: Answers,
  response: Response,
  at: Int,
) {
  require responses.has(response) and 0 <= at < response.word_count()

  claim (any span in coverage.unmarked_passages(response, answers) { span.has(at) })
    != any theme in theme_list.used_in(responses) {
      any quotation in quotes.published(response, theme, answers) { quotation.span.has(at) }
    }

  marks = response.first.marks + response.second.marks
  if marks.first_where(mark => mark.span.has(at) and answers.is_kept(response, mark.theme))
        is some(mark)
      and mark.theme.lineage().first_where(theme => answers.outcome_of(response, theme) != :no)
        is some(kept) {
    prove theme_list.used_in(responses).has(kept)
    prove any quotation in quotes.published(response, kept, answers) { quotation.span.has(at) }
  }
}
