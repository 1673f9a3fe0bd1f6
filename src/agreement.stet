// Compares the two readers' coverage of a theme, word by word.
import ./coverage { Cover, is_in_closed_mark, is_in_doubt, is_marked }
import ./response { Response }
import ./theme { Theme }

pub type Verdict = both | first_only | second_only | neither | left_out

table verdict_for(first: Cover, second: Cover) -> Verdict {
  :unclosed | _         => :left_out
  _         | :unclosed => :left_out
  :closed   | :closed   => :both
  :closed   | :unmarked => :first_only
  :unmarked | :closed   => :second_only
  :unmarked | :unmarked => :neither
}

// What a word's verdict has to be, in terms of the marks.
pub spec fn verdict_at(response: Response, theme: Theme, at: Int) -> Verdict {
  if is_in_doubt(response.first, theme, at) or is_in_doubt(response.second, theme, at) {
    return :left_out
  }

  by_second = is_marked(response.second, theme, at)
  if is_marked(response.first, theme, at) {
    if by_second { :both } else { :first_only }
  } else {
    if by_second { :second_only } else { :neither }
  }
}

pub fn verdicts(response: Response, theme: Theme) -> List<Verdict> {
  claim result.size == response.word_count()
  claim every at in 0..result.size { result[at] == verdict_at(response, theme, at) }

  // A forgotten closing tag never earns agreement, and never puts the other reader in the wrong.
  claim every at in 0..result.size {
    (if result[at] is :both | :first_only { is_in_closed_mark(response.first, theme, at) })
      and (if result[at] is :both | :second_only { is_in_closed_mark(response.second, theme, at) })
  }

  first = coverage.of_theme(response.first, theme)
  second = coverage.of_theme(response.second, theme)
  List.filled_by(first.size, at => verdict_for(first[at], second[at]))
}

// The number of words that got each verdict.
pub data Tally {
  both: Size = 0,
  first_only: Size = 0,
  second_only: Size = 0,
  neither: Size = 0,
  left_out: Size = 0,
}

spec fn Tally.size(self) -> Int { @both + @first_only + @second_only + @neither + @left_out }

// How many words of all the responses have this verdict.
spec fn words_judged(responses: [Response], theme: Theme, verdict: Verdict) -> Int {
  responses.sum(response => {
    range_list(0, response.word_count()).count(at => verdict_at(response, theme, at) == verdict)
  })
}

pub fn tally(responses: [Response], theme: Theme) -> Tally {
  claim result.both == words_judged(responses, theme, :both)
  claim result.first_only == words_judged(responses, theme, :first_only)
  claim result.second_only == words_judged(responses, theme, :second_only)
  claim result.neither == words_judged(responses, theme, :neither)
  claim result.left_out == words_judged(responses, theme, :left_out)

  // A word that's left out is in none of the other figures, and no word is lost.
  claim result.size() == responses.sum(response => response.word_count())

  var total = Tally {}
  for done, response in responses {
    invariant total.size() == responses[..done].sum(each => each.word_count())

    spec before = total.size()
    for at, verdict in verdicts(response, theme) {
      invariant total.size() == before + at

      match verdict {
        :both => total.both += 1
        :first_only => total.first_only += 1
        :second_only => total.second_only += 1
        :neither => total.neither += 1
        :left_out => total.left_out += 1
      }
    }
  }

  total
}

spec fn is_rounded_down(quotient: Int, dividend: Int, divisor: Int) -> Bool {
  quotient * divisor <= dividend < (quotient + 1) * divisor
}

// Of the words that either reader marked, the percentage that both did, rounded down.
pub fn Tally.percent(self) -> Int? {
  claim (result is none) == (@both + @first_only + @second_only == 0)
  claim if result is some(percent) {
    is_rounded_down(percent, 100 * @both, @both + @first_only + @second_only)
  }

  // Rounding never hides a disagreement.
  claim (result == 100) == (@both > 0 and @first_only + @second_only == 0)

  marked = @both + @first_only + @second_only
  if marked == 0 { none } else { 100 * @both / marked }
}

pub type Kappa = Decimal(2)

// Cohen's kappa, rounded down. It has no value if both readers marked every word, or none.
pub fn Tally.kappa(self) -> Kappa? {
  // The textbook's (observed - chance) / (1 - chance), with each term multiplied by n * n.
  spec n = @both + @first_only + @second_only + @neither
  spec observed = n * (@both + @neither)
  spec chance = (@both + @first_only) * (@both + @second_only)
    + (@neither + @second_only) * (@neither + @first_only)

  claim (result is none) == (@both == n or @neither == n)
  claim if result is some(kappa) {
    is_rounded_down(kappa.units, 100 * (observed - chance), n * n - chance)
  }

  // Rounding never hides a disagreement.
  claim if result is some(kappa) { (kappa == 1.00) == (@first_only + @second_only == 0) }

  (both, neither) = (i128(@both), i128(@neither))
  (first, second) = (i128(@first_only), i128(@second_only))
  possible = (both + first) * (first + neither) + (both + second) * (second + neither)
  if possible == 0 { return none }

  achieved = 2 * (both * neither - first * second)
  Kappa.units(Int((100 * achieved).floor_div(possible)))
}
