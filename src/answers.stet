// The readers' answers of yes or no, and what they come to for each response and theme.
import ./counts { has_theme }
import ./response { Response }
import ./theme { Theme }

pub type Answer = yes | no

// `name` is a response's file name.
pub data Decision { answer: Answer, theme: Theme, name: Text }

// Each map gives a line of the decisions file, by a response's name and a theme. A yes is filed
// under its theme and those above it, and a no under just its own.
pub type Answers {
  yes_lines: Map<(Text, Theme), Int> = Map(),
  no_lines: Map<(Text, Theme), Int> = Map(),
}
  claim every key, _ in @yes_lines {
    every above: Theme {
      if above.includes(key.1) { @yes_lines.has((key.0, above)) }
    }
  }

pub spec fn Answers.has_yes(self, name: Text, theme: Theme) -> Bool {
  @yes_lines.has((name, theme))
}

pub spec fn Answers.has_no(self, name: Text, theme: Theme) -> Bool {
  any above: Theme { above.includes(theme) and @no_lines.has((name, above)) }
}

pub fn Answers.new() -> Answers {
  claim every name: Text, theme: Theme {
    not result.has_yes(name, theme) and not result.has_no(name, theme)
  }

  Answers {}
}

// A yes also answers the themes above its own.
pub spec fn says_yes(decision: Decision, name: Text, theme: Theme) -> Bool {
  decision.answer == :yes and decision.name == name and theme.includes(decision.theme)
}

// A no also answers the subthemes.
pub spec fn says_no(decision: Decision, name: Text, theme: Theme) -> Bool {
  decision.answer == :no and decision.name == name and decision.theme.includes(theme)
}

pub fn Answers.add(edit self, decision: Decision, line: Int) {
  claim every name: Text, theme: Theme {
    @has_yes(name, theme) == ((old self).has_yes(name, theme) or says_yes(decision, name, theme))
  }

  claim every name: Text, theme: Theme {
    @has_no(name, theme) == ((old self).has_no(name, theme) or says_no(decision, name, theme))
  }

  match decision.answer {
    :yes => {
      lineage = decision.theme.lineage()
      for done, above in lineage {
        invariant every name: Text, theme: Theme {
          @yes_lines.has((name, theme))
            == ((old @yes_lines).has((name, theme))
              or (name == decision.name and lineage[..done].has(theme)))
        }

        @yes_lines[(decision.name, above)] = line
      }
    }
    :no => @no_lines[(decision.name, decision.theme)] = line
  }
}

// Returns a line that answers yes, directly or not.
pub fn Answers.yes_line(self, name: Text, theme: Theme) -> Int? {
  claim (result is not none) == @has_yes(name, theme)

  @yes_lines.get((name, theme))
}

// Returns a line that answers no, directly or not.
pub fn Answers.no_line(self, name: Text, theme: Theme) -> Int? {
  claim (result is not none) == @has_no(name, theme)

  for above in theme.lineage() {
    if @no_lines.get((name, above)) is some(line) { return line }
  }

  none
}

// Neither reader counted a response for a theme, or both did, or else it's a question.
pub type Outcome = neither | both | open | yes | no

pub spec fn Answers.outcome_of(self, response: Response, theme: Theme) -> Outcome {
  match (has_theme(response.first, theme), has_theme(response.second, theme)) {
    (true, true) => :both
    (false, false) => :neither
    _ if @has_yes(response.name, theme) => :yes
    _ if @has_no(response.name, theme) => :no
    else => :open
  }
}

pub fn Answers.outcome(self, response: Response, theme: Theme) -> Outcome {
  claim result == @outcome_of(response, theme)

  match counts.counted_by(response, theme) {
    :neither => :neither
    :both => :both
    :one if @yes_line(response.name, theme) is not none => :yes
    :one if @no_line(response.name, theme) is not none => :no
    :one => :open
  }
}

// A mark's words are quoted under its theme and those above it, until all of them are answered no.
pub fn Answers.is_kept(self, response: Response, tagged: Theme) -> Bool {
  claim result == any theme: Theme {
    theme.includes(tagged) and @outcome_of(response, theme) != :no
  }

  tagged.lineage().any(theme => @outcome(response, theme) != :no)
}

// The number to publish for a theme, and how many of its questions are still open.
pub data Standing { final: Int, open: Int }

pub fn Answers.standing(self, responses: [Response], theme: Theme) -> Standing {
  claim result.final == responses.count(each => @outcome_of(each, theme) is :both | :yes)
  claim result.open == responses.count(each => @outcome_of(each, theme) == :open)

  var standing = Standing { final: 0, open: 0 }
  for response in responses {
    match @outcome(response, theme) {
      :both | :yes => standing.final += 1
      :open => standing.open += 1
      :neither | :no => {}
    }
  }

  standing
}

// No decision overrules what both readers agree on, whether they counted a response or didn't.
pub proof fn final_is_between_both_and_either(
  answers: Answers,
  responses: [Response],
  theme: Theme,
) {
  claim counts.count(responses, theme).both <= answers.standing(responses, theme).final
  claim answers.standing(responses, theme).final + answers.standing(responses, theme).open
    <= counts.count(responses, theme).either
}

pub proof fn subtheme_never_ends_above_its_theme(
  answers: Answers,
  responses: [Response],
  theme: Theme,
  sub: Theme,
) {
  require theme.includes(sub)
  claim answers.standing(responses, sub).final <= answers.standing(responses, theme).final
}
