// The themes that a report lists: those that the readers used, or some that were chosen from them.
import ./counts { has_theme }
import ./response { Response }
import ./theme { Theme }

spec fn has_mark_of(response: Response, theme: Theme) -> Bool {
  (any mark in response.first.marks { mark.theme == theme })
    or any mark in response.second.marks { mark.theme == theme }
}

fn marked_themes(responses: [Response]) -> Set<Theme> {
  claim every theme: Theme {
    result.has(theme) == any response in responses { has_mark_of(response, theme) }
  }

  var used = Set<Theme>()
  for done, response in responses {
    invariant every theme: Theme {
      used.has(theme) == any each in responses[..done] { has_mark_of(each, theme) }
    }

    spec before = used
    marks = response.first.marks + response.second.marks
    for at, mark in marks {
      invariant every theme: Theme {
        used.has(theme) == (before.has(theme) or any each in marks[..at] { each.theme == theme })
      }

      used.add(mark.theme)
    }
  }

  used
}

// Returns the themes and those above them, each once and in order.
fn with_parents(themes: [Theme]) -> List<Theme> {
  claim every theme: Theme {
    result.has(theme) == any each in themes { theme.includes(each) }
  }

  claim result.all_distinct(theme => theme)

  Set.of(themes.flat_map(theme => theme.lineage())).keys().sorted()
}

// Returns each theme that either reader used, and the themes above those, in order.
pub fn used_in(responses: [Response]) -> List<Theme> {
  claim every theme: Theme {
    result.has(theme) == any response in responses {
      has_theme(response.first, theme) or has_theme(response.second, theme)
    }
  }

  claim result.all_distinct(theme => theme)

  with_parents(marked_themes(responses).keys())
}

// A name that was asked for, as it was typed.
pub data UnusedTheme { name: Text }

spec fn is_asked_for(theme: Theme, names: [Text]) -> Bool {
  any name in names { Theme.parse(name) is some(named) and named.includes(theme) }
}

// A name that nobody used is refused, since a report of nothing would look like a finding.
pub fn choose(used: [Theme], names: [Text]) -> List<Theme> {
  claim succeeds == every name in names { Theme.parse(name) is some(named) and used.has(named) }
  claim if succeeds {
    result == used.filter(each => names.is_empty() or is_asked_for(each, names))
  }

  var chosen = List<Theme>()
  for done, name in names {
    invariant chosen.size == done and every at in 0..done { Theme.parse(names[at]) == chosen[at] }

    if Theme.parse(name) is some(named) and used.has(named) {
      chosen.push(named)
    } else {
      fail UnusedTheme { name }
    }
  }

  used.filter(each => chosen.is_empty() or chosen.any(named => named.includes(each)))
}
