// Which closing tag belongs to which opening tag.
import ./theme { Theme }
import ./words { PlacedTag }

// How many closing tags the mark that opens at `opening` still needs, after the tags before `end`.
// It needs one for itself, and one for each mark of the same theme that's open inside it.
pub spec fn depth(tags: [PlacedTag], opening: Int, end: Int) -> Int {
  claim result >= 0

  if not 0 <= opening < end <= tags.size { return 0 }

  tag = tags[end - 1]
  if end - 1 == opening {
    return if tag.side == :open { 1 } else { 0 }
  }

  before = depth(tags, opening, end - 1)
  if before == 0 or tag.theme != tags[opening].theme { return before }
  if tag.side == :open { before + 1 } else { before - 1 }
}

pub spec fn are_pair(tags: [PlacedTag], opening: Int, closing: Int) -> Bool {
  0 <= opening < closing < tags.size
    and depth(tags, opening, closing) > 0
    and depth(tags, opening, closing + 1) == 0
}

pub spec fn is_never_closed(tags: [PlacedTag], opening: Int) -> Bool {
  depth(tags, opening, tags.size) > 0
}

// Each theme's list has just the marks that are open after the tags before `end`, innermost last.
spec fn holds_open_marks(open: Map<Theme, List<Size>>, tags: [PlacedTag], end: Int) -> Bool {
  has_no_others = every theme, waiting in open {
    every place, opening in waiting {
      tags.get(opening)?.theme == theme and depth(tags, opening, end) == waiting.size - place
    }
  }

  has_no_others and every opening, tag in tags {
    needed = depth(tags, opening, end)
    if needed > 0 {
      open.get(tag.theme) is some(waiting) and waiting.get(waiting.size - needed) == opening
    }
  }
}

// What the tag at `at` should have for a partner, after the tags before `end`.
spec fn is_partner(partner: Size?, tags: [PlacedTag], at: Int, end: Int) -> Bool {
  if tags.get(at)?.side == :open { return (partner is none) == (depth(tags, at, end) > 0) }

  (if partner is some(opening) { are_pair(tags, opening, at) } else { true })
    and every opening in 0..at {
      if are_pair(tags, opening, at) { partner == opening }
    }
}

// Returns the index of each tag's other half, if it has one. A closing tag belongs to the latest
// open mark of its own theme. So marks may cross, and one that was left unclosed doesn't take the
// closing tag of a later one.
pub fn partners(tags: [PlacedTag]) -> List<Size?> {
  claim result.size == tags.size
  claim every at, partner in result { is_partner(partner, tags, at, tags.size) }

  var found: List<Size?> = List.filled(tags.size, none)
  var open = Map<Theme, List<Size>>()
  for at, tag in tags {
    invariant holds_open_marks(open, tags, at)
    invariant every later in at..tags.size { found[later] is none }
    invariant every done in 0..at { is_partner(found[done], tags, done, at) }

    edit waiting = open.get_or_insert(tag.theme, [])
    match tag.side {
      :open => waiting.push(at)
      :close => if waiting.pop() is some(opening) {
        found[opening] = at
        found[at] = opening
      }
    }
  }

  found
}

// A mark never ends at another theme's tag.
pub proof fn a_pair_has_one_theme(tags: [PlacedTag], opening: Int, closing: Int) {
  require are_pair(tags, opening, closing)
  claim tags[opening].side == :open and tags[closing].side == :close
  claim tags[opening].theme == tags[closing].theme
}

// Whatever other themes' tags stand in between, a mark ends at the next closing tag of its own.
pub proof fn other_themes_may_cross(tags: [PlacedTag], opening: Int, closing: Int) {
  require 0 <= opening < closing < tags.size
  require tags[opening].side == :open and tags[closing].side == :close
  require tags[opening].theme == tags[closing].theme
  require every at in opening + 1..closing { tags[at].theme != tags[opening].theme }
  claim are_pair(tags, opening, closing) and not is_never_closed(tags, opening)
}
