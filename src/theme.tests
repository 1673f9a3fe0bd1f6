import ./helpers { direction_marks, named }

test "a name's case and spacing don't matter" {
  expect named("Street  Trees / SHADE") == named("street trees/shade")
  expect "{named("Street  Trees / SHADE")}" == "street trees/shade"
  expect named("Cafe\u{301}s") == named("caf\u{e9}s")
}

test "a name is read as if it had no direction marks" (before: Text, after: Text) {
  mark = each(direction_marks.char_list())
  (left, right) = each(("", ""), ("Cafe", "\u{301}"), ("a ", " b"), ("a/", "/b"))
  expect Theme.parse("{before}{left}{mark}{right}{after}{mark}")
    == Theme.parse(before + left + right + after)
}

test "a name with a blank part or a control character is refused" {
  expect Theme.parse(each("", " ", "/parking", "parking/", "a//b", "a/ /b", "a\u{1b}b")) is none
}

test "a theme includes itself and its subthemes, and nothing else" {
  expect named("park").includes(named(each("park", "park/dogs", "park/dogs/leashes")))
  expect not named("park").includes(named(each("parking", "shade", "shade/park")))
  expect not named("park/dogs").includes(named("park"))
}

test "a lineage runs from the main theme down" {
  expect named("a/b/c").lineage() == [named("a"), named("a/b"), named("a/b/c")]
}

test "subthemes sort directly after their theme" {
  expect named("park") < named("park/dogs") < named("park and ride")
}
