import ./helpers { marked, named }

fn quoted(first: Str, second: Str) -> List<(Text, Credit, Bool)> {
  response = marked(first, second)
  find(response, named("p")).map(each => {
    (response.quote(each.span), each.credit, each.has_unclosed_mark)
  })
}

test "each passage says who marked it" {
  expect quoted(`{p>a<p} - {p>b<p} - c`, `{p/x>a<p/x} - b - {p>c<p}`)
    == [("a", :both, false), ("b", :first, false), ("c", :second, false)]
}

test "overlapping marks are quoted once" {
  expect quoted(`{p>a {p/x>b<p} c<p/x} d e`, `a b {p>c d<p} e`) == [("a b c d", :shared, false)]
}

test "an unclosed mark is quoted, and flagged" {
  expect quoted("a b\n\nc", "a \{p>b\n\nc") == [("b", :second, true)]
}

test "a quotation that begins after a dash or a Chinese word keeps its sign or bracket" {
  (before, passage) = each(
    ("the fee—", "$500 a year"),
    ("it's cold—", "-5 degrees"),
    ("it's near—", ".5 miles"),
    ("it's near—", "½ mile"),
    ("it's near…", "<5 minutes"),
    ("he said—", "“no towers”"),
    ("温度", "-5度"),
    ("他说", "「停车」"),
  )
  expect quoted("{before}\{p>{passage}<p}", before + passage) == [(passage, :first, false)]
}
