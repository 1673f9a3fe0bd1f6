import unicode
import ./helpers { marked, named }

fn quoted(first: Str, second: Str) -> List<(Text, Credit, Bool)> {
  response = marked(first, second)
  find(response, named("p")).map(each => {
    (response.quote(each.span), each.credit, each.has_unclosed_mark)
  })
}

test "each passage says who marked it" {
  expect quoted(`{p>a<p} - {p>b<p} - c`, `{p/x>a<p/x} - b - {p>c<p}`)
    == [("a", :both, false), ("b", :first, false), ("c", :second, false)]
}

test "overlapping marks are quoted once" {
  expect quoted(`{p>a {p/x>b<p} c<p/x} d e`, `a b {p>c d<p} e`) == [("a b c d", :shared, false)]
}

test "marks that touch are one passage if a reader gave the theme to both sides" {
  ana = `{p>No spaces.<p} {p>Not one.<p}`
  expect quoted(ana, `{p>No spaces.<p} Not one.`) == [("No spaces. Not one.", :shared, false)]
}

type Marker = nobody | ana | ben | both

fn copy_of(reader: Marker, markers: [Marker], theme: Str) -> Text {
  markers
    .map(who => if who == reader or who == :both { "\{{theme}>a<{theme}}" } else { "a" })
    .join(" ")
}

// Generated responses seldom have marks that touch, so this tries every way to mark five words.
test "a passage is cut just where it passes from one reader alone to the other" {
  markers = List.filled_by(5, _ => each(Marker.all))
  var expected = List<List<Marker>>()
  for at, who in markers {
    if who == :nobody { continue }

    before = markers.get(at - 1) else :nobody
    if (before, who) is (:nobody, _) | (:ana, :ben) | (:ben, :ana) { expected.push([]) }
    expected[expected.size - 1].push(who)
  }

  found = find(marked(copy_of(:ana, markers, "p"), copy_of(:ben, markers, "p/x")), named("p"))
  expect found.map(each => copy markers[each.span.start..each.span.end]) == expected
  expect found.map(each => each.credit is :both | :shared) == expected.map(run => run.has(:both))
}

test "an unclosed mark is quoted, and flagged" {
  expect quoted("a b\n\nc", "a \{p>b\n\nc") == [("b", :second, true)]
}

test "a quotation that begins after a dash or a Chinese word keeps its sign or bracket" {
  (before, passage) = each(
    ("the fee—", "$500 a year"),
    ("it's cold—", "-5 degrees"),
    ("it's near—", ".5 miles"),
    ("it's near—", "½ mile"),
    ("it's near…", "<5 minutes"),
    ("he said—", "“no towers”"),
    ("温度", "-5度"),
    ("他说", "「停车」"),
  )
  expect quoted("{before}\{p>{passage}<p}", before + passage) == [(passage, :first, false)]
}

fn characters_in(properties: [Str]) -> List<Char> {
  var found = List<Char>()
  for property in properties {
    ranges = unicode.property_ranges(property) else panic("a test names a real property")
    for range in ranges.chunks(2) {
      for code in range[0]..=range[1] {
        found.push(Char.of(u32(code)) else panic("no surrogates are asked for"))
      }
    }
  }

  found
}

fn expect_quoted_whole(before: Str, passage: Str, after: Str) {
  expect quoted("{before}\{p>{passage}<p}{after}", "{before}{passage}{after}")
    == [("{passage}", :first, false)]
}

test "a passage may begin with any symbol or opening bracket, wherever a word has ended" {
  before = each("a ", "a—", "a…”", "停", "停。")
  word = each("5", "停", " 5")
  for c in characters_in(["S", "No", "Ps", "Pi"]) + "-–#*§¿".char_list() {
    expect_quoted_whole(before, "{c}{word}", "")
  }
}

test "a passage may end with any symbol or closing punctuation, wherever a word then begins" {
  word = each("5", "a…", "停")
  after = each(" a", "停", "「停」")
  for c in characters_in(["S", "No", "M", "Pe", "Pf", "Pd", "Po"]) {
    expect_quoted_whole("", "{word}{c}", after)
  }
}

// Ana marks the text before a divider and Ben the text after it, so they have nothing in common.
fn expect_no_word_shared(before: Str, divider: Str, after: Str) {
  ana = "\{p>{before}<p}{divider}{after}"
  ben = "{before}{divider}\{p>{after}<p}"
  expect quoted(ana, ben) == [("{before}{divider}", :first, false), ("{after}", :second, false)]
}

table Divider | text: Str {
  long_dash   | "—"
  bar         | "―"
  hyphens     | "--"
  more_dashes | "---"
  ellipsis    | "…"
  full_stops  | "..."
  more_stops  | "...."
  wide_stop   | "。"
  wide_comma  | "、"
}

fn letters_and_digits(drawn: [Char]) -> Text {
  drawn.filter(c => unicode.is_letter(c) or unicode.is_digit(c)).map(c => "{c}").join("")
}

test "marks on opposite sides of a divider share no word" (
  before: List<Char>,
  dividers: List<Divider>,
  after: List<Char>,
) {
  expect_no_word_shared(
    letters_and_digits(before) + each("a", "5", "停"),
    dividers.map(divider => divider.text).join("") + each(Divider.all).text,
    each("a", "5", "停") + letters_and_digits(after),
  )
}

// Unicode's script extensions have the letters that several scripts share, too.
test "every Chinese or Japanese letter is a word, even beside a figure" {
  for c in characters_in([each("scx=Han", "scx=Hiragana", "scx=Katakana")]) {
    if not unicode.is_letter(c) { continue }

    expect marked("5{c}5", "5{c}5").first.words.map(word => word.text) == ["5", "{c}", "5"]
  }
}
