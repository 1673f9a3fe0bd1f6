// These are the examples in the module's comments. src/tokens.tests has more, in whole lines.
test "a run is cut where each example shows a bar" {
  example = each("—cars", "cars—|and", "停|5", "bus|「停」", "“cars…”|and", "fee—|$500", "的|👍|树")
  expect split_run(example.replace("|", "")).join("|") == example
}
