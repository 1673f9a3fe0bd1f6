import ./helpers { consulted, named }

test "the themes include those that were only used through a subtheme" {
  expect used_in(consulted([(`{z>a<z}`, `{b/c>a`), (`{Z>b<z}`, "b")]).responses)
    == [named("b"), named("b/c"), named("z")]
}
