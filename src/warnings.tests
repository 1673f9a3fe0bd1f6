import ./helpers { consulted }

test "each slip gets a warning" {
  expect about(consulted([("a<y}\n\{x>b", `a {z><z}b`)])) == [
    `ana/1.txt:1: <y} closes no mark, and is ignored`,
    `ana/1.txt:2: {x> is never closed, so it ends with its paragraph`,
    `ben/1.txt:1: {z> marks no words, and is ignored`,
  ]
}
