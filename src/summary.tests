import ./comparison { compare }

const offered: List<Text> = ["airy", "bold", "heavy", "lonely", "raw", "still", "warm"]

fn rows(comparisons: [Comparison]) -> List<Text> {
  word_records(comparisons).map(it => "{it.word} {it.meant} {it.came_across} {it.unprompted}")
}

test "a word is seen unprompted only if at least half of the choosers picked it" {
  var chosen: List<List<Text>> = [
    ["airy", "lonely", "raw"],
    ["airy", "lonely", "still"],
    ["airy", "bold", "still"],
    ["airy", "bold", "warm"],
  ]

  sealed: List<Text> = ["airy", "bold", "heavy"]
  expect rows([compare(offered, sealed, chosen)])
    == ["airy 1 1 0", "bold 1 1 0", "heavy 1 0 0", "lonely 0 0 1", "still 0 0 1"]

  // Two of five is less than half.
  chosen.push(["airy", "bold", "heavy"])
  expect rows([compare(offered, sealed, chosen)]) == ["airy 1 1 0", "bold 1 1 0", "heavy 1 0 0"]
}

test "a painting for which nobody chose adds nothing" {
  expect rows([]).is_empty() and rows([compare(offered, ["airy", "bold", "heavy"], [])]).is_empty()
}
