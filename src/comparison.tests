const offered: List<Text> = ["bold", "lonely", "raw", "restless", "still", "tender", "warm"]
const meant: List<Text> = ["lonely", "restless", "tender"]

fn shown(found: [Tally]) -> Text { found.map(it => "{it.word} {it.picks}").join(", ") }

// Compares the words of `count` classmates, of whom `picks` picked "tender".
fn tender_came_across(picks: Int, count: Int) -> Bool {
  chosen: List<List<Text>> =
    List.filled_by(count, i => ["bold", "raw", if i < picks { "tender" } else { "warm" }])
  compare(offered, meant, chosen).came_across.any(it => it.word == "tender")
}

expect tender_came_across(1, 1) and tender_came_across(1, 2) and tender_came_across(2, 4)
expect tender_came_across(2, 3) and not tender_came_across(1, 3)
expect tender_came_across(3, 5) and not tender_came_across(2, 5)
expect not tender_came_across(0, 1) and not tender_came_across(0, 0)

test "each list has its most picked words first, and ties in the list's order" {
  found = compare(offered, meant, [
    ["warm", "tender", "restless"],
    ["warm", "tender", "restless"],
    ["warm", "tender", "still"],
    ["lonely", "bold", "warm"],
  ])
  expect shown(found.came_across) == "tender 3, restless 2"
  expect shown(found.missed) == "lonely 1"
  expect shown(found.unprompted) == "warm 4, bold 1, still 1"
}
