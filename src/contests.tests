// Each contest is written as its declarations, best first, with a `!` after one that doesn't agree.
fn chosen(written: [Text], candidates: Str) -> Text {
  contests = written.map(line => line.words()
    .map(word => Entrant { declaration: Int(word[0] - '0'), agrees: not word.ends_with("!") }))
  deleted = choose_deletions(contests, List.filled_by(10, index => candidates.contains("{index}")))
  List.filled_by(10, index => index).filter(index => deleted[index]).map(n => "{n}").join(" ")
}

test "a declaration stays if nothing that agrees would take its place" {
  expect chosen(["0", "1 2!", "3 2"], "0 1 3") == "3"
}

test "a run of declarations that agree can go together, if the last one stays" {
  expect chosen(["1 0", "2 1 0"], "1 2") == "1 2"
  expect chosen(["0", "1 0", "2 1 0"], "0 1 2") == "1 2"
}

test "of two declarations that can't both be deleted, the earlier is chosen" {
  expect chosen(["1 0", "2 1 0!"], "1 2") == "1"
  expect chosen(["2 0", "1 2 0!"], "1 2") == "1"
}

test "a declaration that can only be deleted after a later one is tried again" {
  expect chosen(["1 2! 0", "2 0", "3"], "1 2 3") == "1 2"
}

test "two declarations that can only be deleted together are both chosen" {
  expect chosen(["1 2! 0", "2 1! 0"], "1 2") == "1 2"
}
