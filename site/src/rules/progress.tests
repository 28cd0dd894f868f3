test "what's kept is read as it was written" {
  kept = `{"telling":"second","twist":"counterclockwise","meetings":6,"is_rising":true}`
  expect read(kept)
    == Progress { telling: :second, twist: :counterclockwise, meetings: 6, is_rising: true }
  expect read(`{"telling":"third","meetings":0,"is_rising":false}`) == start_of(:third)
}

test "what's missing, unreadable or impossible is read as the first telling's start" {
  expect read(none) == start_of(:first)
  kept = each(
    "",
    "nonsense",
    `{"telling":"second"}`,
    `{"telling":"fourth","twist":"clockwise","meetings":1,"is_rising":false}`,
    `{"telling":"second","twist":"clockwise","meetings":22,"is_rising":false}`,
    `{"telling":"second","twist":"clockwise","meetings":-1,"is_rising":false}`,
    `{"telling":"second","twist":"sideways","meetings":1,"is_rising":false}`,
    `{"telling":"second","meetings":1,"is_rising":false}`,
    `{"telling":"second","twist":"clockwise","meetings":0,"is_rising":true}`,
    `{"telling":"second","twist":"clockwise","meetings":4,"is_rising":true}`,
  )
  expect read(kept) == start_of(:first)
}
