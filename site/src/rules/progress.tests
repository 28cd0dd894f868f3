test "what's kept is read as it was written" {
  kept = `{"telling":"second","twist":"counterclockwise","meetings":6,"is_rising":true}`
  expect read(kept)
    == Progress { telling: :second, twist: :counterclockwise, meetings: 6, is_rising: true }
  expect read(`{"telling":"third","meetings":0,"is_rising":false}`) == start_of(:third)
}

test "a changed order is read, and a story that was kept without one has the usual order" {
  kept = `{"telling":"first","twist":"clockwise","meetings":7,"is_rising":false}`
  expect read(kept).meetings == 7 and read(kept).swaps == [false, false, false, false]
  changed = read(kept.replace("}", `,"swaps":[false,true,false,false]}`))
  expect changed == Progress { ..read(kept), swaps: [false, true, false, false] }
}

test "an order that's unreadable, or changed where nothing has been sought, is impossible" {
  (meetings, is_rising, swaps) = each(
    (2, false, "[true,false,false,false]"),
    (3, true, "[true,false,false,false]"),
    (11, false, "[true,false,false,true]"),
    (21, false, "[true,false,false]"),
    (21, false, "[false,false,false,false,true]"),
  )
  usual = json.encode(Progress { telling: :second, twist: :clockwise, meetings, is_rising })
  expect read(usual).meetings == meetings
  expect read(usual.replace("[false,false,false,false]", swaps)) == start_of(:first)
}

test "what's missing, unreadable or impossible is read as the first telling's start" {
  expect read(none) == start_of(:first)
  kept = each(
    "",
    "nonsense",
    `{"telling":"second"}`,
    `{"telling":"fourth","twist":"clockwise","meetings":1,"is_rising":false}`,
    `{"telling":"second","twist":"clockwise","meetings":22,"is_rising":false}`,
    `{"telling":"second","twist":"clockwise","meetings":-1,"is_rising":false}`,
    `{"telling":"second","twist":"sideways","meetings":1,"is_rising":false}`,
    `{"telling":"second","meetings":1,"is_rising":false}`,
    `{"telling":"second","twist":"clockwise","meetings":0,"is_rising":true}`,
    `{"telling":"second","twist":"clockwise","meetings":4,"is_rising":true}`,
  )
  expect read(kept) == start_of(:first)
}
