import ./support/readers { read_entries }

test "an entry has a sail number, a handicap and perhaps a name" {
  expect read_entries("sail,name,helm,handicap\nGBR 7,Tern,Ann,0.953\n12,,Bo,1\n").boats == [
    Boat { sail: "GBR 7", name: "Tern", handicap: 0.953 },
    Boat { sail: "12", name: "", handicap: 1 },
  ]
}

test "a boat can't be entered twice, even in another case" {
  expect read_entries("sail,handicap\nGBR 7,1\ngbr 7,1\n") fails BadLine {
    line: 3,
    message: "gbr 7 is already entered, on line 2",
  }
}

test "a handicap is refused, and not rounded or clamped" {
  handicap = each("", "0", "-1", "fast", "1.0000001", "10000", "99999999999999999999", "\"1,05\"")
  expect read_entries("sail,handicap\n7,{handicap}\n") fails BadLine { line: 2, .. }
}

test "a series needs a boat" {
  expect read_entries("sail,handicap\n") fails BadLine { line: 1, .. }
}
