expect place([1, 2, 3], 3, before: 1) == [3, 1, 2]
expect place([1, 2, 3], 1, before: 3) == [2, 1, 3]
expect place([1, 2, 3], 1, before: none) == [2, 3, 1]
expect place([1, 2], 9, before: 2) == [1, 9, 2]
expect place([1, 2], 1, before: each(1, 9)) is none

expect combine([5, 1], [4, 2]) == [5, 1, 4, 2]

test "only the positions that differ are written" {
  saved = [Slot { id: 7, position: 1 }, Slot { id: 8, position: 5 }]
  expect renumber([7, 9, 8], saved, moved: 9) == [Slot { id: 9, position: 2 }]
  expect renumber([8, 7], saved, moved: 8)
    == [Slot { id: 8, position: 1 }, Slot { id: 7, position: 2 }]
  expect renumber([8, 7], saved, moved: 7) == [Slot { id: 7, position: 6 }]
}
