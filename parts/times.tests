test "the moments are the times of changes, and the first and last that were recorded" {
  tracks = [
    Track("a", [(0, :unknown), (7, :on), (8, :on), (20, :on)]),
    Track("b", [(7, :off), (3, :on)]),
  ]

  lanes = tracks.map(track => Lane(track))
  expect moments(lanes, [Window { start: 0, end: 20 }], bounds(tracks)) == [0, 3, 7, 20]
  expect moments(lanes, [Window { start: 4, end: 7 }], [5]) == [5, 7]
  expect bounds([Track("empty")]).is_empty()
}
