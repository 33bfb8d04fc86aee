import ./pages { page_bytes }

test "the rows of gaps are all there, over several pages" {
  var listed = GapList(), expected = ""
  for count in 1..100 {
    time = "t".repeat(if count == 50 { page_bytes } else { 10 * count })
    listed.add(Gap { start: 5, end: 5 + count, first_time: time.bytes, last_time: ['u'] })
    expected.add("{time},u,{count}\n")
  }

  rows = listed.finish(none)
  expect rows.pages.size > 2 and rows.pages.flatten() == expected.bytes
}
