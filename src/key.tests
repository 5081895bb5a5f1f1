import ./helpers/maps { assumed, draw_map, draw_planned, small_survey }

test "the key gives each class its limits and a color of its own" {
  rows = draw_map(small_survey).page.key_rows()
  expect rows.map(row => "{row.title}: {row.limits}") == [
    "gravel: under -1",
    "very coarse sand: -1 to 0",
    "coarse sand: 0 to 1",
    "medium sand: 1 to 2",
    "fine sand: 2 to 3",
    "very fine sand: 3 to 4",
    "mud: 4 or more",
    "very well: under 0.35",
    "well: 0.35 to 0.5",
    "moderately well: 0.5 to 0.7",
    "moderately: 0.7 to 1",
    "poorly: 1 to 2",
    "very poorly: 2 to 4",
    "extremely poorly: 4 or more",
    "no sediment, or no usable sample: ",
  ]

  expect rows[..7].all(row => row.ring == "#ffffff") and rows[7..].all(row => row.disc == "#ffffff")
  expect Set.of(rows[..7].map(row => row.disc) + rows[7..].map(row => row.ring)).size == 15
}

test "the key explains the dashes" {
  expect draw_map(small_survey).page.key_words(mark => mark.is_dashed())
    == ["statistics partly assumed:", assumed]
}

test "the key explains the targets" {
  expect draw_planned().page.key_words(mark => mark.tag == "circle" and mark.is_target())
    == ["planned target, with its", "tolerance circle to scale"]
}

test "the key explains the rim of a short station" {
  expect draw_planned().page.key_words(mark => mark.is_rim())
    == ["orange rim: station is short", "of the grabs planned"]
}

test "the plan's key is below the chart, with two lines for each of its four marks" {
  below = draw_planned().page.elements.filter(element => element.origin.y > 700.0)
  expect below.count(element => element.tag == "text") == 8
}
