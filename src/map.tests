import ./helpers/maps { draw_map, draw_planned, small_survey }

test "the chart and the key are all on the page" {
  drawn = if each(false, true) { draw_planned() } else { draw_map(small_survey) }
  all = drawn.page.elements
  (width, height) = (all[0].length("width"), all[0].length("height"))
  expect all[0].get("viewBox") == "0 0 {width} {height}"
  for element in all.filter(element => ["circle", "rect", "text"].has(element.tag)) {
    expect 0.0 < element.center().x < width and 0.0 < element.center().y < height
  }
}

test "the heading counts the grabs, and speaks of those left off only if there are any" {
  expect draw_map("A1,A,0,0,0,9,b").page.text.contains(">1 of 1 grab placed. Positions")
  expect draw_map(small_survey).page.text
    .contains(">4 of 5 grabs placed. The table lists the 1 left off. ")
}

test "a line under the title says how many planned stations are complete" {
  expect draw_planned().page.heading()[2..] == ["1 of 4 planned stations complete."]
  expect draw_map(small_survey, plan_rows: "").page.heading()[2..]
    == ["0 of 0 planned stations complete."]
}

test "without a plan, the map has no trace of one" {
  page = draw_map(small_survey).page
  expect not ["plan", "target", "short", "complete"].any(word => page.text.contains(word))
  expect page.heading().size == 2
}
