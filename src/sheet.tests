table EmptyRow | text: Str {
  nothing      | ""
  space        | " "
  too_narrow   | ","
  full_width   | " ,\t,"
  too_wide     | ",,,,"
  quoted       | "\"\""
}

// Returns the line of each row, and its cells under a and b.
fn read_all(text: Str) -> List<(Int, Text, Text)> {
  var rows = Sheet.new(text, ["a", "b"]), found = List<(Int, Text, Text)>()
  while rows.next() {
    found.push((rows.mistake("").line, rows.cell("a"), rows.cell("b")))
  }

  found
}

// Each list holds the empty rows that come before a line, or after the last.
test "empty rows change nothing but the line numbers" (
  above_header: List<EmptyRow>,
  above_rows: List<List<EmptyRow>>,
  at_end: List<EmptyRow>,
) {
  var lines = above_header.map(row => Text(row.text)), expected = List<(Int, Text, Text)>()
  lines.push("a,other,b")
  for at, empty_rows in above_rows {
    lines.append(empty_rows.map(row => Text(row.text)))
    lines.push("a{at},,b{at}")
    expected.push((lines.size, "a{at}", "b{at}"))
  }

  lines.append(at_end.map(row => Text(row.text)))
  expect read_all(lines.join(each("\n", "\r\n"))) == expected
}

test "any other row has to be as wide as the header, or its cells may have shifted" {
  expect read_all("a,b,other\n{each("1", "1,2", "1,2,3,", "1,2,3,4", ",,,4")}\n") fails Mistake {
    line: 2,
    message: "a row has a different number of cells than the header",
  }
}

table Heading | text: Str {
  a           | "a"
  upper_a     | " A"
  b           | "b"
  flag        | "flag"
  upper_flag  | "Flag "
  unnamed     | ""
  space       | " "
}

// Each cell holds its column's position.
test "a header is refused just if a column that's read is missing or ambiguous" (
  before: List<Heading>,
  after: List<Heading>,
) {
  headings = before + [Heading.a] + after
  header = headings.map(heading => heading.text).join(",")
  text = "{header}\n{List.filled_by(headings.size, at => "{at}").join(",")}"

  if headings.count(heading => heading is :a | :upper_a) == 1
      and headings.count(heading => heading is :b) == 1
      and headings.find(:b) is some(b) {
    expect read_all(text) == [(2, "{before.size}", "{b}")]
  } else {
    expect read_all(text) fails Mistake { line: 1, .. }
  }
}

table Remark  | text: Str {
  nothing     | ""
  plain       | "calm"
  ditto       | `"`
  empty       | `""`
  quote       | `""""`
  after_comma | `", as above"`
  two_lines   | "\"shell,\n, then mud\""
}

type Column = first | middle | last

fn Column.row(self, a: Str, b: Str, remark: Str) -> Text {
  var cells: List<Text> = [a, b]
  cells.insert(Int(self), remark)
  cells.join(",")
}

test "whatever the remarks, each row is read as it was typed, or the first ditto mark is refused" (
  remarks: List<Remark>,
  column: Column,
) {
  var text = column.row("a", "b", "remarks"), typed = List<(Int, Text, Text)>()
  for at, remark in remarks {
    typed.push((text.count("\n") + 2, "a{at}", "b{at}"))
    text.add("\n" + column.row("a{at}", "b{at}", remark.text))
  }

  file = text.replace("\n", each("\n", "\r\n"))
  first = remarks.find(:ditto) else {
    expect read_all(file) == typed
    return
  }

  // A mark that's the file's last quote is refused as one that isn't closed.
  is_last = not remarks[first + 1..].any(remark => remark.text.has('"'))
  _ = read_all(file) catch e {
    expect e.line == typed[first].0
    expect e.message.contains(if is_last { "isn't closed" } else { "looks like a ditto mark" })
    return
  }

  panic("a ditto mark swallowed a row")
}

test "a ditto mark is refused at its row's first line, whatever else is wrong with the row" {
  (text, line) = each(
    ("a,b,\"\n1,2,\"\n3,4,5", 1),           // It's in the header.
    ("a,b\n1,2\n,\"\n,\"\n3,4", 3),         // All the row's cells are blank.
    ("a,b,c\n\",1,2\n3,4,\"\n", 2),         // The row is too narrow.
    ("a,b,c\n\"x\ny\",2,\"\n3,4,\"\n", 2),  // The mark is on the row's second line.
  )

  expect read_all(text) fails Mistake {
    line,
    message: "a quoted cell runs over several lines, and its opening quote looks like a ditto mark",
  }
}

test "a ditto mark that only doubled quotes follow is still called one" {
  expect read_all("a,c,b\n1,\",2\n3,\"\",4") fails Mistake {
    line: 2,
    message: "a quoted cell runs over several lines, and its opening quote looks like a ditto mark",
  }
}

test "the rule on ditto marks errs both ways, as README.md says" {
  expect read_all("a,b,c\n1,2,\"{each("\nmud", ", and\nmud")}\"") fails Mistake { line: 2, .. }
  expect read_all("a,b,c\n1,2,\"{each(" \nmud", " , and\nmud")}\"") == [(2, "1", "2")]
  expect read_all("a,b,c\n1,2,\"{each(" ", "ditto")}\n3,4,\"") == [(2, "1", "2")]
}
