fn shown(text: Str) -> List<Text> {
  rows_in(text).map(row => "{row.number}: {row.cells?.join("|") else "unreadable"}")
}

test "each row has its own separator, and blank rows keep their numbers" {
  expect shown("a, 16 ,b,\r\n\n \t\t\n,,\nBar, top\t24\t\tc\n\t8\n")
    == ["1: a|16|b|", "5: Bar, top|24||c", "6: |8"]
  expect shown("").is_empty()
}

test "a cell may be quoted as in CSV, and a quote elsewhere is only text" {
  expect shown(` "Bar, top" , 24, "a ""b""", 5" disk, "Big" one`)
    == [`1: Bar, top|24|a "b"|5" disk|"Big" one`]
  expect shown("\t\"a\"\t\t \"b\" \t") == ["1: |a||b|"]
  expect shown("\"Two\nlines\"\t8\nnext,9") == ["1: Two\nlines|8", "3: next|9"]
}

test "a quote that isn't closed doesn't swallow the rows after it" {
  expect shown("\"a, 8\nb, 9\n\"c\", 10\n\"d, 11")
    == ["1: unreadable", "2: b|9", "3: c|10", "4: unreadable"]
}

const pieces = ["a", "é", ",", "\"", " b", "\nc"]

test "what a spreadsheet writes is read back" (sheet: List<List<List<u8>>>, has_tabs: Bool) {
  var writer = csv.Writer.for_programs(if has_tabs { '\t' } else { ',' })
  var expected = List<List<Text>?>()
  for row in sheet {
    spelled = row.map(cell => "x" + cell.map(it => Text(pieces[it % pieces.size])).join(""))
    cells: List<Text> = ["name", "16"] + spelled
    expected.push(cells)
    writer.write_row(cells)
  }

  expect rows_in(writer.take_text()).map(row => copy row.cells) == expected
}

test "no text panics" (choices: List<u8>, extra: Text) {
  _ = rows_in(choices.map(it => "{Char("\"\",\t\n\r a"[it % 8])}").join("") + extra)
}
