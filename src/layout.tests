fn wrapped(text: Str, width: Width) -> Text {
  rows_from(text, 0, 99, width).map(row => row.of(text)).join("|")
}

test "lines wrap after a space, or inside a word that's too long" {
  expect wrapped("one two three\n\nfour\n", 7) == "one two |three||four|"
  expect wrapped("a abcdefgh", 4) == "a |abcd|efgh"
  expect wrapped("日本語 é", 5) == "日本|語 é"
}

test "a column is found in a row, and never in the next one" {
  text = "one two three\n日本"
  expect offset_at(text, Span { start: 0, end: 8 }, 99) == 7
  expect offset_at(text, Span { start: 8, end: 13 }, 99) == 13
  expect offset_at(text, Span { start: 14, end: 20 }, 3) == 17
  expect column_of(text, Span { start: 14, end: 20 }, 17) == 2
}

test "the text scrolls only as far as the cursor needs" {
  text = "a\nb\nc\nd\ne"
  expect scroll(text, 0, 4, 9, 3) == 0
  expect scroll(text, 0, 8, 9, 3) == 4
  expect scroll(text, 4, 2, 9, 3) == 2
  expect scroll("a", 50, 1, 9, 3) == 0
}

test "rows fit, lose nothing, and are the same going up" (text: Text, extra: u8) {
  width = 4 + Int(extra % 8)
  rows = rows_from(text, 0, text.size, width)
  expect rows.map(row => row.of(text)).join("") == text.replace("\n", "")
  expect rows_from(text, text.size, -text.size, width).reversed() == rows
  for row in rows {
    expect column_of(text, row, row.end) <= width + 1 or unicode.grapheme_count(row.of(text)) == 1
  }
}
