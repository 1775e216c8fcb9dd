test "every offset is in one line, with the break at its end" {
  text = "é\n\nab\n"
  expect List.filled_by(text.size + 1, offset => "{at(text, offset)}").join("|")
    == "é|é|é||ab|ab|ab|"
  expect start(text, 5) == 4 and end(text, 5) == 6
}
