fn texts(rows: [List<Label>]) -> List<List<Text>> { rows.map(row => row.map(label => label.text)) }

test "a paragraph wraps at spaces, and a long word widens the card" {
  expect texts(paragraph(:heading, "The Hall of the Mountain King and Queen", "red"))
    == [["The Hall of the Mountain"], ["King and Queen"]]

  word = "W".repeat(40)
  wide = Card { shape: :rounded, outline: "red", rows: paragraph(:heading, word, "red") }
  expect texts(wide.rows) == [[word]] and wide.width() > 40 * 12
}

test "labels flow into rows in order, and all fit in the card" (names: List<Text>, style: Style) {
  rows = flow(names.map(text => Label { style, text, color: "red" }))
  expect texts(rows).flat_map(row => row) == names

  card = Card { shape: :chamfered, outline: "red", rows }
  expect rows.all(row => width_of(row) < card.width())
}

test "a name can't become markup" {
  card = Card {
    shape: :rounded,
    outline: "red",
    rows: paragraph(:heading, "</text> & \u{1}", "red"),
  }

  expect card.draw(Point { x: 0, y: 0 }).xml().contains(">&lt;/text&gt; &amp; \u{fffd}</text>")
}

test "a control character gets room for the mark that's drawn in its place" {
  char = each("\u{0}", "\u{1b}", "\u{7f}", "\u{9f}", "\u{fffd}", "\u{fffe}", "\u{ffff}")
  expect text_width(char.repeat(30), 10) >= 300
}

test "a wide letter gets at least the room that it takes in bold Arial" {
  (letter, hundredths) = each(("Ж", 91), ("Æ", 100), ("O", 78))
  expect text_width(letter, 100) >= hundredths
}
