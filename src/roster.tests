test "a roster is read as a spreadsheet saves it" {
  roster = read("\u{feff}team, name,short_name\r\nT1,\"Lee, Sang\",Lee\r\n,,\r\nGEN, 정지훈 ,\r\n")
  expect roster.columns == ["team", "name", "short_name"]
  expect roster.players.map(player => player.name()) == ["Lee, Sang", "정지훈"]
  expect roster.players[0].short_name() == "Lee"
  expect roster.players[1].short_name() is none
  expect roster.players[1].cell("team") == "GEN"
}

test "a blank row is skipped above the headings too, and whatever its length" {
  text =
    each(",\nname,short_name\nAnn,", "name,short_name\nAnn,\n  \n", "name,short_name\n,,,\nAnn,")
  expect read(text).players.map(player => player.name()) == ["Ann"]
}

type Spaces = Int where 0 <= it <= 2

// Each of `blanks` is the blank rows at one place, and each of those is its cells.
test "blank rows and spaces around cells change only the line numbers" (
  blanks: [List<List<Spaces>>; 4],
  around: Spaces,
) {
  rows = ["name,,short_name,,team", "Ann,,A,,T1", "Bo,,,,GEN"]
  margin = " ".repeat(around)
  var text = "", lines = List<Int>()
  for at, blank_rows in blanks {
    for cells in blank_rows {
      text.add("{cells.map(spaces => " ".repeat(spaces)).join(",")}\n")
    }

    if rows.get(at) is some(row) {
      text.add("{margin}{row.replace(",", "{margin},{margin}")}\n")
      lines.push(text.count("\n"))
    }
  }

  var expected = read(rows.join("\n"))
  expected.heading_line = lines[0]
  for at, edit player in expected.players { player.line = lines[at + 1] }
  expect read(text) == expected
}

test "a row with a cell too many or too few is refused at its own line" {
  expect read(",\nname,short_name\n \nAnn{each("", ",A,", ",A,T1")}") fails Mistake {
    line: 4,
    message: "a row has a different number of cells than the header",
  }
}

test "Korean letters are joined into syllables" {
  expect read("name,short_name\n\u{1112}\u{1161}\u{11ab},").players[0].name() == "한"
}

test "columns with no heading are allowed" {
  expect read("name,short_name{each(",,", ", , ")}\nAnn,,,").players.size == 1
}

test "a wrong roster is refused" {
  expect read("name,short name\nAnn,A") fails Mistake {
    line: 1,
    message: "the roster needs a column named short_name",
  }

  expect read("name,short_name\nAnn,A\n,B") fails Mistake {
    line: 3,
    message: "this player has no name",
  }

  expect read("name,short_name\n") fails Mistake { line: 1, message: "the roster has no players" }
  expect read(each("name,short_name\nAnn", "name,short_name\n\"Ann,A")) fails Mistake {
    line: 2,
    ..,
  }

  expect read(each("", "name,short_name, name\nAnn,A,Bo")) fails Mistake { line: 1, .. }
}
