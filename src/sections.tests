test "titles, fields and comments" {
  text =
    "\u{feff}# oven\r\n[ condition  Rolle #2 ] # wide\r\n\r\n dead  time = 3 s # measured\r\n[b]"
  expect parse(text) == [
    Section {
      line: 2,
      title: "condition Rolle #2",
      fields: [Field { line: 4, key: "dead time", value: "3 s" }],
    },
    Section { line: 5, title: "b" },
  ]
}

test "umlauts are read from UTF-8 or Latin-1" {
  expect parse("[dünn]")[0].title == "dünn"
  expect parse(['[', 'd', 0xfc, 'n', 'n', ']'])[0].title == "dünn"
}

test "no line is skipped" {
  (text, line, message) = each(
    ("gain = 1", 1, "gain: comes before the first [title]"),
    ("[a]\ngain 1", 2, "expected `key = value` or a [title]"),
    ("[a", 1, "expected a [title] on a line of its own"),
    ("[a] gain = 1", 1, "expected a [title] on a line of its own"),
    ("[a]\ngain = 1\nGain = 2", 3, "Gain: already given on line 2"),
  )

  expect parse(text) fails Mistake { line, message }
}

test "keys are found in any case, and unknown or missing ones are named" {
  section = parse("[a]\nGAIN = 1\nlag = 2")[0]
  expect section.need("gain").value == "1"
  expect section.need("lags") fails Mistake { line: 1, message: "[a] needs a line for lags" }
  expect section.allow_only(["gain", "lags"]) fails Mistake {
    line: 3,
    message: "lag: unknown in [a], which takes gain, lags",
  }
}

test "a comment ends with its line, however the line ends" {
  lines = ["[a] # first", "gain = 1 # measured", "# second", "[b]", "gain = 2"]

  // These are all of Unicode's mandatory line breaks (UAX #14).
  ending = each("\n", "\r\n", "\r", "\u{b}", "\u{c}", "\u{85}", "\u{2028}", "\u{2029}")
  expect parse(lines.join(ending)) == [
    Section { line: 1, title: "a", fields: [Field { line: 2, key: "gain", value: "1" }] },
    Section { line: 4, title: "b", fields: [Field { line: 5, key: "gain", value: "2" }] },
  ]
}

test "an older Windows editor's ellipsis doesn't end a comment" {
  ellipsis: List<u8> = [0x85]
  expect parse(concat(["[a] # was", ellipsis, " gain = 1"])) == [Section { line: 1, title: "a" }]
}
