expect parse("Mills, ") == ["Mills"]
expect parse("Mills -- grist — owners") == ["Mills", "grist", "owners"]
expect parse("Our Town—A History") == ["Our Town—A History"]
expect parse("\{Léger -- and after;} -- b") == ["Léger -- and after;", "b"]
expect parse("Mills -- ,") fails Unreadable { why: "a heading is missing" }

test "braces have to come in pairs" {
  check_braces("\{a} and \{b}")
  expect check_braces(each("\{a", "a}", "}a\{", "\{\{a}}")) fails Unreadable { .. }
}

test "headings are filed word by word" {
  order = [
    "5th Street",
    "42nd Street",
    "Eagle Hotel",
    "Église",
    "elections",
    "MILLS",
    "MILLS -- saw",
    "Mills",
    "Mills -- grist",
    "Mills, Anne",
    "New York",
    "Newark",
    "Oak Hill",
    "O'Brien, Pat",
    "(Old) Mill",
    "\"Our Town\"",
    "Smith, John",
    "Smith (ship)",
    "Smith Brothers",
    "Smithers",
  ]
  expect in_filing_order(order.reversed().map(text => parse(text))).map(describe)
    == order.map(text => "{text}")
}
