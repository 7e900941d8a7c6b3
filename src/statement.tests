fn parse(text: Str) -> Statement { parse_all(text)[0] }

test "comments, blank lines, CR LF and a byte-order mark are skipped" {
  statements = parse_all("\u{feff}# Porch\r\n\r\n  glow base\tcolor=#ff8800,red # dim=1\r\n")
  expect statements.size == 1
  expect statements[0].line == 3 and statements[0].kind == "glow"
  expect statements[0].name() == "base"
  expect statements[0].list("color") == ["#ff8800", "red"]
  expect not statements[0].has("dim")
}

test "a word that isn't a setting is refused" {
  text = each("hook a b", "hook a at=1, 2", "hook a at=", "hook =1", "hook at=1 at=2")
  expect parse_all("\n{text}") fails Mistake { line: some(2), .. }
}

test "a misspelled or missing setting is named" {
  statement = parse("hook a ta=1")
  expect statement.allow_only(["at"]) fails Mistake {
    message: "hook has no setting 'ta'. It takes at",
    ..,
  }

  expect statement.point("at") fails Mistake { message: "hook needs at=", .. }
}

test "a name is plain" {
  expect parse("hook façade-2_b").name() == "façade-2_b"
  expect parse("hook {each("", "2a", "-a", "a,b", "a\"", "<b>", "a\u{7}")}").name() fails Mistake {
    ..,
  }

  expect parse("show a").refuse_name() fails Mistake { .. }
}

test "a number is checked against its range" {
  expect parse("a n=2.5").number("n", 0) == 2.5
  expect parse("a").number("n", 0, fallback: 3) == 3
  expect parse("a n=-2").whole("n", -2, 2) == -2
  expect parse("a n=2.5").whole("n", 0) fails Mistake { .. }
  expect parse("a n=0.06").thousandths("n") == 60
  expect parse("a n=0.0004").thousandths("n") fails Mistake { .. }

  bad = parse("a n={each("-1", "1000001", "nan", "inf", "1e999", "3m")}")
  expect bad.number("n", 0, fallback: 3) fails Mistake { .. }
  expect bad.whole("n", 0, fallback: 3) fails Mistake { .. }
  expect bad.thousandths("n", fallback: 3) fails Mistake { .. }
}

test "a point is three numbers" {
  expect parse("a at=1,-2,0.5").point("at") == vec3(1.0, -2, 0.5)
  expect parse("a at={each("1,2", "1,2,3,4", "1,,3", "1,nan,3", "1,2,1e7")}")
    .point("at") fails Mistake { .. }
}
