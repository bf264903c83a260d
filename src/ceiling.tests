import ./desk { fit, hall, typing }

test "the report says what ceiling the case needs, and with the screen it warns of a lower one" {
  (tall, deep) = ("a1180\t2400\r", "a\t2000\t450\r")
  (keys, verdict): (Text, Str) = each(
    (hall(), "Needs a ceiling of 2380."),
    (hall() + fit(ceiling: "2379.9"), "WON'T STAND UP: needs a ceiling of 2380, and has 2379.9."),
    (tall, "Needs a ceiling of 2422.6."),
    (tall + fit(ceiling: "2400"), "WON'T STAND UP: needs a ceiling of 2422.6, and has 2400."),
    (
      tall + fit(back: "18", ceiling: "2422.5"),
      "WON'T STAND UP: needs a ceiling of 2422.6, and has 2422.5.",
    ),
    (
      tall + fit(top_gap: "22", ceiling: "2400"),
      "WON'T STAND UP: needs a ceiling of 2400.8, and has 2400.",
    ),
    (tall + fit(top_gap: "23", ceiling: "2400"), "Needs a ceiling of 2399.8."),
    (deep + fit(ceiling: "2050"), "Needs a ceiling of 2050."),
    (deep + fit(ceiling: "2049.9"), "WON'T STAND UP: needs a ceiling of 2050, and has 2049.9."),
    ("a\t100000\t100000\r", "Needs a ceiling of 141421.4."),
  )

  desk = typing(keys)
  expect desk.report().lines().filter(line => line.contains("ceiling")) == [verdict]
  expect desk.screen.contains(verdict) == verdict.starts_with("WON'T")
}

test "the warning of a low ceiling stays whatever is selected, and beside a refusal" {
  keys = fit(ceiling: "2100") + each("", "\t", "\t\t", "3", "Wd")
  expect typing(keys).screen.contains("WON'T STAND UP")
}
