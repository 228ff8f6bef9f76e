fn rest_of(line: Str) -> Text? { strip(line).map(rest => copy rest.utf8_lossy()) }

test "a time is skipped with one space, in any of its forms" {
  time = each("", "2027-01-07 ", "2027-13-45T")
    + each("09:15:02", "99:99:99")
    + each("", ".5", ",123", ".1234567890123456789012")
    + each("", "Z", "+01:00", "-05:00")
  written = each(time, "[{time}]")
  for rest in ["a NOOP", "", "\r", " )", "09:15:03 again"] {
    expect rest_of("{written} {rest}") == rest
  }

  expect rest_of(written) == "" and rest_of("{written}\r") == "\r"
}

test "other prefixes aren't times" {
  prefix = each(
    "",
    "9:15",
    "09:15",
    "9:15:02",
    "09:15:2",
    "09:15:023",
    "109:15:02",
    "09.15.02",
    "0x:15:02",
    "09:15:02.",
    "09:15:02,",
    "09:15:02.5.5",
    "09:15:02:5",
    "09:15:02:",
    "09:15:02\t",
    "09:15:02\r",
    "09:15:02z",
    "09:15:02+01",
    "09:15:02+0100",
    "09:15:02+1:00",
    "09:15:02Z+01:00",
    "09:15:02Z.5",
    "2027-01-07",
    "27-01-07 09:15:02",
    "2027/01/07 09:15:02",
    "2027-01-07  09:15:02",
    "2027-01-07t09:15:02",
    "2027-01-0709:15:02",
    "T09:15:02",
    " 09:15:02",
    "DEBUG 09:15:02",
    "[09:15:02",
    "09:15:02]",
    "[[09:15:02]]",
    "[09:15:02 ]",
    "[09:15:02]Z",
    "2027-01-07 [09:15:02]",
    "[]",
    "(09:15:02)",
  )
  expect rest_of(prefix + " a NOOP") is none
}

test "a time that runs into its line isn't skipped" {
  expect rest_of(each("09:15:02", "[09:15:02]") + each("* OK", "S: * OK", ")")) is none
}
