expect format(0) == "0:00"
expect format(-5) == "-0:05"
expect format(2310) == "38:30"
expect Hours.read("40") == Hours { minutes: 2400 }

test "hours read back as they're printed" (hours: Hours) { expect Hours.read("{hours}") == hours }

test "hours that are unclear or out of range are refused" {
  text = each("", "7.30", "7:3", "7:60", "7:", ":30", "-1", "1:00:00", "9223372036854775807")
  expect Hours.read(text) is none
}
