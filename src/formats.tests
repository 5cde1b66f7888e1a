test "a date is read in its own form, with one digit or two for a day or a month" {
  (form, text) = each(
    (DateForm.year_first, "2027-01-05"),
    (DateForm.dotted, "05.01.2027"),
    (DateForm.dotted, "5.1.2027"),
    (DateForm.day_first, "5/01/2027"),
    (DateForm.month_first, "01/5/2027"),
  )

  expect form.parse(text) == time.Date.of(2027, 1, 5)
  expect form.parse(form.example) == time.Date.of(2027, 1, 31)
}

test "any other date is bad" {
  expect DateForm.day_first.parse(
    each(
      "2027-01-05",
      "5.1.2027",
      "5/1/27",
      "5/1/02027",
      "005/1/2027",
      "5/001/2027",
      "+5/1/2027",
      "5/ 1/2027",
      "5/1/+027",
      "/1/2027",
      "0/1/2027",
      "1/13/2027",
      "29/2/2027",
      "5/1/2027/",
      "5/1/2/27",
    )
  ) is none
  expect DateForm.year_first.parse(each("2027-1-5", "05/01/2027")) is none
}

fn expect_only_starts_are_unfinished(form: DateForm, text: Str) {
  for end in 1..=text.size { expect form.is_unfinished(text[..end]) == (end < text.size) }
}

test "a date reads back, and is unfinished wherever it's cut" (form: DateForm, date: time.Date) {
  expect form.parse(form.write(date)) == date
  expect_only_starts_are_unfinished(form, form.write(date))
  expect_only_starts_are_unfinished(:month_first, "{date.month}/{date.day}/{date.year.zero_pad(4)}")
}

test "a leap day is unfinished wherever it's cut, and an impossible day never is" {
  for year in 1904..2100 by 4 { expect_only_starts_are_unfinished(:dotted, "29.2.{year}") }
  expect not DateForm.dotted.is_unfinished(each("32", "30.2", "1.13.20", "5/1/20", "2027-01"))
}

test "headings match in any case" {
  expect is_same_heading("Qty", "QTY") and is_same_heading("Stück", "STÜCK")
  expect not is_same_heading("Stück", "Stuck") and not is_same_heading("sku", "s\u{212a}u")
}
