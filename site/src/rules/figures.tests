fn day_after(day: Date) -> Date {
  Date.of(day.year, day.month, day.day + 1)
    else Date.of(day.year, day.month + 1, 1)
    else Date.of(day.year + 1, 1, 1)
    else panic("it's long before 9999")
}

// The two years have a leap day between them.
test "for any start in two years, the dates are those found by counting days" {
  var start = Date { year: 2027, month: 1, day: 1 }
  while start.year < 2029 {
    typed = "{start.month}/{start.day}/{start.year}"
    var review = start, payday = start
    for _ in 0..90 { review = day_after(review) }

    // Her first half month ends, and then she waits for the 5th or the 20th.
    while payday.day != 15 and day_after(payday).day != 1 { payday = day_after(payday) }
    while payday.day is not 5 | 20 { payday = day_after(payday) }

    expect Figure.review_date.reading(typed) == long_date(review)
    expect Figure.first_payday.reading(typed) == long_date(payday)
    start = day_after(start)
  }
}
