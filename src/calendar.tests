import ./samples { cover, date, usual_setup }

fn first_day_of(ready: Str?, deadline: Str, days_early: orders.DaysEarly?) -> Date? {
  job = Job { ..cover("A", 1), ready: ready.map(date), deadline: date(deadline) }
  first_day(job, Setup { ..usual_setup, days_early })
}

test "the first day is the later of the artwork's and the earliest that's allowed" {
  expect first_day_of(none, "2027-03-01", none) is none
  expect first_day_of("2027-01-05", "2027-03-01", none) == date("2027-01-05")
  expect first_day_of(none, "2027-03-01", 30) == date("2027-01-30")
  expect first_day_of(none, "2028-03-01", 30) == date("2028-01-31")
  expect first_day_of("2027-01-29", "2027-03-01", 30) == date("2027-01-30")
  expect first_day_of("2027-01-31", "2027-03-01", 30) == date("2027-01-31")
  expect first_day_of(none, "9999-12-31", 0) == date("9999-12-31")
}

test "no first day is before the earliest date" {
  expect first_day_of(none, "0000-02-01", 3650) == date("0000-01-01")
}

test "each day takes every job that may be printed on the earliest deadline that's left" {
  jobs = [9, 1, 4, 5, 8, 20].map(day => cover("{day}", 1, day))
  days = cut_by_day(jobs, Setup { ..usual_setup, days_early: 3 })
  expect days.map(day => day.map(job => job.title).join("+")) == ["1+4", "5+8", "9", "20"]
}
