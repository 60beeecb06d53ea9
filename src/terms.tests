import ./samples { plain }

fn billed(terms: Terms, minutes: Size, already: Size = 0) -> Int {
  terms.charge(Minutes { ordinary: minutes }, already).billed.total()
}

test "minutes are rounded to the client's increment, in its direction" {
  expect [0, 1, 6, 7].map(n => billed(plain, Size(n))) == [0, 6, 6, 12]
  nearest = Terms { ..plain, rounding: :nearest }
  expect [2, 3, 8, 9].map(n => billed(nearest, Size(n))) == [0, 6, 6, 12]
  expect [7, 8].map(n => billed(Terms { ..nearest, increment: 15 }, Size(n))) == [0, 15]
  expect [5, 6, 11].map(n => billed(Terms { ..plain, rounding: :down }, Size(n))) == [0, 6, 6]
}

test "the cap leaves room for whole increments only" {
  capped = Terms { ..plain, increment: 15, daily_cap: 100 }
  expect billed(capped, 200) == 90
  expect billed(capped, 20, already: 75) == 15
  expect billed(capped, 20, already: 90) == 0
}

test "a task that runs past closing time is rounded once, at the ordinary rate" {
  charge =
    Terms { ..plain, after_hours_percent: 150 }.charge(Minutes { ordinary: 7, after_hours: 2 }, 0)
  expect charge.billed == Minutes { ordinary: 10, after_hours: 2 }
  expect charge.fee == 65
}

test "a task that's wholly after hours is billed at that rate throughout" {
  expect Terms { ..plain, after_hours_percent: 150 }.charge(Minutes { after_hours: 2 }, 0).fee == 45
}

test "the cap takes after-hours minutes first" {
  terms = Terms { ..plain, after_hours_percent: 150, daily_cap: 60 }
  expect terms.charge(Minutes { ordinary: 50, after_hours: 30 }, 0).billed
    == Minutes { ordinary: 50, after_hours: 10 }
  expect terms.charge(Minutes { ordinary: 70, after_hours: 30 }, 0).billed
    == Minutes { ordinary: 60 }
}

test "the cap takes the minutes that rounding added before any real ones" {
  terms = Terms { ..plain, after_hours_percent: 150, daily_cap: 100 }
  expect terms.charge(Minutes { ordinary: 60, after_hours: 473 }, 0).billed
    == Minutes { ordinary: 60, after_hours: 36 }
}

test "travel is billed at its percentage, and unpaid time isn't billed" {
  expect Terms { ..plain, travel_percent: 50 }.charge(Minutes { travel: 58 }, 0).fee == 150
  unpaid = Terms { ..plain, travel_percent: 0, after_hours_percent: 0 }
  expect unpaid.charge(Minutes { travel: 58 }, 0).billed == Minutes {}
  expect unpaid.charge(Minutes { ordinary: 1, after_hours: 58 }, 0).billed
    == Minutes { ordinary: 6 }
}

test "a fee is rounded to the nearest cent" {
  expect Terms { rate: 100, increment: 1 }.charge(Minutes { ordinary: 1 }, 0).fee == 1.67
  expect Terms { rate: 0.30, increment: 1 }.charge(Minutes { ordinary: 1 }, 0).fee == 0.01
  expect Terms { rate: 0.29, increment: 1 }.charge(Minutes { ordinary: 1 }, 0).fee == 0
}

test "minutes that a minimum adds are rounded with the others" {
  expect plain.charge(Minutes { ordinary: 23 }, 0, made_up: 9).rounded == 36
  expect Terms { ..plain, rounding: :down }.charge(Minutes { ordinary: 3 }, 0, made_up: 7).rounded
    == 6
}

test "minutes that a minimum adds are only after hours if all the others are" {
  terms = Terms { ..plain, after_hours_percent: 150 }
  expect terms.charge(Minutes { ordinary: 2, after_hours: 3 }, 0, made_up: 7).billed
    == Minutes { ordinary: 9, after_hours: 3 }
  expect terms.charge(Minutes { after_hours: 5 }, 0, made_up: 7).billed
    == Minutes { after_hours: 12 }
}

test "rounding down and the cap take the minutes that a minimum added before any real ones" {
  late = Terms { ..plain, after_hours_percent: 150 }
  terms = each(Terms { ..late, rounding: :down }, Terms { ..late, daily_cap: 6 })
  expect terms.charge(Minutes { ordinary: 2, after_hours: 3 }, 0, made_up: 5).billed
    == Minutes { ordinary: 3, after_hours: 3 }
}
