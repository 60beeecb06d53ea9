test "every setting is read, and each client starts from the defaults" {
  practice = read("""
    Time zone: america/new york
    Longest timer: 10 hours

    Client: Acme,  Inc.
    Rate: 312.50 Dollars
    INCREMENT: 0.25 hours
    Rounding: Nearest
    Daily cap: 7 hours and 30 minutes
    Travel: 50%
    After hours: 150 percent
    Working days: Sunday to Tuesday, Thursday
    Office hours: 8:30 AM to midnight
    Minimum  Call: 0.2 hours

    Client: Baker
    Rate: 200
    """)
  expect practice.zone.offset_at(Moment.epoch()).seconds == -5 * 3600
  expect practice.longest_timer == 600
  expect practice.clients["Acme, Inc."] == Terms {
    rate: 312.50,
    increment: 15,
    rounding: :nearest,
    daily_cap: 450,
    travel_percent: 50,
    after_hours_percent: 150,
    office_hours: OfficeHours {
      opens: 510,
      closes: 1440,
      days: [true, true, false, true, false, false, true],
    },
    minimum_call: 12,
  }

  expect practice.clients["Baker"] == Terms { rate: 200 }
}

test "what's left out is as README.md says" {
  practice = read("Time zone: UTC\nClient: Acme\nRate: 300")
  expect practice.longest_timer == 480
  expect practice.clients["Acme"] == Terms {
    rate: 300,
    increment: 6,
    rounding: :up,
    daily_cap: none,
    travel_percent: 100,
    after_hours_percent: 100,
    office_hours: OfficeHours {
      opens: 540,
      closes: 1020,
      days: [true, true, true, true, true, false, false],
    },
    minimum_call: none,
  }
}

test "a bad term is refused, with its line" {
  line = each(
    "Rate: -1",
    "Rate: 1000000.01",
    "Rate: 1.005",
    "Increment: 0 minutes",
    "Increment: 25 hours",
    "Minimum call: 0 minutes",
    "Minimum call: 24 hours and 1 minute",
    "Minimum call: 12",
    "Rounding: sideways",
    "Daily cap: 8",
    "Travel: half",
    "Travel: 10001 percent",
    "Office hours: 5 PM to 9 AM",
    "Office hours: 9 AM",
    "Working days: Mon",
    "Time zone: UTC",
    "Dayly cap: 8 hours",
    "Rate 300",
    "Client: ACME",
    "Client: A; B",
    "Client:",
  )
  expect read("Time zone: UTC\nClient: Acme\n{line}\nRate: 1") fails BadLine { number: 3, .. }
}

test "a missing, repeated or misplaced line is refused" {
  expect read("Client: Acme\nRate: 1") fails BadLine { number: 1, .. }
  expect read("Time zone: Mars") fails BadLine { number: 1, .. }
  expect read("Time zone: UTC\nRate: 1") fails BadLine {
    number: 2,
    advice: "Put the rate line after its client's name.",
  }

  expect read("Time zone: UTC\nClient: Acme\nClient: Baker\nRate: 1") fails BadLine {
    number: 2,
    advice: "This client needs a line like Rate: 300 dollars.",
  }

  expect read("Time zone: UTC\nClient: Acme\nRate: 1\nRate: 2") fails BadLine {
    number: 4,
    advice: "There is already a line for rate.",
  }
}

test "a minimum call can be from a minute to a day, once for each client" {
  acme = "Time zone: UTC\nClient: Acme\nRate: 1\nMinimum call:"
  expect read("{acme} 1 minute").clients["Acme"].minimum_call == 1
  expect read("{acme} 24 hours").clients["Acme"].minimum_call == 1440
  expect read("{acme} 6 minutes\nMinimum call: 6 minutes") fails BadLine { number: 5, .. }
  expect read("Time zone: UTC\nMinimum call: 6 minutes") fails BadLine { number: 2, .. }
}

test "any value is read or refused, without a panic" (setting: Setting, value: Text) {
  client = if setting.is_for_client { "Client: Acme\n" } else { "" }
  _ = read("{client}{setting.label}: {value}") catch _ { return }
}
