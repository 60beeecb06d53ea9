import ./billing
import ./bills { Bill }
import ./narration
import ./samples { acme_and_baker, at, drafting, january, timer }
import ./sheets { DrawnPractice, Sheet, day_of, practice_of, timers_of }
import ./timers { Timer }
import ./write_downs { Reduction, WriteDown }

fn for_acme(timers: [Timer], acme: Terms = Terms { rate: 300 }) -> List<Text> {
  practice = acme_and_baker(acme)
  choice = choices.choose(practice, "Acme", january(1), january(31))
  write(billing.bill(practice, timers).entries, choice).lines().map(line => Text(line))
}

test "matters are alphabetical, whatever their capitals and accents" {
  matters = ["Zoning", "\u{c9}tude", "Exit", "estate", "Etude"]
  timers =
    List.filled_by(5, n => timer(Task { ..drafting, matter: matters[n] }, at(9 + n), at(10 + n)))
  expect for_acme(timers)
      .filter_map(line => line.strip_suffix(" comes to 300 dollars, for 1.0 hours."))
    == ["estate", "Etude", "\u{c9}tude", "Exit", "Zoning"]
}

test "a fee of zero is no charge, even with no write-down" {
  expect for_acme([timer(drafting, at(20), at(21))], Terms {
    rate: 0,
    after_hours_percent: 150,
  })[1..]
    == [
      "The rate is 0 dollars an hour.",
      "The total is 0 dollars, for 1.0 hours.",
      "",
      "Merger comes to 0 dollars, for 1.0 hours.",
      "January 4, 2027. Work: drafting. 1.0 hours. It bills 1.0 hours after hours at 150 percent of the rate. No charge.",
    ]
}

test "after-hours work at the ordinary rate isn't mentioned" {
  expect for_acme([timer(drafting, at(20), at(21))]).last()
    == "January 4, 2027. Work: drafting. 1.0 hours. The fee is 300 dollars."
}

// Each cut is for the entry at its position, and takes that many cents, or else the whole fee.
fn with_cuts(bill: Bill, cuts: [u16?]) -> Bill {
  var all = List<WriteDown>()
  for index, entry in bill.entries {
    cents = (cuts.get(index) else none) else continue
    amount = Dollars.units(Int(cents))
    all.push(WriteDown {
      date: entry.tally.date,
      task: entry.tally.task,
      amount: if amount <= entry.charge.fee { Reduction.of(amount) } else { none },
    })
  }

  write_downs.apply(bill, all)
}

// Adds up the money that's written between `before` and `after`, on each line that has it.
fn cents_said(text: Str, before: Str, after: Str) -> Int {
  text.lines().sum(line => {
    (_, some(rest)) = line.cut_text(before) else return 0
    said = rest.cut_text(after).0.replace(",", "")
    match said.words().list()[..] {
      [dollars, _, "and", cents, _] => number(dollars) * 100 + number(cents)
      [dollars, "dollar" | "dollars"] => number(dollars) * 100
      [cents, "cent" | "cents"] => number(cents)
      else => panic("that's money")
    }
  })
}

fn number(digits: Str) -> Int { digits.to_int() else panic("that's a number") }

test "however the days are divided, the statements add up to the whole bill" (
  sheet: Sheet,
  drawn: DrawnPractice,
  cuts: List<u16?>,
  ends_period: [Bool; 4],
) {
  practice = practice_of(drawn)
  bill = with_cuts(billing.bill(practice, timers_of(sheet, drawn.place)), cuts)
  var sent = "", first = 0
  for last in 0..=4 {
    if last < 4 and not ends_period[last] { continue }
    for client, _ in practice.clients {
      choice =
        choices.choose(practice, client, day_of(first, drawn.place), day_of(last, drawn.place))
      sent.add(write(bill.entries, choice))
    }

    first = last + 1
  }

  whole = bill.entries.sum(entry => entry.charge.fee.units)
  expect cents_said(narration.read_aloud(bill, practice.zone), "The total is ", ", for") == whole
  expect cents_said(sent, "The total is ", ", for") == whole
  expect cents_said(sent, " comes to ", ", for") == whole
  expect cents_said(sent, "The fee is ", ".") == whole
}

test "a statement never names another client, or its matters or work" (
  sheet: Sheet,
  drawn: DrawnPractice,
  cuts: List<u16?>,
) {
  practice = practice_of(drawn)
  var all = timers_of(sheet, drawn.place)
  for edit one in all {
    if one.task.client == "Baker" {
      one.task.matter.add(" secret")
      one.task.description.add(" secret")
    }
  }

  bill = with_cuts(billing.bill(practice, all), cuts)
  choice = choices.choose(practice, "acme", day_of(0, drawn.place), day_of(4, drawn.place))
  sent = write(bill.entries, choice)
  expect not sent.contains("Baker") and not sent.contains("secret")
}
