import ./billing
import ./samples { at, drafting, january, research, timer, with_clients }

test "a client's name matches as in the files" {
  name = each("O\u{2019}Neil, Inc.", "o'neil, inc", " O'Neil,\u{a0} Inc.\u{200b} ")
  expect choose(with_clients(["Acme", "O\u{2019}Neil, Inc."]), name, none, none).client
    == "O\u{2019}Neil, Inc."
}

test "a client that's unknown, or could be either of two, is refused" {
  practice = with_clients(["Acme", "ACME"])
  expect choose(practice, each("Cole", "", "acme"), none, none) fails BadChoice { .. }
  expect choose(practice, "acme", none, none) fails BadChoice {
    advice: "The terms have more than one client named acme. Give the name as it is in the terms.",
  }

  expect choose(practice, "ACME", none, none).client == "ACME"
}

test "a period can be one day, but can't end before it begins" {
  expect choose(with_clients([]), none, january(5), january(5)).period.has(january(5))
  expect choose(with_clients([]), none, january(5), january(4)) fails BadChoice { .. }
}

// Acme's entries are for 6, 18 and 24 dollars, from January 4 to 6. Baker's is on January 5.
fn chosen_fees(client: Str?, from: Date?, to: Date?) -> List<terms.Dollars> {
  practice = with_clients(["Acme", "Baker"])
  bill = billing.bill(practice, [
    timer(drafting, at(23, 54), at(24, 30)),
    timer(research, at(24, 6), at(24, 18)),
    timer(drafting, at(57), at(57, 24)),
  ])
  choose(practice, client, from, to).narrow(bill.entries).map(entry => entry.charge.fee)
}

test "each choice narrows the entries, and both ends of a period count" {
  expect chosen_fees(none, none, none) == [6, 18, 12, 24]
  expect chosen_fees("Acme", none, none) == [6, 18, 24]
  expect chosen_fees(none, january(5), none) == [18, 12, 24]
  expect chosen_fees(none, none, january(5)) == [6, 18, 12]
  expect chosen_fees("Acme", january(5), january(5)) == [18]
  expect chosen_fees("Baker", january(6), none) == []
}
