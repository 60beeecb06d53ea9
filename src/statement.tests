import zone { Zone }
import ./billing { Practice }
import ./samples { at, drafting, january, timer }
import ./timers { Timer }

fn for_acme(timers: [Timer], acme: Terms = Terms { rate: 300 }) -> List<Text> {
  practice = Practice { zone: Zone.new_utc(), clients: Map.of_pairs<Text, Terms>([("Acme", acme)]) }
  choice = choices.choose(practice, "Acme", january(1), january(31))
  write(billing.bill(practice, timers).entries, choice).lines().map(line => Text(line))
}

test "matters are alphabetical, whatever their capitals and accents" {
  matters = ["Zoning", "\u{c9}tude", "Exit", "estate", "Etude"]
  timers =
    List.filled_by(5, n => timer(Task { ..drafting, matter: matters[n] }, at(9 + n), at(10 + n)))
  expect for_acme(timers)
      .filter_map(line => line.strip_suffix(" comes to 300 dollars, for 1.0 hours."))
    == ["estate", "Etude", "\u{c9}tude", "Exit", "Zoning"]
}

test "a fee of zero is no charge, even with no write-down" {
  expect for_acme([timer(drafting, at(20), at(21))], Terms {
    rate: 0,
    after_hours_percent: 150,
  })[1..]
    == [
      "The rate is 0 dollars an hour.",
      "The total is 0 dollars, for 1.0 hours.",
      "",
      "Merger comes to 0 dollars, for 1.0 hours.",
      "January 4, 2027. Work: drafting. 1.0 hours. It bills 1.0 hours after hours at 150 percent of the rate. No charge.",
    ]
}

test "after-hours work at the ordinary rate isn't mentioned" {
  expect for_acme([timer(drafting, at(20), at(21))]).last()
    == "January 4, 2027. Work: drafting. 1.0 hours. The fee is 300 dollars."
}
