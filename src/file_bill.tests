// The lines begin at line 2. Acme pays a dollar a minute.
import ./samples { acme_and_baker, drafting, with_clients }

fn monday_bill(lines: [Str]) -> Bill {
  read_bill("Date: 2027-01-04\n{lines.join("\n")}", with_clients(["Acme"]))
}

const an_hour: Str = "9 AM to 10 AM; Acme; Merger; work; drafting"
const too_much: Str = "Write down 60.01 dollars; Acme; Merger; work; drafting"
const zero: Str = "Write down 0 dollars; Acme; Merger; work; drafting"
const free: Str = "No charge; Acme; Merger; work; drafting"

test "a write-down can be above or below its timer, and never sets a spelling" {
  line = "{each("Write down 12.50 dollars", "WRITE  DOWN 12.5 Dollars", "write down 12.50")} ;"
    + " acme.; MERGER; Work; Drafting!"
  bill = if each(true, false) { monday_bill([line, an_hour]) } else { monday_bill([an_hour, line]) }
  expect bill.entries.map(entry => (entry.tally.task, entry.charge.fee)) == [(drafting, 47.50)]
}

test "a write-down is for the date that it's below, even if its timer began the day before" {
  night = "11 PM to 1 AM on 2027-01-05; Acme; Merger; work; drafting"
  expect monday_bill([night, "Date: 2027-01-05", free]).entries.map(entry => entry.charge.fee)
    == [60, 0]
  expect monday_bill([an_hour, "Date: 2027-01-05", free]) fails BadLine {
    number: 4,
    advice: "Tuesday, January 5, 2027 has no entry for that task. Check the date and the names.",
  }

  expect read_bill("{free}\nDate: 2027-01-04\n{an_hour}", acme_and_baker()) fails BadLine {
    number: 1,
    ..,
  }
}

test "a bad write-down is refused, with its line" {
  line = each(
    zero,
    too_much,
    "Write down -5 dollars; Acme; Merger; work; drafting",
    "Write down 0.001 dollars; Acme; Merger; work; drafting",
    "Write down 1,0 dollars; Acme; Merger; work; drafting",
    "Write down 99999999999999999999 dollars; Acme; Merger; work; drafting",
    "Write down; Acme; Merger; work; drafting",
    "No charge 5 dollars; Acme; Merger; work; drafting",
    "No charge; Cole; Merger; work; drafting",
    "No charge; Acme; Lease; work; drafting",
    "No charge; Acme; Merger; call; drafting",
    "No charge; Acme; Merger; nap; drafting",
    "No charge; Acme; Merger; work; reading",
    "No charge; Acme; Merger; work",
    "No charge; Acme; Merger; work; drafting; confirmed",
  )
  expect monday_bill([line, an_hour]) fails BadLine { number: 2, .. }
}

test "a missing name isn't taken for one that's only punctuation" {
  expect monday_bill([
    "9 AM to 10 AM; Acme; Merger; work; ?",
    "No charge; Acme; Merger; work;",
  ]) fails BadLine { number: 3, .. }
}

test "a timer that's set aside, or is under a minute, has no entry to write down" {
  times = each("9 AM onward", "9 AM to 9 AM")
  expect monday_bill(["{times}; Acme; Merger; work; drafting", free]) fails BadLine {
    number: 3,
    ..,
  }
}

test "a second line for an entry is the mistake, however it's spelled" {
  expect monday_bill([free, an_hour, "Write down 1; ACME; merger; work; drafting."]) fails BadLine {
    number: 4,
    advice: "That entry already has a write-down or No charge line. Keep only one.",
  }
}

test "of several mistakes, the first that can be known is reported" {
  expect monday_bill([too_much, zero, an_hour]) fails BadLine { number: 2, .. }
  expect monday_bill([zero, too_much, an_hour]) fails BadLine { number: 2, .. }
  expect monday_bill([free, zero, zero, an_hour]) fails BadLine { number: 3, .. }
  expect monday_bill([zero, "9 AM; Acme"]) fails BadLine { number: 2, .. }
  expect monday_bill([free, "9 AM; Acme"]) fails BadLine { number: 3, .. }
}

fn advice_on(line: Str) -> Text {
  _ = monday_bill([line]) catch mistake { return mistake.advice }
  panic("the line has a mistake")
}

test "a timer's mistakes are reported from left to right" {
  expect advice_on("soon; Cole; ; nap; ").starts_with("Begin with the times")
  expect advice_on("9 AM onward; Cole; ; nap; ") == "The terms have no client named Cole."
  expect advice_on("9 AM onward; Acme; ; nap; ") == "A timer needs both a matter and a description."
  expect advice_on("9 AM onward; Acme; Will; nap; ") == "The activity can be work, call or travel."
}

test "a write-down's missing name is reported first, and then the rest from left to right" {
  expect advice_on(each("Write down 0; Cole; ; nap; a", "Write down 0; Cole; Will; nap; "))
    == "A write-down needs both a matter and a description."
  expect advice_on("Write down 0; Cole; Will; nap; a").starts_with("The amount to write down")
  expect advice_on("No charge; Cole; Will; nap; a") == "The terms have no client named Cole."
  expect advice_on("No charge; Acme; Will; nap; a") == "The activity can be work, call or travel."
}

test "any amount is read or refused, without a panic" (noise: Text) {
  bill = monday_bill([an_hour, "Write down {noise}; Acme; Merger; work; drafting"]) catch _ {
    return
  }

  expect 0 <= bill.entries[0].charge.fee < 60
}
