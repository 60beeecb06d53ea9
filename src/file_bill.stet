// Bills the text of a timers file, and applies its write-downs.
import time { Date }
import ./billing
import ./bills { Bill }
import ./phrases { BadLine }
import ./terms { Practice }
import ./timers_file
import ./words
import ./write_downs { Problem }

fn advice_for(problem: Problem, date: Date) -> Text {
  match problem {
    :no_such_entry => "{words.date(date)} has no entry for that task. Check the date and the names."
    :already_written_down => "That entry already has a write-down or No charge line. Keep only one."
    :above_fee(fee) => "That is more than the entry's fee, which is {words.money(fee)}."
  }
}

// A write-down that doesn't fit its entry is reported before a line that can't be read, since the
// reader only returns those above that line.
pub fn read_bill(text: Str, practice: Practice) -> Bill {
  file = timers_file.read_with_write_downs(text, practice)
  full = billing.bill(practice, file.timers) catch _ {
    panic("the reader refuses an unknown client")
  }

  lowered = write_downs.apply(full, file.write_downs) catch bad {
    advice = advice_for(bad.problem, file.write_downs[bad.index].date)
    fail BadLine { number: file.line_numbers[bad.index], advice }
  }

  if file.unreadable is some(mistake) { fail mistake }
  lowered
}
