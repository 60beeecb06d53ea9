// Runs the command on names that are spelled in several ways, or are blank.
import server/scenarios { CommandResult }
import ../main { csv_of, run_on }

test "a task that's spelled four ways is rounded once" with scenarios {
  timers = """
    Date: 2027-01-04
    9 AM to 9:01 AM; Acme; Estate; work; Jo's will
    9:01 AM to 9:02 AM; Acme; Estate; work; Jo\u{2019}s will
    9:02 AM to 9:03 AM; Acme; Estate; work; Jo's will.
    9:03 AM to 9:04 AM; Acme; Estate; work; Jo's\u{200b} will
    """
  expect run_on(timers) == CommandResult {
    stdout: """
      The total is 30 dollars, for 6 minutes.
      Acme is billed 30 dollars, for 6 minutes.

      Monday, January 4, 2027 has 1 entry.
      Entry 1. This is work for Acme on Estate, Jo's will. It comes to 30 dollars, for 6 minutes. You spent 4 minutes, from 9 AM to 9:04 AM. Rounding to increments of 6 minutes added 2 minutes.

      """,
  }
}

test "the first spelling is kept, and a client's comes from the terms" with scenarios {
  timers = """
    Date: 2027-01-04
    9 AM to 9:02 AM; o\u{2019}neil inc; 1.12; work; re\u{ad}view
    10 AM to 10:02 AM; O'Neil Inc.; 11.2; work; review
    11 AM to 11:02 AM; O'Neil Inc.,; 1.12 .\u{2060}; work; Review?!
    """
  terms = "Time zone: America/Chicago\nClient: O'Neil Inc.\nRate: 300 dollars"
  expect run_on(timers, "--csv", terms) == CommandResult {
    stdout: csv_of("""
      2027-01-04,O'Neil Inc.,1.12,work,re\u{ad}view,6,0,30.00
      2027-01-04,O'Neil Inc.,11.2,work,re\u{ad}view,6,0,30.00
      """),
  }
}

test "terms for two clients that sound alike are refused" with scenarios {
  terms = """
    Time zone: America/Chicago
    Client: Acme Inc
    Rate: 300 dollars
    Client: Acme Inc.
    Rate: 200 dollars
    """
  timers = "Date: 2027-01-04\n9 AM to 10 AM; Acme Inc; Merger; work; drafting"
  expect run_on(timers, terms: terms) == CommandResult {
    exit_code: 1,
    stderr: "Line 4 of the terms file needs fixing. That client already has terms.\n",
  }
}

test "I, dotless i, dotted I and i are one letter in a name, but other accents count"
    with scenarios {
  timers = """
    Date: 2027-01-04
    9 AM to 9:02 AM; Acme; Yılmaz; work; drafting
    9:02 AM to 9:04 AM; Acme; YILMAZ; work; drafting
    10 AM to 10:02 AM; Acme; İnce; work; drafting
    10:02 AM to 10:04 AM; Acme; ince; work; drafting
    11 AM to 11:02 AM; Acme; Ínce; work; drafting
    Write down 1 dollars; Acme; Yilmaz; work; drafting
    """
  expect run_on(timers, "--csv") == CommandResult {
    stdout: csv_of("""
      2027-01-04,Acme,Yılmaz,work,drafting,6,0,29.00
      2027-01-04,Acme,İnce,work,drafting,6,0,30.00
      2027-01-04,Acme,Ínce,work,drafting,6,0,30.00
      """),
  }
}

test "a Turkish client is found by its capitals, and can't have terms twice" with scenarios {
  terms = "Time zone: UTC\nClient: Yılmaz\nRate: 300\n"
  timer = "Date: 2027-01-04\n9 AM to 10 AM; YILMAZ; Merger; work; drafting"
  expect run_on(timer, "--client yilmaz", terms).stdout.contains("Yılmaz is billed 300 dollars")
  expect run_on(timer, terms: "{terms}Client: YILMAZ\nRate: 200") == CommandResult {
    exit_code: 1,
    stderr: "Line 4 of the terms file needs fixing. That client already has terms.\n",
  }
}

test "a description that's only invisible characters is a mistake on its line" with scenarios {
  blank = each("\u{200b}", "\u{200b} \u{2060}")
  timers = """
    Date: 2027-01-04
    9 AM to 10 AM; Acme; ?; work; drafting
    10 AM to 11 AM; Acme; Merger; work; {blank}
    """
  expect run_on(timers) == CommandResult {
    exit_code: 1,
    stderr: "Line 3 of the timers file needs fixing. A timer needs both a matter and a description.\n",
  }
}
