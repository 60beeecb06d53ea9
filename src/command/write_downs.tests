// Runs the command on timers files that have write-downs.
import server/scenarios { CommandResult }
import ../main { csv_of, run_on, terms_with }

test "written-down minutes are still billed, and still use up the cap" with scenarios {
  terms = terms_with(acme: "Daily cap: 2 hours", baker: "Increment: 15 minutes")
  timers = """
    Date: 2027-01-04
    9 AM to 10:30 AM; Acme; Merger; work; research
    no charge; acme; merger; work; research
    11 AM to noon; Acme; Merger; work; drafting
    1 PM to 2 PM; Baker; Lease; work; the renewal
    1:10 PM to 1:40 PM; Baker; Lease; call; thanks
    Write down 120 dollars; Baker; Lease; call; thanks
    """
  expect run_on(timers, "--csv", terms) == CommandResult {
    stdout: csv_of("""
      2027-01-04,Acme,Merger,work,research,90,0,0.00
      2027-01-04,Acme,Merger,work,drafting,30,0,150.00
      2027-01-04,Baker,Lease,work,the renewal,30,0,120.00
      2027-01-04,Baker,Lease,call,thanks,30,0,0.00
      """),
  }
}

test "an amount can be 1 dollar" with scenarios {
  terms = "Time zone: UTC\nClient: Acme\nRate: 1 dollar"
  timers = """
    Date: 2027-01-04
    9 AM to noon; Acme; Will; work; a
    Write down 1 dollar; Acme; Will; work; a
    """
  expect run_on(timers, "--csv", terms)
    == CommandResult { stdout: csv_of("2027-01-04,Acme,Will,work,a,180,0,2.00") }
}

test "a bad write-down is a mistake, even for another client and month" with scenarios {
  terms = terms_with(baker: "Increment: 15 minutes")
  timers = """
    Date: 2027-01-04
    9 AM to 10 AM; Acme; Merger; work; drafting
    Date: 2027-02-01
    Write down 60.01 dollars; Baker; Lease; call; the landlord
    9 AM to 9:10 AM; Baker; Lease; call; the landlord
    """
  flags = "--statement --client Acme --from 2027-01-01 --to 2027-01-31"
  expect run_on(timers, flags, terms) == CommandResult {
    exit_code: 1,
    stderr: "Line 4 of the timers file needs fixing. That is more than the entry's fee, which is 60 dollars.\n",
  }
}

test "a write-down above its fee is reported before a later one that can't be read" with scenarios {
  timers = """
    Date: 2027-01-04
    Write down 300.01 dollars; Acme; Merger; work; drafting
    Write down 0 dollars; Baker; Lease; call; landlord
    9 AM to 10 AM; Acme; Merger; work; drafting
    """
  expect run_on(timers) == CommandResult {
    exit_code: 1,
    stderr: "Line 2 of the timers file needs fixing. That is more than the entry's fee, which is 300 dollars.\n",
  }
}

test "a timer that can't be read keeps a write-down from being compared with its fee"
    with scenarios {
  timers = """
    Date: 2027-01-04
    Write down 300.01 dollars; Acme; Merger; work; drafting
    Write down 0 dollars; Baker; Lease; call; landlord
    9 AM to 10 AM; Acme; Merger; work; drafting
    2:00 to 3:00; Baker; Lease; call; landlord
    """
  expect run_on(timers) == CommandResult {
    exit_code: 1,
    stderr: "Line 3 of the timers file needs fixing. The amount to write down has to be above zero.\n",
  }
}
