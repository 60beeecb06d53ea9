// Reads the practice's settings and each client's terms, from lines such as "Increment: 6 minutes".
import tzdata
import zone { Zone }
import ./names
import ./phrases { BadLine, refuse }
import ./terms {
  HourlyRate, Increment, OfficeHours, Percent, Practice, Rounding, Terms, default_longest_timer,
}
import ./words { day_names }

table Setting   | label: Str      | is_for_client: Bool {
  time_zone     | "time zone"     | false
  longest_timer | "longest timer" | false
  rate          | "rate"          | true
  increment     | "increment"     | true
  rounding      | "rounding"      | true
  daily_cap     | "daily cap"     | true
  travel        | "travel"        | true
  after_hours   | "after hours"   | true
  office_hours  | "office hours"  | true
  working_days  | "working days"  | true
  minimum_call  | "minimum call"  | true
}

// Spaces and capitals can't be heard, so "america/new york" is a name for America/New_York.
fn read_zone(value: Str) -> Zone {
  wanted = value.replace(" ", "_")
  name = tzdata.names().first_where(known => known.equals_no_case_ascii(wanted))
    else fail refuse("That time zone is not known. Write one like America/Chicago.")
  tzdata.load(name) else panic("every listed zone loads")
}

fn read_rate(value: Str) -> HourlyRate {
  advice = "Write the hourly rate like 312.50 dollars, with no commas. It can be up to a million."
  amount = phrases.money(value) else fail refuse(advice)
  HourlyRate.of(amount) else fail refuse(advice)
}

fn read_duration(value: Str) -> Size {
  phrases.duration(value)
    else fail refuse("Write a length of time like 6 minutes, or 7 hours and 30 minutes.")
}

fn read_percent(value: Str) -> Percent {
  advice = "Write a whole percentage of the rate, like 50 percent. It can be up to 10,000."
  number = value.trim_suffix("percent").trim_suffix("%").trim().to_int() else fail refuse(advice)
  Percent.of(number) else fail refuse(advice)
}

fn read_office_hours(value: Str, days: [Bool; 7]) -> OfficeHours {
  [from, to] = value.split_text(" to ") else fail refuse("Write office hours like 9 AM to 5 PM.")
  (opens, stop) = phrases.two_times(from, to)
  closes = if stop == 0 { terms.minutes_in_day } else { stop }
  if closes <= opens {
    fail refuse("Office hours have to end later in the day than they begin.")
  }

  OfficeHours { opens, closes, days }
}

fn read_day(name: Str) -> Int {
  day_names.find_where(day => day.equals_no_case_ascii(name.trim()))
    else fail refuse("Write working days like Monday to Friday, or like Monday, Wednesday.")
}

fn read_days(value: Str) -> [Bool; 7] {
  var days = [false; 7]
  for part in value.split(',') {
    (from, to) = part.cut_text(" to ")
    first = read_day(from)
    for later in 0..=(read_day(to else from) - first).floor_mod(7) {
      days[(first + later) % 7] = true
    }
  }

  days
}

// One part of the file: the lines before any client, or those of one client.
data Section { client: Text?, line: Int, given: Set<Setting> = Set() }

type Reader {
  zone: Zone? = none,
  longest_timer: Size = default_longest_timer,
  clients: Map<Text, Terms> = Map(),
  name_keys: Set<Text> = Set(),
  sections: List<Section> = [Section { client: none, line: 1 }],
}

fn Reader.begin_client(edit self, name: Str, line: Int) {
  if names.is_blank(name) or name.has(';') {
    fail refuse("A client needs a name, with no semicolon.")
  }

  if not @name_keys.add(names.key(name)) { fail refuse("That client already has terms.") }

  // This rate is never used, since `read` refuses a client whose section doesn't give one.
  @clients[name] = Terms { rate: 0 }
  @sections.push(Section { client: name, line })
}

fn Reader.current_terms(self) -> edit Terms {
  @clients[@sections[@sections.size - 1].client else panic("a client has begun")]
}

fn Reader.apply(edit self, setting: Setting, value: Str) {
  match setting {
    :time_zone => @zone = read_zone(value)
    :longest_timer => @longest_timer = read_duration(value)
    :rate => @current_terms().rate = read_rate(value)
    :increment => @current_terms().increment = Increment.of(read_duration(value))
      else fail refuse("An increment can be from 1 minute to 24 hours.")
    :rounding => @current_terms().rounding =
      Rounding.from_name(value) else fail refuse("Rounding can be up, nearest or down.")
    :daily_cap => @current_terms().daily_cap = read_duration(value)
    :travel => @current_terms().travel_percent = read_percent(value)
    :after_hours => @current_terms().after_hours_percent = read_percent(value)
    :office_hours => {
      edit office = @current_terms().office_hours
      office = read_office_hours(value, office.days)
    }
    :working_days => @current_terms().office_hours.days = read_days(value)
    :minimum_call => @current_terms().minimum_call = Increment.of(read_duration(value))
      else fail refuse("A minimum call can be from 1 minute to 24 hours.")
  }
}

fn Reader.add_line(edit self, number: Int, line: Str) {
  (before, some(after)) =
    line.cut(':') else fail refuse("Write a label, a colon, and then a value.")
  label = before.trim().lower_ascii()
  if label == "client" { return @begin_client(after.trim(), number) }

  setting = Setting.all.first_where(each => each.label == label)
    else fail refuse("The label can be client, {Setting.all.map(each => each.label).join(", ")}.")
  edit section = @sections[@sections.size - 1]
  if setting.is_for_client != (section.client is not none) {
    place = if setting.is_for_client {
      "after its client's name"
    } else {
      "before the first client"
    }

    fail refuse("Put the {label} line {place}.")
  }

  if not section.given.add(setting) { fail refuse("There is already a line for {label}.") }
  @apply(setting, after.trim().lower_ascii())
}

pub fn read(text: Str) -> Practice {
  var reader = Reader {}
  phrases.each_line(text, (number, line) => reader.add_line(number, line))
  local = reader.zone
    else fail BadLine { number: 1, advice: "Begin with a line like Time zone: America/Chicago." }
  if reader.sections[1..].first_where(section => not section.given.has(:rate)) is some(section) {
    fail BadLine {
      number: section.line,
      advice: "This client needs a line like Rate: 300 dollars.",
    }
  }

  Practice { zone: local, clients: reader.clients, longest_timer: reader.longest_timer }
}
