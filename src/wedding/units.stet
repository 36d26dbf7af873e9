// Times, lengths of time and money.

pub module

pub const minutes_per_hour = 60
const minutes_per_day = 24 * minutes_per_hour

// These limits are far beyond any wedding. They keep a bill within what Money can hold.
pub const minutes_per_week = 7 * minutes_per_day
pub type Minutes = Int where 0 <= it <= minutes_per_week
pub type PositiveMinutes = Int where 1 <= it <= minutes_per_week
pub type Price = Money where 0 <= it <= 1_000_000_000

// Other claims name the week by this constant, so a slip in it would change them with the code.
claim minutes_per_week == 7 * 24 * 60

pub type Money = Decimal(2)

// A late day's advice is rounded to a multiple of this many minutes.
pub type Step = Int where 1 <= it <= 60

// A time on the clock, counted in minutes from the midnight that begins the wedding day. It's
// written as "18:30", or as "00:30+1" on the day after.
pub data Time { minute: Int }

// Each night ends at this time.
const dawn = 6 * minutes_per_hour

// The minute at which the night that this time belongs to ends.
pub spec fn Time.night_end(self) -> Int {
  // It's the first 06:00 after this time.
  claim result.floor_mod(24 * 60) == 6 * 60 and @minute < result <= @minute + 24 * 60

  dawn + ((@minute - dawn).floor_div(minutes_per_day) + 1) * minutes_per_day
}

// This is a length, since the end itself may be too late for an Int.
internal fn Time.minutes_until_dawn(self) -> Int {
  claim never panics
  claim @minute + result == @night_end()

  minutes_per_day - (@minute.floor_mod(minutes_per_day) - dawn).floor_mod(minutes_per_day)
}

pub Time is Shown {
  fn text(self) -> Text {
    day = @minute.floor_div(minutes_per_day)
    hour = @minute.floor_mod(minutes_per_day) / minutes_per_hour
    clock = "{hour.zero_pad(2)}:{@minute.floor_mod(minutes_per_hour).zero_pad(2)}"
    if dawn <= @minute < minutes_per_day { return clock }
    if day < 0 { "{clock}{day}" } else { "{clock}+{day}" }
  }
}

const day_hint = "A day has a single digit: +1 is a day, and not a time zone"

// A bare "01:00" could mean either end of the wedding day, and a wrong guess would move a curfew or
// a late-night rate by 24 hours. So a time before dawn has to name its day. So does one with a
// one-digit hour, since "6:00" often means the evening.
pub Time is FromText {
  misfit = "must be a time on a 24-hour clock, such as 18:30 or 09:00. One with a one-digit hour, "
    + "or before 06:00, has to name its day, as in 9:00+0 for that morning or 00:30+1 for that night. "
    + day_hint

  fn read(text: Str) -> Time? { read_time(text, first_bare_minute: dawn) }
}

// The time of a curfew or a late-night rate. Any Time will do, but JSON has a stricter rule for it.
pub type NightTime = Time where true

// People write "11:30" for the evening and "12:30" for the night, so a NightTime that's before this
// one has to name its day.
const afternoon = 13 * minutes_per_hour

pub NightTime is StandIn {
  rejection = "must be a time on a 24-hour clock, such as 23:30. One before 13:00 has to name its "
    + "day, as in 11:30+0 for that morning or 00:30+1 for that night. "
    + day_hint

  fn stand_in(self) -> Text {
    if dawn <= @minute < afternoon { "{self}+0" } else { "{self}" }
  }

  fn from_stand_in(take text: Text) -> NightTime? { read_time(text, first_bare_minute: afternoon) }
}

// A bare time is one that doesn't name its day.
fn read_time(text: Str, first_bare_minute: Int) -> Time? {
  (clock, suffix) = text.cut('+')
  minute = try read_clock(clock)
  if suffix is some(day_digits) {
    // "+01" is how a time zone is written.
    if day_digits.size != 1 { return none }
    day = try read_below(day_digits, 7)
    return Time { minute: day * minutes_per_day + minute }
  }

  has_one_digit_hour = clock.find(':') == 1
  if has_one_digit_hour or minute < first_bare_minute { none } else { Time { minute } }
}

// Reads H:MM or HH:MM, as minutes since midnight.
fn read_clock(text: Str) -> Int? {
  (hour_digits, some(minute_digits)) = text.cut(':') else return none
  if minute_digits.size != 2 { return none }
  hour = try read_below(hour_digits, 24)
  minute = try read_below(minute_digits, minutes_per_hour)
  hour * minutes_per_hour + minute
}

fn read_below(digits: Str, limit: u8) -> Int? {
  number = try digits.parse_digits(10)
  if number < limit { Int(number) } else { none }
}

// A stretch of time. Both ends are counted as a Time's `minute` is.
pub data Span { start: Int, end: Int } where start <= end

pub fn Span.minutes(self) -> Int { @end - @start }

pub Span is Shown {
  fn text(self) -> Text { "{Time { minute: @start }} to {Time { minute: @end }}" }
}
