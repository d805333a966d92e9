// Times are whole seconds since midnight, so a time yesterday is negative. Milk is counted in whole
// deciliters, so the amounts on the page add up exactly as they're shown.

pub type Time = Int
pub type Seconds = Int
pub type Deciliters = Int

pub const minute = 60
pub const hour = 3600
pub const liter = 10

// No time on the page is more than a day from today.
pub fn clock_text(time: Time) -> Text {
  minutes = time.floor_mod(24 * hour) / minute
  day = if time < 0 { " yesterday" } else if time >= 24 * hour { " tomorrow" } else { "" }
  "{(minutes / 60).zero_pad(2)}:{(minutes % 60).zero_pad(2)}{day}"
}

pub fn span_text(span: Seconds) -> Text {
  minutes = span / minute
  if minutes < 60 { "{minutes} min" } else { "{minutes / 60} h {(minutes % 60).zero_pad(2)}" }
}

pub fn liters_text(amount: Deciliters) -> Text {
  require amount >= 0

  "{(amount / liter).with_commas()}.{amount % liter} L"
}

expect clock_text(5 * hour + 7 * minute + 59) == "05:07"
expect clock_text(-90 * minute) == "22:30 yesterday"
expect clock_text(-1) == "23:59 yesterday" and clock_text(0) == "00:00"
expect clock_text(24 * hour - 1) == "23:59" and clock_text(24 * hour) == "00:00 tomorrow"
expect span_text(59 * minute + 59) == "59 min"
expect span_text(13 * hour + 5 * minute) == "13 h 05"
expect liters_text(0) == "0.0 L"
expect liters_text(12_345) == "1,234.5 L"
