// Converts between the clock, the plan's minutes and the times that staff are shown.
import time
import ./forecast { Minute }

const kenyan_offset = 3 * 60

pub fn minute_of(moment: Moment) -> Minute { moment.micros().floor_div(60_000_000) }

pub fn minute_at_or_after(moment: Moment) -> Minute { moment.micros().ceil_div(60_000_000) }

pub fn kenyan_time(minute: Minute) -> Text {
  time.Timestamp.of(Moment.from_seconds(minute * 60)).format_with_offset(kenyan_offset)
}

expect kenyan_time(1) == "1970-01-01T03:01:00+03:00"
expect minute_of(Moment.from_seconds(119)) == 1
expect minute_at_or_after(Moment.from_seconds(60)) == 1
expect minute_at_or_after(Moment.from_ms(60_001)) == 2
