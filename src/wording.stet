// The words that the report for people and a letter's page share.
import zone { Zone }
import ./appeals { Span }
import ./journeys { Finding }
import ./policy { Days }

// How a document writes its times. If it keeps seconds, it shows them only off the minute.
pub data TimeStyle { local: read Zone, keeps_seconds: Bool }

pub fn when(moment: Moment, style: TimeStyle) -> Text {
  has_seconds = style.keeps_seconds and style.local.format("%S%.f", moment) != "00"
  style.local.format(if has_seconds { "%Y-%m-%d %T%.f %Z" } else { "%Y-%m-%d %H:%M %Z" }, moment)
}

pub fn during(span: Span, style: TimeStyle) -> Text {
  "from {when(span.from, style)} until {when(span.until, style)}"
}

pub fn in_days(count: Days) -> Text { count.with_noun("day", "days") }

// Returns a missed trip's row of a table. `note` goes after its outcome.
pub fn trip_row(miss: Finding, style: TimeStyle, note: Str = "") -> List<Text> {
  booking = miss.booking
  [
    booking.trip,
    when(booking.opens, style),
    "{booking.from} to {booking.to}",
    "{miss.outcome.description}{note}",
  ]
}
