// How dates are written and drawn.
import locale
import time
import ../../src/gathering { Slot }

// As in "Saturday, Mar 6 at 7:00 PM".
pub fn slot_text(slot: Slot) -> Text {
  day: Text = "{locale.date(slot.day, :weekday)}, {locale.date(slot.day, :month_and_day)}"
  if slot.starts is some(starts) { "{day} at {locale.time(starts)}" } else { day }
}

// As in "Asia/Tokyo time", or none if that's the reader's own.
pub fn foreign_zone_text(time_zone: Str) -> Text? {
  if locale.zone_name() == time_zone { none } else { "{time_zone.replace("_", " ")} time" }
}

// For a slot that may be read away from its gathering's heading, which names the zone.
pub fn zoned_slot_text(slot: Slot, time_zone: Str) -> Text {
  if slot.starts is not none and foreign_zone_text(time_zone) is some(zone) {
    return "{slot_text(slot)}, {zone}"
  }

  slot_text(slot)
}

// The day ends at midnight in the gathering's zone, so this names that for a reader elsewhere.
pub fn answer_by_text(day: time.Date, time_zone: Str) -> Text {
  text: Text = "Answer by {slot_text(Slot { day })}"
  if foreign_zone_text(time_zone) is some(zone) { "{text}, {zone}" } else { text }
}

// A page from a tear-off calendar, in the tone of whatever it's in.
pub view DateLeaf(slot: Slot) {
  <span class="leaf" role="img" aria-label={locale.date(slot.day, :long)}>
    <span>{locale.date(slot.day, :short_month)}</span>
    <b>"{slot.day.day}"</b>
    <small>"{slot.day.year}"</small>
  </span>
}
