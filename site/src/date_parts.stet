// How dates are written and drawn.
import locale
import ../../src/gathering { Slot }

// As in "Saturday, Mar 6 at 7:00 PM".
pub fn slot_text(slot: Slot) -> Text {
  day: Text = "{locale.date(slot.day, :weekday)}, {locale.date(slot.day, :month_and_day)}"
  if slot.starts is some(starts) { "{day} at {locale.time(starts)}" } else { day }
}

// A page from a tear-off calendar, in the tone of whatever it's in.
pub view DateLeaf(slot: Slot) {
  <span class="leaf" role="img" aria-label={locale.date(slot.day, :long)}>
    <span>{locale.date(slot.day, :short_month)}</span>
    <b>"{slot.day.day}"</b>
    <small>"{slot.day.year}"</small>
  </span>
}
