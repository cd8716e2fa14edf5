// A calendar for picking several days, each with an optional start time.
import editing { Draft }
import icons { Icon }
import locale
import time
import ../../src/gathering { Slot }
import ./date_parts { foreign_zone_text, slot_text }

pub view DatePicker(edit slots: Draft<List<Slot>>, time_zone: Text) {
  fn toggle(day: time.Date) {
    if @slots.any(slot => day_of(slot) == day) {
      @slots.retain(slot => day_of(slot) != day)
    } else {
      @slots.push(Draft.of(Slot { day }))
      @slots.sort_by(day_of)
    }
  }

  <div class="picker">
    <Calendar picked={@slots.map(day_of)} time_zone={time_zone} on.pick={toggle(value)}/>
    <StartTimes slots={edit @slots} time_zone={time_zone}/>
  </div>
}

fn day_of(slot: Draft<Slot>) -> time.Date {
  slot.day.value() else panic("only the calendar sets a day")
}

view Calendar(picked: List<time.Date>, time_zone: Text, on.pick: time.Date) {
  var today = locale.local_date(Clock.now(), time_zone) else time.date(Clock.now())
  var months_ahead = 0
  live first = @today.with_day(1).plus_months(@months_ahead) else panic("that's past the year 9999")
  live blanks = (@first.weekday() - locale.first_weekday()).floor_mod(7)

  <div>
    <div class="month">
      <button
        type="button"
        class="ghost icon"
        aria-label="Previous month"
        disabled={@months_ahead == 0}
        on.click={@months_ahead -= 1}
      >
        <Icon name={icons.chevron_left}/>
      </button>
      <strong aria-live="polite">{locale.date(@first, :month_and_year)}</strong>
      <button
        type="button"
        class="ghost icon"
        aria-label="Next month"
        on.click={@months_ahead += 1}
      >
        <Icon name={icons.chevron_right}/>
      </button>
    </div>
    <div class="days">
      for column in 0..7 {
        <small aria-hidden="true">
          {locale.weekday_name((locale.first_weekday() - 1 + column) % 7 + 1, short: true)}
        </small>
      }
      for _blank in 0..@blanks { <span></span> }
      for day in @first.through(@first.with_day(31)) key day.day {
        <button
          type="button"
          class="plain"
          aria-label={locale.date(day, :long)}
          aria-pressed={picked.has(day)}
          aria-current={if day == @today { "date" }}
          disabled={day < @today}
          on.click={on.pick(day)}
        >
          "{day.day}"
        </button>
      }
    </div>
  </div>
}

view StartTimes(edit slots: Draft<List<Slot>>, time_zone: Text) {
  live first_time = @slots.filter_map(slot => slot.starts.value()).first()

  fn fill_blanks(starts: time.TimeOfDay) {
    for edit slot in @slots {
      if slot.starts.value() is none { slot.starts.set(starts) }
    }
  }

  <div class="times">
    if @slots.is_empty() {
      <p class="empty">"Pick a few days in the calendar."</p>
    } else {
      <p class="muted">
        "{@slots.size.with_noun("date", "dates")} picked. Start times are optional"
        if foreign_zone_text(time_zone) is some(zone) { ", and in {zone}." } else { "." }
      </p>
    }
    for i, slot in @slots key "{day_of(slot)}" {
      day = slot_text(Slot { day: day_of(slot) })
      <div class="picked">
        <label>{day} <input type="time" value={edit @slots[i].starts}/></label>

        // A draft may have a day that the calendar no longer offers.
        <button
          type="button"
          class="ghost icon small"
          aria-label="Drop {day}"
          on.click={_ = @slots.remove(i)}
        >
          <Icon name={icons.x}/>
        </button>
      </div>
    }
    if @first_time is some(starts) and @slots.any(slot => slot.starts.value() is none) {
      <button type="button" class="link" on.click={fill_blanks(starts)}>
        "Use {locale.time(starts)} for the rest"
      </button>
    }
  </div>
}
