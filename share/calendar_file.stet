// Writes an event as an iCalendar file (RFC 5545), which calendar apps can import.
import time

pub type Start = all_day(time.Date) | at(Moment)
pub data Event { id: Text, title: Text, place: Text, note: Text, start: Start }

pub fn write(event: Event, now: Moment) -> Text {
  lines: List<Text> = [
    "BEGIN:VCALENDAR",
    "VERSION:2.0",
    "PRODID:-//One Ask Away//EN",
    "BEGIN:VEVENT",
    "UID:{event.id}",
    "DTSTAMP:{stamp(now)}",
    match event.start {
      :all_day(day) => "DTSTART;VALUE=DATE:{digits("{day}")}"
      :at(moment) => "DTSTART:{stamp(moment)}"
    },
    "SUMMARY:{escaped(event.title)}",
    "LOCATION:{escaped(event.place)}",
    "DESCRIPTION:{escaped(event.note)}",
    "END:VEVENT",
    "END:VCALENDAR",
  ]
  lines.map(line => "{folded(line)}\r\n").join("")
}

fn digits(written: Str) -> Text { written.replace("-", "").replace(":", "") }

// As in 20270306T190000Z.
fn stamp(moment: Moment) -> Text { "{digits("{moment}").first_bytes(15)}Z" }

fn escaped(text: Str) -> Text {
  written = text
    .replace(`\`, `\\`)
    .replace(";", `\;`)
    .replace(",", `\,`)
    .replace("\r", "")
    .replace("\n", `\n`)

  // The format has no way to write any other control character.
  written.bytes.map(byte => if byte is 0..=31 | 127 { u8(' ') } else { byte }).utf8_lossy()
}

// A line can have 75 bytes. A longer one goes on in lines that begin with a space.
fn folded(line: Str) -> Text {
  head = line.first_bytes(74)
  rest = line.strip_prefix(head) else panic("that's how it begins")
  if rest.is_empty() { head } else { "{head}\r\n {folded(rest)}" }
}

expect escaped("a, b;\r\nc\\") == `a\, b\;\nc\\`
expect folded("a" + "é".repeat(38)) == "a{"é".repeat(36)}\r\n éé"
expect escaped("a\u{b}b") == "a b"

test "any text gives twelve well-formed lines" (text: Text, bytes: List<u8>) {
  words = text + bytes.map(byte => "{Char(byte)}").join("")
  event = Event { id: "1", title: words, place: words, note: words, start: :at(Moment.epoch()) }
  file = write(event, Moment.epoch())
  expect file.replace("\r\n ", "").lines().size == 12
  for line in file.split_text("\r\n") {
    expect line.size <= 75 and line.bytes.all(byte => byte is '\t' | ' '..='~' | 128..=255)
  }
}
