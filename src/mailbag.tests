// How scenes read the mail that the relay has taken, as in `mail_since(since).to("Bo").subjects()`.
// Nothing here waits, so a scene has to give the mail time to go.
import server/scenarios { Checkpoint }

// `to` is the address without its @example.com, and `sent_at` is in milliseconds.
pub data Mail { to: Text, subject: Text, lines: List<Text>, sent_at: Int }

// In the order of the recipients' names, with each one's oldest mail first.
pub data Mailbag { mails: List<Mail> }

pub fn mail_since(since: Checkpoint) -> Mailbag {
  mails = since.outgoing_calls("MAIL").map(call => Mail {
    to: call.text["MAIL ".size..].cut_text("@example.com ").0,
    subject: call.header("subject"),
    lines: call.body.lines().map(line => Text(line)),
    sent_at: call.at,
  })

  Mailbag { mails: mails.sorted_by(mail => mail.to[..]) }
}

pub fn Mailbag.to(self, name: Str) -> Mailbag {
  Mailbag { mails: @mails.filter(mail => mail.to == name) }
}

pub fn Mailbag.about(self, subject: Str) -> Mailbag {
  Mailbag { mails: @mails.filter(mail => mail.subject == subject) }
}

pub fn Mailbag.is_empty(self) -> Bool { @mails.is_empty() }
pub fn Mailbag.recipients(self) -> List<Text> { @mails.map(mail => mail.to) }
pub fn Mailbag.subjects(self) -> List<Text> { @mails.map(mail => mail.subject) }
pub fn Mailbag.first_lines(self) -> List<Text> { @mails.map(mail => mail.lines[0]) }
pub fn Mailbag.texts(self) -> List<Text> { @mails.map(mail => mail.lines.join("\n")) }
