// Writes the mail for each letter whose turn has come, and gives it to the relay.
import error
import smtp
import server/jobs
import server/mail
import ./access
import ./account_mail
import ./gathering { Gathering }
import ./mail_settings { Mailer }
import ./news { Letter }
import ./news_pacing { Outcome }
import ./state { database }

// Sends the mail until the server stops. account_mail.stet logs what's wrong with the settings.
pub fn send_all() {
  (mailer, site_url) = account_mail.read_settings() catch _ { return }
  news_pacing.hand_out_letters(letter => send(mailer, site_url, letter))
}

fn send(mailer: Mailer, site_url: Href, letter: Letter) -> Outcome {
  now = Clock.now()
  current = gathering_of(letter)
  if not letter.still_holds(current, now) { return :dropped }
  member = database.members().get(letter.user_id) else return :dropped
  if member.disabled { return :dropped }

  address =
    smtp.Address.parse_international(member.name) else fail jobs.give_up(error.other("bad address"))
  message = smtp.Mail {
    sender: smtp.Mailbox { name: "One Ask Away", address: mailer.sender },
    to: [smtp.Mailbox { name: "", address }],
    subject: letter.news.headline(),
    text: compose(site_url, letter, current),
  }

  with mail.Transport = mailer.relay { jobs.require_sent(mail.try_send("", message)) }
  :sent(now)
}

// The gathering as it is now, if the letter's reader can still open it.
fn gathering_of(letter: Letter) -> Gathering? {
  access.open(try database.state().gatherings.get(letter.gathering_id), letter.user_id)
}

// There's a link if there's still a gathering to open.
fn compose(site_url: Href, letter: Letter, current: Gathering?) -> Text {
  title = current?.details.title else letter.deleted_title else panic("calling off keeps the title")
  first_line: Text = "{title}: {letter.news.headline()}\n"
  link: Href = "{site_url}/gatherings/{letter.gathering_id}"
  if current is none { first_line } else { "{first_line}\n{link}\n" }
}
