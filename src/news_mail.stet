// Mail that brings someone back to a gathering. It only says that there's news, since it may arrive
// late, and the gathering's screen is always right.
import error
import json { Json }
import smtp
import server/backend { Tx }
import server/jobs
import server/mail
import ./access
import ./account_mail
import ./gathering { Guest }
import ./mail_settings { Mailer }
import ./state { database }

pub type News = new_dates | request | reply | fixed | reopened | stopped_working
pub News is Json

table headline(news: News) -> Str {
  :new_dates       => "There are new dates to answer"
  :request         => "Could you rearrange?"
  :reply           => "Your request has a reply"
  :fixed           => "A date has been fixed"
  :reopened        => "The date is open again"
  :stopped_working => "The fixed date has stopped working"
}

data Letter { gathering_id: Text, user_id: Text, news: News }
Letter is Json { is_saved = true }

data Letters {}

Letters is jobs.Queue {
  name = "news"
  Value = Letter
}

// Nobody is told of what they did themselves.
pub fn tell(edit tx: Tx, gathering_id: Str, user_id: Str, news: News) {
  if user_id != tx.user_id {
    Letters {}.add(edit tx, gathering_id, Letter { gathering_id, user_id, news })
  }
}

pub fn tell_guests(edit tx: Tx, gathering_id: Str, guests: [Guest], news: News) {
  for guest in guests {
    if guest.seat is :joined(user_id) { tell(edit tx, gathering_id, user_id, news) }
  }
}

// Sends the mail until the server stops. account_mail.stet logs what's wrong with the settings.
pub fn send_all() {
  (mailer, site_url) = account_mail.read_settings() catch _ { return }
  Letters {}.run_calls(database, :one_peer, job => send(mailer, site_url, job.value))
}

fn send(mailer: Mailer, site_url: Href, letter: Letter) {
  // They may have left by now, or the gathering may have been deleted.
  stored = database.state().gatherings.get(letter.gathering_id) else return
  gathering = access.open(stored, letter.user_id) else return
  member = database.members().get(letter.user_id) else return
  if member.disabled { return }

  address =
    smtp.Address.parse_international(member.name) else fail jobs.give_up(error.other("bad address"))
  link: Href = "{site_url}/gatherings/{letter.gathering_id}"
  message = smtp.Mail {
    sender: smtp.Mailbox { name: "One Ask Away", address: mailer.sender },
    to: [smtp.Mailbox { name: "", address }],
    subject: headline(letter.news),
    text: "{gathering.details.title}: {headline(letter.news)}\n\n{link}\n",
  }

  with mail.Transport = mailer.relay { jobs.require_sent(mail.try_send("", message)) }
}
