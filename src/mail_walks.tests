// Checks who is mailed, and when, on random walks (walker.tests).
import calls { Seen }
import server/scenarios { Checkpoint, checkpoint, set_peer, wait }
import ./gatherings
import ./mailbag { Mailbag, mail_since }
import ./main { play }
import ./model { Model, Person, name_of }
import ./walker { Walker }

with scenarios

test "nobody is mailed the same news twice in ten minutes, and the last word is true" (seed: u64) {
  set_time_limit(5m)
  play(() => {
    var walker = Walker.at_supper(seed)
    since = checkpoint()
    for _ in 0..70 {
      walker.take_step()
      wait(8s)
    }

    expect most_repeats(mail_since(since)) <= 1
    wait(30m)
    expect most_repeats(mail_since(since)) <= 2

    (fixed, reopened) = ("A date has been fixed", "The date is open again")
    for person in walker.stayers {
      subjects = mail_since(since).to(name_of(person)).subjects()
      last_word = subjects.last_where(it => it == fixed or it == reopened)
      expect (last_word == fixed) == (walker.expected.fixed_id is not none)
    }
  })
}

test "a guest who plans to turn up is mailed whenever that plan ends or changes" (seed: u64) {
  set_time_limit(5m)
  play(() => {
    var walker = Walker.at_fixed_supper(seed)
    wait(3h)
    for _ in 0..walker.rng.below(25) {
      (since, before) = (checkpoint(), copy walker.expected)
      walker.take_step()
      wait(11m, jumps: 10)
      for person in Person.all {
        (was, next) = (before.appointment_of(person), walker.expected.appointment_of(person))
        subjects = mail_since(since).to(name_of(person)).subjects()
        if was is not none and next != was and walker.expected.place_of(person) is not none {
          expect subjects.size == 1
        }

        expect subjects.has("The place has changed")
          == (was is some(earlier) and next is some(later) and earlier.1 != later.1)
      }

      if walker.rng.chance(0.03) {
        wait(24h * 5)
        for _ in 0..5 { walker.expected.pass_a_day() }
      }
    }

    since = checkpoint()
    walker.client(:ann).send(Server.gatherings.delete(walker.id, Seen.of(walker.expected.fixed_id)))
    wait(30m)
    for person in Person.all {
      was_coming = walker.expected.appointment_of(person) is not none
      expect mail_since(since).to(name_of(person)).subjects()
        == if was_coming { ["This gathering has been called off"] } else { [] }
    }
  })
}

test "whatever the relay does, news is paced, repeats come as one, and none is lost" (seed: u64) {
  set_time_limit(5m)
  play(() => {
    var walker = Walker.at_fixed_supper(seed)
    since = checkpoint()
    var latest = Map<Text, Checkpoint>()  // by subject
    for _ in 0..70 {
      if walker.rng.chance(0.1) {
        set_peer("smtp", walker.pick([:ok, :down, :down, :slow(5s)]), optional: true)
      }

      (moment, before) = (checkpoint(), copy walker.expected)
      walker.take_step()
      if news_for_guests(before, walker.expected) is some(subject) { latest[subject] = moment }
      latest.retain((subject, _) => still_holds(subject, walker.expected))
      wait(walker.pick([1s, 20s, 3m, 11m]), jumps: 10)
    }

    wait(2m)  // for any mail that's on its way
    after_last_step = checkpoint()
    set_peer("smtp", :ok, optional: true)
    wait(40m, jumps: 40)
    expect most_repeats(mail_since(after_last_step)) <= 1

    var last_at = Map<(Text, Text), Int>()
    for mail in mail_since(since).mails {
      topic = (mail.to, mail.subject)
      if last_at.get(topic) is some(last) { expect mail.sent_at - last >= 10m.ms() }
      last_at[topic] = mail.sent_at
    }

    for subject, moment in latest {
      told = mail_since(moment).about(subject).recipients()
      for person in walker.stayers { expect told.has(name_of(person)) }
    }
  })
}

// What a step gives every guest to hear.
fn news_for_guests(before: Model, after: Model) -> Str? {
  if after.days.size > before.days.size { return "There are new dates to answer" }
  if after.fixed_id != before.fixed_id {
    return if after.fixed_id is none { "The date is open again" } else { "A date has been fixed" }
  }

  if after.fixed_id is not none and after.venue != before.venue {
    "The place has changed"
  } else {
    none
  }
}

fn still_holds(subject: Str, expected: Model) -> Bool {
  match subject {
    "There are new dates to answer" => true
    "The date is open again" => expected.fixed_id is none
    else => expected.fixed_id is not none
  }
}

// The most mails that any one person has had with any one subject.
fn most_repeats(bag: Mailbag) -> Int {
  bag.mails.map(mail => bag.to(mail.to).about(mail.subject).mails.size).max() else 0
}
