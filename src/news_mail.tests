import calls { Seen }
import tasks
import server/scenarios { becomes_true, checkpoint, kill, set_peer, start, wait }
import ./answers
import ./asks
import ./cast {
  Party, Supper, bo_id, change_details, di_id, fixed_supper, friday, join_by_group_link, march,
  nearly_working_supper, saturday, start_party, supper_plan, working_supper,
}
import ./dates
import ./fixing
import ./gathering { Answer }
import ./gatherings
import ./guests
import ./invitations
import ./mailbag { Mailbag, mail_since }
import ./main { play }
import ./overview

with scenarios

test "a request is mailed to that guest alone, and their reply to the organizer" {
  play(() => {
    Supper { id, ann, bo, .. } = nearly_working_supper()
    before_asking = checkpoint()
    ann.send(Server.asks.send(id, friday, bo_id, ""))
    wait(30s)
    expect mail_since(before_asking).recipients() == ["Bo"]
    expect mail_since(before_asking).first_lines() == ["Supper: Could you rearrange?"]

    before_replying = checkpoint()
    bo.send(each(Server.asks.reply(id, friday, true, ""), Server.answers.set(id, friday, :no)))
    wait(30s)
    expect mail_since(before_replying).recipients() == ["Ann"]
    expect mail_since(before_replying).first_lines() == ["Supper: Your request has a reply"]
  })
}

test "a mail has only the gathering's name, the kind of news and a link" {
  play(() => {
    Supper { id, ann, .. } = nearly_working_supper()
    since = checkpoint()
    ann.send(Server.asks.send(id, friday, bo_id, "Just between us."))
    wait(30s)
    expect mail_since(since).to("Bo").texts()
      == ["Supper: Could you rearrange?\n\nhttps://app.example/gatherings/{id}"]
  })
}

test "fixing and reopening are mailed to each guest who hasn't left" {
  play(() => {
    Supper { id, ann, di, .. } = working_supper()
    di.send(Server.invitations.leave(id))
    since = checkpoint()
    ann.send(Server.fixing.fix(id, friday))
    fixed = "Supper: A date has been fixed"
    wait(30s)
    expect mail_since(since).recipients() == ["Bo", "Cy"]
    expect mail_since(since).first_lines() == [fixed, fixed]
    ann.send(Server.fixing.reopen(id, friday))
    wait(30s)
    expect mail_since(since).to("Bo").first_lines() == [fixed, "Supper: The date is open again"]
  })
}

test "the organizer is mailed if a guest stops the fixed date from working" {
  play(() => {
    Supper { id, ann, bo, di, .. } = working_supper()
    ann.send(Server.fixing.fix(id, friday))
    since = checkpoint()
    di.send(Server.answers.set(id, friday, :no))
    wait(30s)
    expect mail_since(since).to("Ann").is_empty()
    bo.send(each(Server.answers.set(id, friday, :no), Server.invitations.leave(id)))
    wait(30s)
    expect mail_since(since).to("Ann").first_lines()
      == ["Supper: The fixed date has stopped working"]
  })
}

test "if a guest backs out as the date is fixed, the organizer is either refused or warned" {
  play(() => {
    Supper { id, ann, bo, .. } = working_supper()
    (since, racers) = (checkpoint(), [copy ann, bo])
    moves = [Server.fixing.fix(id, friday), Server.answers.set(id, friday, :no)]
    statuses =
      simulate(only: [], () => tasks.map_index(2, i => racers[i].post_call(moves[i]).status()))
    fixed_id = ann.send(Server.overview.show(id)).fixed?.id
    wait(30s)
    warnings = mail_since(since).to("Ann").first_lines()
    if statuses == [200, 200] {
      expect fixed_id == friday and warnings == ["Supper: The fixed date has stopped working"]
    } else {
      expect statuses == [400, 200] and fixed_id is none and warnings.is_empty()
    }
  })
}

test "guests are mailed about a date only if it's new" {
  play(() => {
    Supper { id, ann, .. } = working_supper()
    since = checkpoint()
    ann.send(Server.dates.add(id, [march(5)]))
    wait(30s)
    expect mail_since(since).to("Bo").is_empty()
    ann.send(Server.dates.add(id, [march(9)]))
    wait(30s)
    expect mail_since(since).to("Bo").first_lines() == ["Supper: There are new dates to answer"]
  })
}

test "a guest who keeps backing out doesn't flood the organizer" {
  play(() => {
    Supper { id, ann, bo, .. } = working_supper()
    ann.send(Server.fixing.fix(id, friday))
    since = checkpoint()
    for _ in 0..20 {
      bo.send(Server.answers.set(id, friday, :no))
      wait(5s)
      bo.send(Server.answers.set(id, friday, :yes))
    }

    wait(30m)
    expect mail_since(since).to("Ann").mails.size == 1
  })
}

test "a repeat is mailed when its pause ends, even after a crash, if it's still true" {
  play(() => {
    Supper { id, ann, .. } = nearly_working_supper()
    (asking, withdrawing) =
      (Server.asks.send(id, friday, bo_id, ""), Server.asks.withdraw(id, friday, bo_id))
    ann.send(asking)
    wait(30s)
    since = checkpoint()
    for step in [copy withdrawing, asking] { ann.send(step) }
    is_withdrawn = each(false, true)
    if is_withdrawn { ann.send(withdrawing) }
    kill()
    start([])
    wait(8m + 30s)
    expect mail_since(since).to("Bo").is_empty()
    wait(1m + 30s)
    expect mail_since(since).to("Bo").first_lines()
      == if is_withdrawn { [] } else { ["Supper: Could you rearrange?"] }
  })
}

test "one gathering's news doesn't hold back another's" {
  play(() => {
    Supper { id, ann, bo, .. } = working_supper()
    other_id = ann.send(Server.gatherings.create(supper_plan()))
    join_by_group_link([bo], ann, other_id)
    since = checkpoint()
    for gathering_id in [id, other_id] { ann.send(Server.dates.add(gathering_id, [march(9)])) }
    wait(30s)
    expect mail_since(since).to("Bo").mails.size == 2
  })
}

test "the organizer is mailed when the first date works, unless a reply has told them" {
  play(() => {
    Supper { id, ann, bo, cy, .. } = nearly_working_supper()
    (since, was_asked) = (checkpoint(), each(false, true))
    cy.send(Server.answers.set(id, saturday, :yes))
    if was_asked { ann.send(Server.asks.send(id, friday, bo_id, "")) }
    bo.send(Server.answers.set(id, friday, :yes))
    expected = if was_asked { "Your request has a reply" } else { "A date works now" }
    wait(30s)
    expect mail_since(since).to("Ann").subjects() == [expected]
    wait(1h)
    bo.send(Server.answers.set(id, saturday, :yes))
    wait(30s)
    expect mail_since(since).to("Ann").subjects() == [expected]
  })
}

test "a date that worked but has passed doesn't hold back that mail" {
  play(() => {
    Supper { id, bo, cy, .. } = working_supper()
    wait(24h * 5)
    since = checkpoint()
    for guest in [bo, cy] { guest.send(Server.answers.set(id, saturday, :yes)) }
    wait(30s)
    expect mail_since(since).to("Ann").subjects() == ["A date works now"]
  })
}

test "that a date works again is mailed after a pause, if it still does and isn't fixed" {
  play(() => {
    Supper { id, ann, bo, .. } = working_supper()
    wait(30s)
    since = checkpoint()
    for answer in [Answer.no, :yes, :no, :yes] { bo.send(Server.answers.set(id, friday, answer)) }
    change = each("nothing", "backed out", "fixed")
    if change == "backed out" { bo.send(Server.answers.set(id, friday, :no)) }
    if change == "fixed" { ann.send(Server.fixing.fix(id, friday)) }
    wait(8m + 30s)
    expect mail_since(since).to("Ann").is_empty()
    wait(30m)
    expect mail_since(since).to("Ann").subjects()
      == if change == "nothing" { ["A date works now"] } else { [] }
  })
}

// ## Outages

const new_dates = "There are new dates to answer"

test "news that waited out an outage comes as one mail, and the next is ten minutes after that" {
  play(() => {
    Party { id, oz, .. } = start_party()
    set_peer("smtp", :down)
    for day in 10..16 {
      oz.send(Server.dates.add(id, [march(day)]))
      wait(11m)
    }

    (since, adds_seventh) = (checkpoint(), each(false, true))
    set_peer("smtp", :ok)
    expect becomes_true(15m, () => not mail_since(since).to("Meg").is_empty())
    wait(2m)
    if adds_seventh { oz.send(Server.dates.add(id, [march(16)])) }
    wait(1h)
    megs = mail_since(since).to("Meg")
    expect megs.subjects() == List<Text>.filled(1 + Int(adds_seventh), new_dates)
    if megs.mails is [first, second] { expect second.sent_at - first.sent_at >= 10m.ms() }
  })
}

test "news that comes while a mail is on its way has a mail of its own, after the pause" {
  play(() => {
    (Party { id, oz, .. }, since) = (start_party(), checkpoint())
    set_peer("smtp", :slow(20s))
    for day in [10, 11] {
      oz.send(Server.dates.add(id, [march(day)]))
      wait(5s)
    }

    for _ in 0..3 { wait(10m) }
    megs = mail_since(since).to("Meg")
    expect megs.subjects() == [new_dates, new_dates]
    expect megs.mails[1].sent_at - megs.mails[0].sent_at >= 10m.ms()
  })
}

test "a repeat isn't given up along with the letter that it waited behind" {
  play(() => {
    Party { id, oz, .. } = start_party()
    set_peer("smtp", :down)
    for day in [10, 11] {
      oz.send(Server.dates.add(id, [march(day)]))
      wait(40h)
    }

    since = checkpoint()
    set_peer("smtp", :ok)
    wait(1h)
    expect mail_since(since).to("Meg").subjects() == [new_dates]
  })
}

test "news that was dropped unsent holds back no later mail" {
  play(() => {
    Supper { id, ann, .. } = working_supper()
    set_peer("smtp", :down)
    ann.send(Server.fixing.fix(id, friday))
    ann.send(Server.fixing.reopen(id, friday))
    wait(10s)
    set_peer("smtp", :ok)
    wait(1m)
    since = checkpoint()
    ann.send(Server.fixing.fix(id, friday))
    wait(30s)
    expect mail_since(since).to("Bo").first_lines() == ["Supper: A date has been fixed"]
  })
}

test "news that comes true again while its letter is being looked at isn't lost" {
  play(() => {
    Supper { id, ann, .. } = working_supper()
    simulate(only: [], () => {
      for move in [Server.fixing.fix(id, friday), Server.fixing.reopen(id, friday)] {
        ann.send(move)
      }

      since = checkpoint()
      ann.send(Server.fixing.fix(id, friday))
      wait(11m + 30s)
      expect mail_since(since).to("Bo").first_lines().last() == "Supper: A date has been fixed"
    })
  })
}

// ## A fixed gathering that's called off or moved

// Bo, Cy and Di have each had just these texts, and nobody else has had any.
fn expect_each_guest_got(bag: Mailbag, texts: [Text]) {
  for name in ["Bo", "Cy", "Di"] { expect bag.to(name).texts() == texts }
  expect bag.mails.size == 3 * texts.size
}

test "deleting a fixed gathering tells each guest once, even across an outage and a restart" {
  play(() => {
    Supper { id, ann, .. } = fixed_supper()
    join_by_group_link([ann], ann, id)
    (since, is_down) = (checkpoint(), each(false, true))
    if is_down { set_peer("smtp", :down) }
    ann.send(Server.gatherings.delete(id, Seen.of(some(friday))))
    if is_down {
      wait(5m)
      kill()
      start([])
      wait(20m)
      set_peer("smtp", :ok)
    }

    wait(1h)
    expect_each_guest_got(mail_since(since), ["Supper: This gathering has been called off"])
  })
}

test "a new place is mailed without its name, and more changes come as one mail after a pause" {
  play(() => {
    (Supper { id, ann, .. }, since) = (fixed_supper(), checkpoint())
    moved: Text = "Supper: The place has changed\n\nhttps://app.example/gatherings/{id}"
    for place in ["The Crown", "The Anchor", "The Bell"] {
      change_details(ann, id, it => { it.place = place })
      wait(2m)
    }

    wait(3m + 59s)
    expect_each_guest_got(mail_since(since), [copy moved])
    wait(1h)
    expect_each_guest_got(mail_since(since), [copy moved, moved])
  })
}

test "a save that renames the gathering and clears its place is one mail, under the new name" {
  play(() => {
    (Supper { id, ann, .. }, since) = (fixed_supper(), checkpoint())
    change_details(ann, id, it => {
      it.title = "Dinner"
      it.place = ""
    })

    wait(1h)
    moved: Text = "Dinner: The place has changed\n\nhttps://app.example/gatherings/{id}"
    expect_each_guest_got(mail_since(since), [moved])
  })
}

test "no other detail is mailed" {
  play(() => {
    (Supper { id, ann, .. }, since) = (fixed_supper(), checkpoint())
    change_details(ann, id, it => match each("note", "turnout", "name", "nothing") {
      "note" => it.note = "Come hungry."
      "turnout" => it.min_turnout = 1
      "name" => it.title = "Dinner"
      else => {}
    })

    wait(1h)
    expect mail_since(since).is_empty()
  })
}

test "nobody is told of a move or a deletion once the date has passed or been reopened" {
  play(() => {
    (Supper { id, ann, .. }, has_passed) = (fixed_supper(), each(true, false))
    if not has_passed { ann.send(Server.fixing.reopen(id, friday)) }
    wait(if has_passed { 24h * 5 } else { 1h })
    since = checkpoint()
    change_details(ann, id, it => { it.place = "The Crown" })
    wait(1h)
    shown_id = ann.send(Server.overview.show(id)).fixed?.id
    ann.send(Server.gatherings.delete(id, Seen.of(shown_id)))
    wait(1h)
    expect mail_since(since).is_empty()
  })
}

test "a move that's waiting isn't mailed to a guest who has gone, or once the plan is off" {
  play(() => {
    (Supper { id, ann, di, .. }, since) = (fixed_supper(), checkpoint())
    set_peer("smtp", :down)
    change_details(ann, id, it => { it.place = "The Crown" })
    wait(1m)
    expected: List<Text> = match each("left", "removed", "reopened", "deleted") {
      "left" => {
        di.send(Server.invitations.leave(id))
        []
      }
      "removed" => {
        ann.send(Server.guests.remove(id, di_id))
        []
      }
      "reopened" => {
        ann.send(Server.fixing.reopen(id, friday))
        ["The date is open again"]
      }
      else => {
        ann.send(Server.gatherings.delete(id, Seen.of(some(friday))))
        ["This gathering has been called off"]
      }
    }

    set_peer("smtp", :ok)
    wait(1h)
    expect mail_since(since).to("Di").subjects() == expected
  })
}

test "deleting just after reopening mails nobody, even if the reopening hadn't been mailed yet" {
  play(() => {
    (Supper { id, ann, .. }, since) = (fixed_supper(), checkpoint())
    set_peer("smtp", :down)
    ann.send(Server.fixing.reopen(id, friday))
    wait(1m)
    ann.send(Server.gatherings.delete(id, Seen.of(none)))
    set_peer("smtp", :ok)
    wait(1h)
    expect mail_since(since).is_empty()
  })
}

test "a guest who leaves as the gathering is deleted is mailed only if they were too late" {
  play(() => {
    Supper { id, ann, di, .. } = fixed_supper()
    racers = [ann, di]
    moves = [Server.gatherings.delete(id, Seen.of(some(friday))), Server.invitations.leave(id)]
    simulate(only: [], () => {
      since = checkpoint()
      statuses = tasks.map_index(2, i => racers[i].post_call(moves[i]).status())
      wait(30s)
      expect statuses is [200, 200 | 404]
      expect mail_since(since).recipients()
        == if statuses[1] == 404 { ["Bo", "Cy", "Di"] } else { ["Bo", "Cy"] }
    })
  })
}
