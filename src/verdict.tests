import ./gathering { Answer, Details, Guest, Turnout }

// A gathering whose guests have given these answers for date 0. Each guest's id is their position.
fn answered(min_turnout: Turnout, essential: [Answer?], others: [Answer?]) -> Gathering {
  var gathering = Gathering {
    organizer_id: "ann",
    group_code: "code",
    details: Details { title: "Supper", min_turnout },
  }

  for id, given in essential + others {
    var guest = Guest { name: "{id}", seat: :joined("{id}"), is_essential: id < essential.size }
    if given is some(answer) { guest.answers[0] = answer }
    guest.answers[1] = :yes  // A yes for another date mustn't help.
    gathering.guests[id] = guest
  }

  gathering
}

fn rescuers(gathering: Gathering) -> List<Int> {
  gathering.guests.keys().filter(id => can_rescue(gathering, 0, id))
}

test "a date works when the turnout is just reached, and not below that" {
  expect works(answered(2, [:yes], [:yes, :no]), 0)
  expect not works(answered(3, [:yes], [:yes, :no]), 0)
  expect not works(answered(1, [], []), 0)
}

test "no crowd makes up for an essential guest" {
  missing: Answer? = each(none, some(:no), some(:could_rearrange))
  expect not works(answered(1, [missing], [:yes, :yes, :yes]), 0)
}

test "an offer to rearrange doesn't count toward the turnout" {
  expect not works(answered(2, [], [:yes, :could_rearrange, :could_rearrange]), 0)
}

test "anyone who could rearrange can make up a turnout that's one short" {
  expect rescuers(answered(2, [:yes], [:could_rearrange, :no, none, :could_rearrange])) == [1, 4]
}

test "only the missing essential guest can rescue a date, and they add to its turnout" {
  expect rescuers(answered(2, [:could_rearrange], [:yes, :could_rearrange])) == [0]
}

test "nobody rescues a date that needs two people, or that already works" {
  expect rescuers(answered(1, [:could_rearrange, :could_rearrange], [:yes])).is_empty()
  expect rescuers(answered(3, [:could_rearrange], [:yes, :could_rearrange])).is_empty()
  expect rescuers(answered(1, [:yes], [:could_rearrange])).is_empty()
}
