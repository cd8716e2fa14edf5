// Saying who a named guest turned out to be.
import test_tabs { BrowserTab, css }
import server/scenarios { becomes_true, kill, start, wait }
import ../account { joined, joined_as }
import ../cast {
  Party, bea_id, board_of, friday, gran_id, guest_named, join_by_group_link, meg_id, party_plan,
  personal_code, start_party, uncle_id,
}
import ../fixing
import ../gatherings { Plan }
import ../guests { NewGuest }
import ../invitations
import ../main { play }
import ../matching

with scenarios, test_tabs

fn pick(tab: BrowserTab, name: Str) { tab.click(css("[role=option]", text: name)) }

fn open_from_first_card(tab: BrowserTab) {
  tab.click(css(".waiting .date:first-child .awaited li:first-child button", text: "Already here?"))
}

test "from a waiting date's card, the organizer picks, sees what will happen, and confirms" {
  play(() => {
    Party { id, oz, .. } = start_party()
    tab = oz.open_tab("/gatherings/{id}")
    expect tab.texts(css(".waiting .awaited p:has(.badge)"))
      == List.filled(3, "Gran Can't do without")
    open_from_first_card(tab)
    expect tab.texts(css("[role=option]")) == ["Meg", "Al", "Bea"]
    pick(tab, "Meg")
    expect tab.texts(css("dialog li")) == [
      "The two rows become one: Meg (invited as Gran).",
      "Meg becomes essential, as Gran is.",
      "Meg keeps every answer, and nobody is told.",
      "Gran's unused link stops working. This can't be undone.",
    ]

    tab.click("Confirm")
    expect tab.count(css("dialog")) == 0 and tab.is_visible("Gran is now listed as Meg.")
    expect tab.texts(css(".group h2, .leaf b, .ask"))
      == ["Works now", "5", "One ask away", "6", "Ask Meg", "Further off", "7"]
    tab.click("Guests")
    expect tab.texts(css(".guests strong")) == ["Uncle Bo", "Meg", "Al", "Bea"]
    expect tab.has_text(css(".guests"), "Meg (invited as Gran)")
    expect tab.attribute("Meg is essential", "aria-pressed") == "true"
  })
}

test "from the guest list, while a date is fixed, the dialog follows the stars" {
  play(() => {
    Party { id, oz, .. } = start_party()
    oz.send(Server.matching.merge(id, gran_id, meg_id))
    oz.send(Server.fixing.fix(id, friday))
    (tab, star) = (oz.open_tab("/gatherings/{id}?section=guests"), css("dialog li:nth-child(2)"))
    tab.click("Already here? Uncle Bo")
    expect tab.texts(css("[role=option]")) == ["Meg (invited as Gran)", "Al", "Bea"]
    tab.type("Find a guest", "be")
    tab.press("enter")
    expect tab.is_focused("Back")  // so that a second Enter confirms nothing
    expect tab.texts(star) == ["Neither is essential, and that stays so."]

    oz.send(Server.guests.set_essential(id, uncle_id, true))
    expect becomes_true(3s, () => tab.texts(star) == ["Bea becomes essential, as Uncle Bo is."])
    oz.send(Server.guests.set_essential(id, bea_id, true))
    expect becomes_true(3s, () => tab.texts(star) == ["Bea stays essential."])
    tab.click("Confirm")
    expect tab.has_text(css(".guests"), "Bea (invited as Uncle Bo)")
  })
}

test "if the picked guest goes before it's confirmed, the dialog stays and says why not" {
  play(() => {
    Party { id, oz, meg, .. } = start_party()
    (tab, code) = (oz.open_tab("/gatherings/{id}"), personal_code(oz, id, "Gran"))
    oz.send(Server.guests.remove(id, uncle_id))
    oz.send(Server.guests.remove(id, bea_id))
    wait(3s)
    open_from_first_card(tab)
    pick(tab, "Meg")
    reason = if each(true, false) {
      meg.send(Server.invitations.leave(id))
      "Meg has left."
    } else {
      oz.send(Server.guests.remove(id, meg_id))
      "The guest that you picked is no longer on the list."
    }

    expect becomes_true(3s, () => tab.count(css(".waiting")) == 0)
    tab.click("Confirm")
    expect tab.has_text(css("dialog"), reason)
    expect guest_named(oz, id, "Gran").is_essential
    expect joined("Rosa").send(Server.invitations.accept(code)) == id
  })
}

test "going back or canceling changes nothing" {
  play(() => {
    Party { id, oz, .. } = start_party()
    (tab, before) = (oz.open_tab("/gatherings/{id}?section=guests"), board_of(oz, id))
    tab.click("Already here? Gran")
    pick(tab, "Al")
    tab.click("Back")
    if each(true, false) { pick(tab, "Meg") }
    tab.click("Cancel")
    expect tab.count(css("dialog")) == 0 and board_of(oz, id) == before
  })
}

test "it's offered only while another guest has joined and not left" {
  play(() => {
    (oz, meg) = (joined("Oz"), joined("Meg"))
    var plan = Plan { ..party_plan(), organizer_comes: each(false, true) }
    plan.details.min_turnout = 1
    id = oz.send(Server.gatherings.create(plan))
    (section, links) = each(("guests", 2), ("dates", 6))
    tab = oz.open_tab("/gatherings/{id}?section={section}")
    offers = css("button", text: "Already here?")
    expect tab.count(css("button", text: "Copy their link")) == links and tab.count(offers) == 0

    join_by_group_link([meg], oz, id)
    expect becomes_true(3s, () => tab.count(offers) == links)
    meg.send(Server.invitations.leave(id))
    expect becomes_true(3s, () => tab.count(offers) == 0)
  })
}

fn warnings(tab: BrowserTab) -> List<Text> { tab.texts(css("dialog .alert")) }

fn first_row(tab: BrowserTab) -> Text {
  tab.texts(css(".guests li:first-child .who > :is(strong, span)")).join(" ")
}

test "picking a guest for a second place warns, and the list then keeps both names" {
  play(() => {
    Party { id, oz, meg, .. } = start_party()
    oz.send(Server.guests.set_essential(id, uncle_id, true))
    tab = oz.open_tab("/gatherings/{id}?section=guests")
    tab.click("Already here? Gran")
    pick(tab, "Meg")
    expect warnings(tab).is_empty()
    tab.click("Confirm")

    before = board_of(oz, id)
    for button in ["Cancel", "Confirm"] {
      expect board_of(oz, id) == before
      tab.click("Already here? Uncle Bo")
      pick(tab, "Meg (invited as Gran)")
      expect warnings(tab) == [
        "Meg is already invited as Gran. One person's answers will stand for Gran and Uncle Bo.",
      ]
      tab.click(button)
    }

    expect first_row(tab) == "Meg (invited as Gran and Uncle Bo)"
    tab.close()
    kill()
    start([])
    meg.send(Server.invitations.leave(id))
    join_by_group_link([meg], oz, id)
    reopened = oz.open_tab("/gatherings/{id}?section=guests")
    expect first_row(reopened) == "Meg (invited as Gran and Uncle Bo)"
    expect reopened.attribute("Meg is essential", "aria-pressed") == "true"
  })
}

test "so does picking one who came by a personal link, even under that link's own name" {
  play(() => {
    Party { id, oz, .. } = start_party()
    (name, was_listed, listed) = each(
      ("Rosa", "Rosa (invited as Uncle Bo)", "Rosa (invited as Uncle Bo and Gran)"),
      ("Uncle Bo", "Uncle Bo", "Uncle Bo (invited as Gran)"),
    )
    _ = joined_as(name, "rosa").send(Server.invitations.accept(personal_code(oz, id, "Uncle Bo")))
    tab = oz.open_tab("/gatherings/{id}?section=guests")
    tab.click("Already here? Gran")
    pick(tab, was_listed)
    expect warnings(tab) == [
      "{name} is already invited as Uncle Bo. One person's answers will stand for Uncle Bo and Gran.",
    ]
    tab.click("Confirm")
    expect first_row(tab) == listed
  })
}

test "the warning comes if the picked guest gains a place while the confirmation is open" {
  play(() => {
    Party { id, oz, .. } = start_party()
    tab = oz.open_tab("/gatherings/{id}?section=guests")
    tab.click("Already here? Uncle Bo")
    pick(tab, "Meg")
    oz.send(Server.matching.merge(id, gran_id, meg_id))
    expect becomes_true(3s, () => warnings(tab).size == 1)
  })
}

test "the list leaves out a name that's repeated, and the guest's own" {
  play(() => {
    Party { id, oz, .. } = start_party()
    oz.send(Server.matching.merge(id, uncle_id, meg_id))
    for name in ["Meg", "Vi", "Uncle Bo", "Gran"] {
      oz.send(Server.guests.add(id, NewGuest { name, is_essential: false }))
      newest = board_of(oz, id).guests.last()?.id else panic("it's just been added")
      oz.send(Server.matching.merge(id, newest, meg_id))
    }

    oz.send(Server.guests.remove(id, gran_id))
    expect first_row(oz.open_tab("/gatherings/{id}?section=guests"))
      == "Meg (invited as Uncle Bo, Vi, and Gran)"
  })
}
