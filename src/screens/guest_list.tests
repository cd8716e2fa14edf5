// The organizer's guest list, and the table of everyone's answers.
import test_tabs { BrowserTab, css }
import server/scenarios { becomes_true }
import ../account { joined }
import ../answers
import ../cast {
  Supper, board_of, copied_code, fixed_supper, friday, joining_by_group_link, nearly_working_supper,
  personal_code, refusal, start_supper, sunday,
}
import ../guests { NewGuest }
import ../invitations
import ../main { play }

with scenarios, test_tabs

test "the organizer names a guest, sends their link, and sees them join" {
  play(() => {
    Supper { id, ann, di, .. } = nearly_working_supper()
    di.send(Server.invitations.leave(id))
    tab = ann.open_tab("/gatherings/{id}?section=guests")
    tab.type("New guest", "Gran")
    tab.click(css("[name=is_essential]"))
    tab.click("Add guest")
    expect tab.texts(css(".guests small"))
      == ["Answered 1 of 3", "Answered 1 of 3", "Has left", "Hasn't joined yet"]

    tab.click("Copy Gran's link")
    _ = joined("Rosa").send(Server.invitations.accept(copied_code(tab)))
    expect becomes_true(3s, () => tab.has_text(css(".guests"), "Rosa (invited as Gran)"))
    expect tab.attribute("Rosa is essential", "aria-pressed") == "true"
  })
}

test "the organizer stars and removes guests, joins in, and replaces the group link" {
  play(() => {
    Supper { id, ann, .. } = start_supper()
    old_code = board_of(ann, id).group_code
    tab = ann.open_tab("/gatherings/{id}?section=guests")
    expect tab.texts(css("[role=tab]")) == ["Dates", "Guests", "Answers"]
    for step in ["Bo is essential", "Cy is essential", "Remove Di", "Remove", "Add myself"] {
      tab.click(step)
    }

    expect tab.texts(css(".guests strong")) == ["Bo", "Cy", "Ann"]
      and tab.texts(css("[role=tab] .badge")) == ["3"]
    expect board_of(ann, id).guests.map(it => it.is_essential) == [false, true, false]

    for step in ["Replace it", "Replace", "Copy group link"] { tab.click(step) }
    expect copied_code(tab) == board_of(ann, id).group_code and copied_code(tab) != old_code
  })
}

test "a personal link brings back a guest who has left, after the group link is replaced" {
  play(() => {
    (Supper { id, ann, .. }, rosa) = (fixed_supper(), joined("Rosa"))
    ann.send(Server.guests.add(id, NewGuest { name: "Gran", is_essential: false }))
    by_grans_link = Server.invitations.accept(personal_code(ann, id, "Gran"))
    by_old_link = joining_by_group_link(ann, id)
    _ = rosa.send(by_grans_link)
    rosa.send(Server.answers.set(id, friday, :yes))
    rosa.send(Server.invitations.leave(id))
    ann.send(Server.invitations.replace_group_link(id))

    expect refusal(rosa, by_old_link).starts_with("This invitation link doesn't work")
    expect rosa.send(by_grans_link) == id
    expect ann.open_tab("/gatherings/{id}?section=guests").texts(css(".guests li:last-child .who"))
      == ["Rosa (invited as Gran) Answered 0 of 3"]
  })
}

test "the table has each guest's answer under its date" {
  play(() => {
    Supper { id, ann, cy, .. } = nearly_working_supper()
    cy.send(Server.answers.set(id, sunday, :no))
    tab = ann.open_tab("/gatherings/{id}?section=answers")
    expect tab.texts(css("tbody :has(> .star)")) == ["Bo"]
    expect tab.texts(css("thead th")) == ["Guest", "Fri, Mar 5", "Sat, Mar 6 7:00 PM", "Sun, Mar 7"]
    expect tab.texts(css("tbody td, tbody th")).chunks(4).map(row => row.join(", ")) == [
      "Bo, Could rearrange, No answer, No answer",
      "Cy, Yes, No answer, No",
      "Di, Could rearrange, No answer, No answer",
    ]
  })
}
