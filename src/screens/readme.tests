// README.md's example, step by step.
import test_tabs { css, open_tab }
import server/scenarios { becomes_true, checkpoint, wait }
import ../account { join_by_form }
import ../cast { copied_code }
import ../mailbag { mail_since }
import ../main { play }

test "two newcomers get from a plan, through a request, to a fixed date" with scenarios, test_tabs {
  play(() => {
    ann = open_tab("/")
    join_by_form(ann, "Ann")
    ann.click("Plan a gathering")
    ann.type("Name", "Supper")
    ann.click("March 5, 2027")
    ann.type("Guest 1", "Bo")
    ann.click("Guest 1 is essential")
    ann.type("Smallest worthwhile turnout", "2")
    for step in ["Create and get the links", "Copy Bo's link"] { ann.click(step) }

    bo = open_tab("/join/{copied_code(ann)}", browser: "private")
    join_by_form(bo, "Bo")
    for step in ["Join and see the dates", "Could rearrange: Friday, Mar 5"] { bo.click(step) }

    ann.click("Dates")
    expect becomes_true(3s, () => ann.has_text(css(".one_ask_away"), "Works if Bo rearranges."))
    wait(1s)
    for step in ["Ask Bo", "Send the request"] { ann.click(step) }

    wait(3s)
    bo.click("Yes, I'll be there")

    wait(3s)
    since = checkpoint()
    expect ann.has_text(css(".works"), "Bo rearranged and said yes.")
    for step in ["Fix this date: Friday, Mar 5", "Fix it"] { ann.click(step) }
    wait(3s)
    expect ann.is_visible("The date is fixed") and bo.is_visible("The date is fixed")
    expect mail_since(since).to("Bo").first_lines() == ["Supper: A date has been fixed"]
  })
}
