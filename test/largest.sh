#!/bin/sh
# Gives the built server a gathering with the most dates and guests allowed, has every date wait on
# their answers, fixes one, says who a named guest is, and checks that it's all still there after
# the server is killed. Then one guest is picked for all the rest, and hears of a move and a deletion.
PYTHONPATH="$(dirname "$0")" exec python3 -B - <<'END'
import tempfile
from serving import admin, logged, serving, sign_up, wait_for

plan = {
    "details": {"title": "é" * 80, "place": "é" * 120, "note": "é" * 500, "min_turnout": 1},
    "time_zone": "Asia/Calcutta",  # Some browsers still report this older name.
    "slots": [{"day": f"2999-01-{day:02}", "starts": "19:00"} for day in range(1, 31)],
    "guests": [{"name": "é" * 100, "is_essential": False}] * 99,
    "organizer_comes": True,
}

with tempfile.TemporaryDirectory() as folder:
    with serving(f"{folder}/data"):
        call = admin().call
        gathering = call("gatherings/create", plan=plan)
        chasing = plan["details"] | {"min_turnout": 100, "answer_by": "2998-12-31"}
        call("gatherings/update", id=gathering, change={"was": plan["details"], "now": chasing})
        for date in call("overview/show", id=gathering)["board"]["dates"]:
            assert [guest["is_needed"] for guest in date["awaited"]] == [True] * 99

        assert call("reminders/send_to_all", id=gathering) == []  # None of them has joined.
        call("gatherings/update", id=gathering, change={"was": chasing, "now": chasing | {"min_turnout": 1}})
        last_date = call("overview/show", id=gathering)["dates"][-1]
        call("fixing/fix", id=gathering, date_id=last_date["id"])

        board = call("overview/show", id=gathering)["board"]
        call("guests/remove", id=gathering, guest_id=board["guests"][-1]["id"])
        sign_up("ö" * 100).call("invitations/accept", code=board["group_code"])
        listed = call("overview/show", id=gathering)["board"]["guests"]
        call("matching/merge", id=gathering, named_id=listed[1]["id"], picked_id=listed[99]["id"])
        call("guests/add", id=gathering, guest=plan["guests"][0])  # in the place that's now free

    with serving(f"{folder}/data"):
        shown = call("overview/show", id=gathering)
        assert shown["fixed"]["slot"]["day"] == "2999-01-30"
        assert [date["outlook"] for date in shown["board"]["dates"]] == ["works"] * 30
        assert shown["board"]["details"]["answer_by"] == "2998-12-31"
        assert len(shown["board"]["guests"]) == 100
        meg = shown["board"]["guests"][98]
        assert (meg["name"], meg["invited_as"]) == ("ö" * 100, ["é" * 100])

        for guest in shown["board"]["guests"]:
            if guest["id"] not in (meg["id"], listed[0]["id"]):
                call("matching/merge", id=gathering, named_id=guest["id"], picked_id=meg["id"])

        board = call("overview/show", id=gathering)["board"]
        assert [len(guest["invited_as"]) for guest in board["guests"]] == [0, 99]

        moved = board["details"] | {"place": "ö" * 120}
        call("gatherings/update", id=gathering, change={"was": board["details"], "now": moved})
        wait_for(lambda: f"{'é' * 80}: The place has changed" in logged())
        call("gatherings/delete", id=gathering, fixed_date_id=last_date["id"])
        wait_for(lambda: f"{'é' * 80}: This gathering has been called off" in logged())
END
