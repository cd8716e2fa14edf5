#!/bin/sh
# Asks Chromium where it draws each letter, since a page test can only measure whole elements. The
# first guest's name runs from right to left, and all that follows it has to run from left to right.
CHROMIUM=$(command -v chromium || command -v chromium-browser || command -v google-chrome) || {
  echo "there's no Chromium" > "$SKIP_FILE"
  exit 0
}

export CHROMIUM
PYTHONPATH="$(dirname "$0")" exec python3 -B - <<'END'
import contextlib, itertools, json, subprocess, tempfile
from serving import admin, serving, sign_up, site, wait_for

# Returns an element's letters from left to right, without those that take no room.
AS_DRAWN = """selector => {
  const element = document.querySelector(selector), range = new Range(), letters = []
  if (!element) return null
  const texts = document.createTreeWalker(element, NodeFilter.SHOW_TEXT)
  for (let text; text = texts.nextNode();) {
    for (let at = 0; at < text.length; at++) {
      range.setStart(text, at)
      range.setEnd(text, at + 1)
      const box = range.getBoundingClientRect()
      if (box.width > 0.5) letters.push([box.x, text.data[at]])
    }
  }
  return letters.sort((a, b) => a[0] - b[0]).map(letter => letter[1]).join("")
}"""


# Gives a function that sends a DevTools command to a new tab.
@contextlib.contextmanager
def browsing(profile):
    command = """exec "$CHROMIUM" --headless --no-sandbox --remote-debugging-pipe --window-size=1280,900 \
        --disable-background-networking --user-data-dir="$0" 3<&0 4>&1 >/dev/null 2>&1"""
    browser = subprocess.Popen(["sh", "-c", command, profile], stdin=subprocess.PIPE, stdout=subprocess.PIPE)
    numbers, session = itertools.count(1), {}

    def send(method, **params):
        number = next(numbers)
        browser.stdin.write(json.dumps({"id": number, "method": method, "params": params} | session).encode() + b"\0")
        browser.stdin.flush()
        while True:
            reply = json.loads(b"".join(itertools.takewhile(lambda byte: byte != b"\0", iter(lambda: browser.stdout.read(1), b""))))
            if reply.get("id") == number:
                return reply.get("result", {})

    try:
        session = send("Target.attachToTarget", flatten=True, **send("Target.createTarget", url="about:blank"))
        yield send
    finally:
        browser.terminate()
        browser.wait()


def as_drawn(send, selector):
    reading = f"({AS_DRAWN})({json.dumps(selector)})"
    return wait_for(lambda: send("Runtime.evaluate", expression=reading).get("result", {}).get("value"))


def fix_a_supper(ann, guests):
    gathering = ann.call("gatherings/create", plan={
        "details": {"title": "Supper", "min_turnout": 2},
        "time_zone": "UTC",
        "slots": [{"day": "2999-03-01"}, {"day": "2999-03-02"}],
    })
    code = ann.call("overview/show", id=gathering)["board"]["group_code"]
    for guest_id, guest in enumerate(guests, 3):
        guest.call("invitations/accept", code=code)
        ann.call("guests/set_essential", id=gathering, guest_id=guest_id, is_essential=True)
        guest.call("answers/set", id=gathering, date_id=1, answer="yes")
        guest.call("answers/set", id=gathering, date_id=2, answer="no")

    ann.call("fixing/fix", id=gathering, date_id=1)
    return gathering


# Each name, and its letters from left to right. The last three try to get out of an isolate.
names = [
    ("\u202eeneB", "Bene"),
    ("שרה", "הרש"),
    ("שרה 2!", "!2 הרש"),
    ("\u2069\u202eeneB", "Bene"),
    ("\u202eeneB\u2067", "Bene"),
    ("Al\u2029\u202eeneB", "Al Bene"),
]

with tempfile.TemporaryDirectory(ignore_cleanup_errors=True) as folder:
    with serving(f"{folder}/data"), browsing(f"{folder}/profile") as send:
        ann, meg = admin(), sign_up("Meg")
        for cookie in ann.cookies:
            send("Network.setCookie", name=cookie.name, value=cookie.value, url=site, secure=cookie.secure)

        for name, drawn in names:
            gathering = fix_a_supper(ann, [sign_up(name), meg])
            send("Page.navigate", url=f"{site}/gatherings/{gathering}")
            lines = [as_drawn(send, ".coming"), as_drawn(send, ".obstacles")]
            assert lines == [
                f"2 said yes: {drawn} and Meg",
                f"Needs a yes from {drawn} (said no) and Meg (said no).",
            ], ascii(lines)
END
