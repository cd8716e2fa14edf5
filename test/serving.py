# What the scripts share: the built server, and people who call it.
import contextlib, http.cookiejar, json, os, re, subprocess, tempfile, time, urllib.request, uuid

site = f"http://127.0.0.1:{os.environ['PORT']}"
admin_email, password = "ann@example.com", uuid.uuid4().hex
log = tempfile.NamedTemporaryFile("a")  # The server prints its mail here too.


class Person:
    def __init__(self):
        self.cookies = http.cookiejar.CookieJar()
        self.browser = urllib.request.build_opener(
            urllib.request.HTTPCookieProcessor(self.cookies), urllib.request.ProxyHandler({}))

    def call(self, name, /, **arguments):
        headers = {"Content-Type": "application/json", "Idempotency-Key": uuid.uuid4().hex, "Origin": site}
        request = urllib.request.Request(f"{site}/_calls/{name}", json.dumps(arguments).encode(), headers)
        return json.load(self.browser.open(request, timeout=30))


def logged():
    with open(log.name) as file:
        return file.read()


def wait_for(find):
    for _ in range(600):
        with contextlib.suppress(OSError):
            if found := find():
                return found
        time.sleep(0.05)
    raise TimeoutError


@contextlib.contextmanager
def serving(data):
    settings = {"DATA": data, "SMTP": "log", "ADMIN_EMAIL": admin_email, "ADMIN_PASSWORD": password}
    server = subprocess.Popen([os.environ["PROGRAM"]], env=os.environ | settings, stdout=log, stderr=log)
    try:
        wait_for(lambda: Person().browser.open(f"{site}/healthz", timeout=5))
        yield
    finally:
        server.kill()
        server.wait()
        print(logged())


def admin():
    person = Person()
    person.call("account/sign_in", email=admin_email, password=password)
    return person


def sign_up(name):
    person, start = Person(), len(logged())
    account = {"name": name, "email": f"{uuid.uuid4().hex}@example.com", "password": password}
    person.call("account/join", **account)
    mailed = wait_for(lambda: re.search(r'"Your code to join"\n.* (\S+)\n', logged()[start:]))
    person.call("account/join", code=mailed[1], **account)
    return person
