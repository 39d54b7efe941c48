#!/usr/bin/env python3
# Starts the built server on data from the release before pins had saved numbers (7044e7f).
# There, Ben, Cat and Dev each pinned a comment on "Field" and Ben removed his, so Cat's showed as 1
# and Dev's as 2. Ben also pinned one on "Window".
import contextlib, json, os, pathlib, subprocess, time, urllib.request

URL = os.environ["URL"]


@contextlib.contextmanager
def server():
    running = subprocess.Popen([os.environ["PROGRAM"]], env={**os.environ, "DATA": "data"})
    try:
        for _ in range(600):
            assert running.poll() is None, "the server didn't start"
            with contextlib.suppress(OSError):
                urllib.request.urlopen(f"{URL}/healthz")
                break
            time.sleep(0.1)
        yield
    finally:
        running.kill()
        running.wait()


def signed_in(name):
    opener = urllib.request.build_opener(urllib.request.HTTPCookieProcessor())

    def call(path, **arguments):
        body, headers = json.dumps(arguments).encode(), {"content-type": "application/json"}
        return json.load(opener.open(urllib.request.Request(f"{URL}/_calls/{path}", body, headers)))

    call("account/sign_in", email=f"{name}@example.com", password="a-long-password")
    return call


def expect_pins(call, thread_id, expected):
    comments = call("discussion/list", thread_id=thread_id)
    pins = [(it["pin"]["number"], it["author"]) for it in comments if it.get("pin")]
    assert pins == expected, pins


os.mkdir("data", 0o700)
saved = pathlib.Path(__file__).parent / "data" / "unnumbered_pins.tar.gz"
subprocess.run(["tar", "-xzf", saved, "--no-same-owner", "-C", "data"], check=True)

with server():
    cat = signed_in("cat")
    ids = {card["label"]["title"]: card["id"] for card in cat("wall/cards", before=None)["silent"]}
    field = ids["Field"]
    expect_pins(cat, field, [(1, "cat"), (2, "dev")])
    expect_pins(cat, ids["Window"], [(1, "ben")])
    [own] = [it for it in cat("discussion/list", thread_id=field) if it["may_remove"]]
    cat("discussion/remove", thread_id=field, id=own["id"])
    expect_pins(cat, field, [(2, "dev")])

with server():
    ben = signed_in("ben")
    ben("discussion/post", thread_id=field, reply_to=None, spot={"across": 1, "down": 2}, text="Hm.")
    expect_pins(ben, field, [(2, "dev"), (3, "ben")])
