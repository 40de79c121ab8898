#!/usr/bin/env python3
"""Opens puzzles at the size limits in Chromium, and fails if the page ever stops responding.

Page tests run on a simulated clock, so only this sees how long a person would wait.
"""
import base64, contextlib, functools, http.server, json, os, random, select, shutil, subprocess
import sys, tempfile, threading, time

# The longest pause is about a second. This leaves room for a slow or busy machine.
LONGEST_PAUSE_MS = 5000
# A search that takes longer than this is stopped, as a writer would stop it.
PATIENCE_S = 6

# Each row lists a phrase's pieces, and its translation has a tag for each.
rng = random.Random(1)
SCATTERED = [rng.sample(range(150), 24) for _ in range(25)]
IN_BLOCKS = [
    [6 * ((row + block) % 25) + at for block in (0, 1, 3, 7) for at in range(6)] for row in range(25)
]
FEW_LONG = [range(24 * row, 24 * row + 24) for row in range(6)]

# A row's roles. The first is the last order to be tried, and every order fits the second.
FOUR_PARTS = [role for role in ("other", "object", "verb", "subject") for _ in range(6)]
ONE_PART = ["other"] * 24
SYNONYMS, FREE_ORDER = {"allows_synonyms": True}, {"has_free_order": True}
PAIRED = {"pairs": [{"phrase": at, "translation": at} for at in range(25)]}

# A name, the rows, their roles, and the rest of the draft.
PUZZLES = [
    ("many short rows", [range(6 * row, 6 * row + 6) for row in range(25)], [], {}),
    ("a few long rows", FEW_LONG, [], {}),
    ("many long rows and many rivals", IN_BLOCKS, [], {}),
    ("many long rows and few rivals", SCATTERED, [], {}),
    ("the same with synonyms", SCATTERED, [], SYNONYMS),
    ("pairs whose clashes are too slow to decide", IN_BLOCKS, [], SYNONYMS | PAIRED),
]
# largest_with_roles.py runs these, since all nine take over a minute.
PUZZLES_WITH_ROLES = [
    ("long sentences and many rivals", IN_BLOCKS, FOUR_PARTS, {}),
    ("a few long sentences of one part", FEW_LONG, ONE_PART, {}),
    ("long sentences in free order, all paired", SCATTERED, FOUR_PARTS, SYNONYMS | FREE_ORDER | PAIRED),
]


def draft(rows, roles, rest):
    return {
        **rest,
        "phrases": [
            {"id": at, "text": " ".join(f"p{piece}" for piece in row)} for at, row in enumerate(rows)
        ],
        "translations": [
            {"id": at, "text": f"t{at}", "tags": [f"m{piece}" for piece in row], "roles": roles}
            for at, row in enumerate(rows)
        ],
    }


def fragment(rows, roles, rest):
    text = json.dumps(draft(rows, roles, rest))
    return "#puzzle-" + base64.urlsafe_b64encode(text.encode()).decode().rstrip("=")


class Tab:
    """A tab in a new Chromium, which is driven through its debugging pipe."""

    def __init__(self, chromium, profile):
        commands, self.commands = os.pipe()
        self.replies, replies = os.pipe()
        flags = "--headless --no-sandbox --disable-gpu --remote-debugging-pipe"
        line = f'exec "$0" {flags} --user-data-dir="$1" 3<&{commands} 4>&{replies}'
        self.process = subprocess.Popen(
            ["bash", "-c", line, chromium, profile],
            pass_fds=(commands, replies), stderr=subprocess.DEVNULL,
        )
        os.close(commands)
        os.close(replies)
        self.sent, self.unread, self.session = 0, b"", {}
        target = self.call("Target.createTarget", url="about:blank")
        self.session = self.call("Target.attachToTarget", flatten=True, **target)
        self.call("Page.enable")
        self.call("Page.addScriptToEvaluateOnNewDocument", source="""
            window.pauses = [0]
            new PerformanceObserver(list => pauses.push(...list.getEntries().map(it => it.duration)))
              .observe({ type: "longtask" })""")

    def call(self, method, **params):
        self.sent += 1
        message = {"id": self.sent, "method": method, "params": params, **self.session}
        os.write(self.commands, json.dumps(message).encode() + b"\0")
        while True:
            while b"\0" not in self.unread:
                is_ready = select.select([self.replies], [], [], 60)[0]
                more = os.read(self.replies, 1 << 20) if is_ready else b""
                if not more:
                    sys.exit(f"Chromium didn't answer {method}.")
                self.unread += more
            text, self.unread = self.unread.split(b"\0", 1)
            reply = json.loads(text)
            if reply.get("id") == self.sent:
                return reply["result"]

    def run(self, code):
        reply = self.call("Runtime.evaluate", expression=code, returnByValue=True)
        return reply["result"].get("value")

    def becomes_true(self, seconds, code):
        deadline = time.monotonic() + seconds
        while self.run(f"!!({code})") is not True:
            if time.monotonic() > deadline:
                return False
            time.sleep(0.1)
        return True

    def press(self, label):
        # From a timer, so that the browser counts the work as one of the page's tasks.
        self.run(f"""setTimeout(() => [...document.querySelectorAll("button")]
            .find(it => it.innerText.trim() == "{label}")?.click())""")
        time.sleep(0.1)

    def close(self):
        self.process.terminate()
        self.process.wait()


def longest_pause(tab, address):
    tab.call("Page.navigate", url=address)
    if not tab.becomes_true(30, 'document.querySelector(".stage-bar h2")?.innerText == "Untitled"'):
        sys.exit("The puzzle didn't open.")
    if not tab.becomes_true(PATIENCE_S, 'document.querySelector(".verdict [aria-busy=false]")'):
        tab.press("Stop")
    for label in ["Look ahead", "Write", "Print"]:
        tab.press(label)
    if not tab.becomes_true(30, 'document.querySelector(".sheet")'):
        sys.exit("The handout didn't appear.")
    return round(tab.run("Math.max(...pauses)"))


class QuietHandler(http.server.SimpleHTTPRequestHandler):
    def log_message(self, *_):
        pass


def serve(handler=QuietHandler):
    """Serves the built site, and returns its address."""
    in_site = functools.partial(handler, directory=os.environ["SITE"])
    server = http.server.ThreadingHTTPServer(("127.0.0.1", 0), in_site)
    threading.Thread(target=server.serve_forever, daemon=True).start()
    return f"http://127.0.0.1:{server.server_port}/"


@contextlib.contextmanager
def new_tab():
    chromium = os.environ.get("CHROME_PATH") or shutil.which("chromium")
    if not chromium:
        with open(os.environ["SKIP_FILE"], "w") as reason:
            reason.write("There's no Chromium.")
        sys.exit()

    with tempfile.TemporaryDirectory(ignore_cleanup_errors=True) as profile:
        with contextlib.closing(Tab(chromium, profile)) as tab:
            yield tab


def main(puzzles):
    site, worst = serve(), 0
    for name, rows, roles, rest in puzzles:
        with new_tab() as tab:
            pause = longest_pause(tab, site + fragment(rows, roles, rest))
        print(f"{name}: {pause} ms", flush=True)
        worst = max(worst, pause)
    if worst > LONGEST_PAUSE_MS:
        sys.exit(f"The page froze for {worst} ms.")


if __name__ == "__main__":
    main(PUZZLES)
