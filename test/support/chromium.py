"""Serves the built site, and drives it in Chromium."""
import contextlib, functools, http.server, json, os, select, shutil, subprocess, sys, tempfile
import threading, time


class Tab:
    """A tab in a new Chromium, which is driven through its debugging pipe."""

    def __init__(self, chromium, profile):
        commands, self.commands = os.pipe()
        self.replies, replies = os.pipe()
        flags = "--headless --no-sandbox --disable-gpu --remote-debugging-pipe"
        line = f'exec "$0" {flags} --user-data-dir="$1" 3<&{commands} 4>&{replies}'
        self.process = subprocess.Popen(
            ["bash", "-c", line, chromium, profile],
            pass_fds=(commands, replies), stderr=subprocess.DEVNULL,
        )
        os.close(commands)
        os.close(replies)
        self.sent, self.unread, self.session = 0, b"", {}
        target = self.call("Target.createTarget", url="about:blank")
        self.session = self.call("Target.attachToTarget", flatten=True, **target)
        self.call("Page.enable")
        self.call("Page.addScriptToEvaluateOnNewDocument", source="""
            window.pauses = [0]
            new PerformanceObserver(list => pauses.push(...list.getEntries().map(it => it.duration)))
              .observe({ type: "longtask" })""")

    def call(self, method, **params):
        self.sent += 1
        message = {"id": self.sent, "method": method, "params": params, **self.session}
        os.write(self.commands, json.dumps(message).encode() + b"\0")
        while True:
            while b"\0" not in self.unread:
                is_ready = select.select([self.replies], [], [], 60)[0]
                more = os.read(self.replies, 1 << 20) if is_ready else b""
                if not more:
                    sys.exit(f"Chromium didn't answer {method}.")
                self.unread += more
            text, self.unread = self.unread.split(b"\0", 1)
            reply = json.loads(text)
            if reply.get("id") == self.sent:
                return reply["result"]

    def run(self, code):
        reply = self.call("Runtime.evaluate", expression=code, returnByValue=True)
        return reply["result"].get("value")

    def becomes_true(self, seconds, code):
        deadline = time.monotonic() + seconds
        while self.run(f"!!({code})") is not True:
            if time.monotonic() > deadline:
                return False
            time.sleep(0.1)
        return True

    def press(self, label):
        # From a timer, so that the browser counts the work as one of the page's tasks.
        self.run(f"""setTimeout(() => [...document.querySelectorAll("button")]
            .find(it => it.innerText.trim() == "{label}")?.click())""")
        time.sleep(0.1)

    def close(self):
        self.process.terminate()
        self.process.wait()


class QuietHandler(http.server.SimpleHTTPRequestHandler):
    def log_message(self, *_):
        pass


def serve(handler=QuietHandler):
    """Serves the built site, and returns its address."""
    in_site = functools.partial(handler, directory=os.environ["SITE"])
    server = http.server.ThreadingHTTPServer(("127.0.0.1", 0), in_site)
    threading.Thread(target=server.serve_forever, daemon=True).start()
    return f"http://127.0.0.1:{server.server_port}/"


@contextlib.contextmanager
def new_tab():
    chromium = os.environ.get("CHROME_PATH") or shutil.which("chromium")
    if not chromium:
        with open(os.environ["SKIP_FILE"], "w") as reason:
            reason.write("There's no Chromium.")
        sys.exit()

    with tempfile.TemporaryDirectory(ignore_cleanup_errors=True) as profile:
        with contextlib.closing(Tab(chromium, profile)) as tab:
            yield tab
