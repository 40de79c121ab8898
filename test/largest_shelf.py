#!/usr/bin/env python3
"""Opens the Puzzles menu in Chromium, with 30 saved puzzles at the size limits and two small ones.

Only this runs the real worker, since a page test runs its jobs on the page's thread.
"""
import json, sys, time

sys.dont_write_bytecode = True
from support import chromium, puzzles, timing

WATCH_S = 8
# With the worker, no pause reaches 50 ms. Searching on the page's thread would fill the whole watch.
ALL_PAUSES_MS = 1000

KINDS = [puzzle[1:] for puzzle in puzzles.PUZZLES + puzzles.PUZZLES_WITH_ROLES]
DRAFTS = [puzzles.draft(*KINDS[at % len(KINDS)]) for at in range(30)] + [
    puzzles.draft([[0], [1]], [], {"title": "Small"}),
    puzzles.draft([[0]], [], {"title": "Open"}),
]
LINES = '[...document.querySelectorAll(".verdict-line")].map(it => it.innerText.trim())'


class WithoutWorker(chromium.QuietHandler):
    refusals = 0

    def do_GET(self):
        if self.headers["Sec-Fetch-Dest"] != "worker":
            return super().do_GET()
        WithoutWorker.refusals += 1
        self.send_error(404)


def pauses_in_menu(handler):
    shelf = json.dumps({"drafts": DRAFTS, "open_at": len(DRAFTS) - 1})
    with chromium.new_tab() as tab:
        source = f'localStorage.setItem("shelf", {json.dumps(shelf)})'
        tab.call("Page.addScriptToEvaluateOnNewDocument", source=source)
        tab.call("Page.navigate", url=chromium.serve(handler))
        if not tab.becomes_true(30, 'document.querySelector(".verdict-good")'):
            sys.exit("The page didn't open.")
        time.sleep(1)
        tab.run("pauses = [0]")
        tab.press("Puzzles")
        if not tab.becomes_true(2, f"{LINES}.length == {len(DRAFTS)}"):
            sys.exit("The menu didn't open at once.")
        if not tab.becomes_true(10, f'{LINES}[30] == "Ambiguous, 2 solutions"'):
            sys.exit("The large puzzles held up the small one.")
        time.sleep(WATCH_S)
        return tab.run("pauses")


in_all = round(sum(pauses_in_menu(chromium.QuietHandler)))
print(f"with a worker: {in_all} ms in all", flush=True)
if in_all > ALL_PAUSES_MS:
    sys.exit(f"The page froze for {in_all} ms in all.")

longest = round(max(pauses_in_menu(WithoutWorker)))
print(f"without one: {longest} ms at a time", flush=True)
if not WithoutWorker.refusals:
    sys.exit("The worker's script was never refused.")
if longest > timing.LONGEST_PAUSE_MS:
    sys.exit(f"The page froze for {longest} ms.")
