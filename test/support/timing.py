"""Times how long the page stops responding.

Page tests run on a simulated clock, so only this sees how long a person would wait.
"""
import sys

from .chromium import new_tab, serve
from .puzzles import fragment

# The longest pause is about a second. This leaves room for a slow or busy machine.
LONGEST_PAUSE_MS = 5000
# A search that takes longer than this is stopped, as a writer would stop it.
PATIENCE_S = 6


def longest_pause(tab, address):
    tab.call("Page.navigate", url=address)
    if not tab.becomes_true(30, 'document.querySelector(".stage-bar h2")?.innerText == "Untitled"'):
        sys.exit("The puzzle didn't open.")
    if not tab.becomes_true(PATIENCE_S, 'document.querySelector(".verdict [aria-busy=false]")'):
        tab.press("Stop")
    for label in ["Look ahead", "Write", "Print"]:
        tab.press(label)
    if not tab.becomes_true(30, 'document.querySelector(".sheet")'):
        sys.exit("The handout didn't appear.")
    return round(tab.run("Math.max(...pauses)"))


def check_pauses(puzzles):
    site, worst = serve(), 0
    for name, rows, roles, rest in puzzles:
        with new_tab() as tab:
            pause = longest_pause(tab, site + fragment(rows, roles, rest))
        print(f"{name}: {pause} ms", flush=True)
        worst = max(worst, pause)
    if worst > LONGEST_PAUSE_MS:
        sys.exit(f"The page froze for {worst} ms.")
