#!/usr/bin/env python3
"""Opens puzzles at the size limits in Chromium, and fails if the page ever stops responding."""
import sys

sys.dont_write_bytecode = True
from support import puzzles, timing

timing.check_pauses(puzzles.PUZZLES)
