#!/usr/bin/env python3
"""Opens puzzles with roles at the size limits, and fails if the page ever stops responding.

They're apart from those of largest.py, since all nine together take over a minute.
"""
import sys

sys.dont_write_bytecode = True
from support import puzzles, timing

timing.check_pauses(puzzles.PUZZLES_WITH_ROLES)
