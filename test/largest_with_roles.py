#!/usr/bin/env python3
"""Does what largest.py does, for the puzzles that have roles."""
import sys

sys.dont_write_bytecode = True
import largest

largest.main(largest.PUZZLES_WITH_ROLES)
