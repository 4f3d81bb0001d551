#!/usr/bin/env -S python3 -B
"""Prints a short, a middling and a long report with 0 to 60 lines of remarks, on every paper.

It takes a few minutes: stet build && slow/every_printout.py
"""
import os
import sys
from pathlib import Path

project = Path(__file__).resolve().parent.parent
sys.path.append(str(project / "test"))

from support.browser import open_site
from support.reports import NINE_CAUSES, PAPERS, is_printed_whole, notes, open_lisbon, open_noon


def at_every_length(tab):
    return [is_printed_whole(tab, notes(count), PAPERS) for count in range(61)]


with open_site(os.environ.get("SITE", project / "site/tmp/site")) as tab:
    open_noon(tab, "1230, Everything was ready in time, No tug at the stand")
    results = at_every_length(tab)
    open_lisbon(tab)
    results += at_every_length(tab)
    open_noon(tab, NINE_CAUSES)
    results += at_every_length(tab)

sys.exit(0 if all(results) else 1)
