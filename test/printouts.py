#!/usr/bin/env -S python3 -B
"""Reports are printed with nothing covered, cut off or left empty. slow/ tries every length."""
import os
import sys

from support.browser import open_site
from support.reports import NINE_CAUSES, PAPERS, is_printed_whole, notes, open_lisbon, open_noon

# The remarks can be one paragraph or one word that's longer than a sheet, or mostly blank lines.
ODD_REMARKS = ["The tug came late. " * 400, "x" * 6000, "First" + "\n" * 400 + " \n" * 400 + "Last"]

with open_site(os.environ["SITE"]) as tab:
    open_lisbon(tab)
    results = [is_printed_whole(tab, notes(count), PAPERS) for count in [0, 16, 19, 21, 60]]
    results += [is_printed_whole(tab, remarks, PAPERS) for remarks in ODD_REMARKS]
    open_noon(tab, NINE_CAUSES)
    results += [is_printed_whole(tab, notes(count), PAPERS) for count in [0, 10, 13, 15]]

sys.exit(0 if all(results) else 1)
