#!/usr/bin/env -S python3 -B
"""Reports that are about a sheet long are printed with nothing covered, cut off or left empty."""
import os
import sys

from support.browser import open_site
from support.reports import NINE_CAUSES, is_printed_whole, notes, open_lisbon, open_noon

with open_site(os.environ["SITE"]) as tab:
    open_lisbon(tab)
    results = [is_printed_whole(tab, notes(19), ["A4"]), is_printed_whole(tab, "", ["A4 sideways", "Letter sideways"])]
    open_noon(tab, NINE_CAUSES)
    results.append(is_printed_whole(tab, notes(10), ["Letter"]))

sys.exit(0 if all(results) else 1)
