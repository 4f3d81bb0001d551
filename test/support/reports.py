"""Fills in reports, prints them, and says what's wrong with the paper."""
import unicodedata

from .pdf import readable_lines

PAPERS = {"A4": (8.27, 11.69), "Letter": (8.5, 11), "A4 sideways": (11.69, 8.27), "Letter sideways": (11, 8.5)}

# What the screen shows in each of these has to be on the paper.
PARTS = ["h1", ".figures", ".statement", ".log-line", ".ticks", ".lane p", ".legend", ".causes tr"]

LISBON = (
    "0022, Boarding, 0013, No tug at the stand, 2350, Too many cabin bags, Cleaning, 2350, 2326, "
    "Cabin needed a deep clean, Inbound aircraft, 2314, Weather on the way in"
)
NINE_CAUSES = (
    "1400, Loadsheet, 1350, No tug at the stand, 1335, Computer system was down, Bag loading, 1325, "
    "Late change to the load, 1235, It stopped to wait for something, Connecting luggage, 1245, 1300, "
    "Baggage sorter jammed, A bag had to be taken off, Unloading, 1225, Loaders were on another flight, "
    "1200, Belt loader broke down, Inbound aircraft, 1145, Ramp closed for weather, Weather on the way in"
)


def open_lisbon(tab):
    tab.start_afresh()
    tab.click("TN 412 to Lisbon")
    tab.answer(LISBON.split(", "))


def open_noon(tab, replies):
    tab.start_afresh()
    tab.click("Report another flight")
    for field, text in [("Flight number", "ZX 9"), ("Destination", "Accra"), ("Scheduled departure", "1200")]:
        tab.type(field, text)
    tab.click("Save flight")
    tab.answer(replies.split(", "))


def notes(count):
    return "\n".join(f"Note {number}" for number in range(1, count + 1))


def squeezed(text):
    return "".join(unicodedata.normalize("NFKC", text).split())


def text_of(sheets):
    return squeezed("".join(line.text for sheet in sheets for line in sheet))


def is_printed_whole(tab, remarks, papers):
    """Prints the open report with these remarks on each paper, and tells of any faults."""
    tab.type("Remarks (optional)", remarks)
    parts = {part: tab.texts(part) for part in PARTS}
    assert squeezed(parts[".statement"][0]).endswith(squeezed(remarks))

    is_whole = True
    for paper in papers:
        sheets = readable_lines(tab.print(*PAPERS[paper]))
        faults = [f"sheet {number} is empty" for number, sheet in enumerate(sheets, 1) if not sheet]

        # A table is drawn cell by cell, but other things can be drawn partway through the statement.
        drawn = text_of(sheets)
        downward = [sorted(sheet, key=lambda line: -round(line.box.bottom)) for sheet in sheets]
        if squeezed(parts[".statement"][0].splitlines()[0]) not in text_of(downward[:1]):
            faults.append("the statement doesn't begin on the first sheet")
        for part, texts in parts.items():
            printed = text_of(downward) if part == ".statement" else drawn
            if any(squeezed(text) not in printed for text in texts):
                faults.append(f"{part} can't all be read")
        if faults:
            print(f"{parts['h1'][0]} on {paper}, with {len(remarks.splitlines())} lines of remarks: {', '.join(faults)}")
            is_whole = False

    return is_whole
