"""Finds the text that can be read in a PDF. It knows only as much of the format as Chromium uses."""
import re
import zlib
from typing import NamedTuple


class Box(NamedTuple):
    left: float
    bottom: float
    right: float
    top: float

    def shared_with(self, other):
        return Box(*map(max, self[:2], other[:2]), *map(min, self[2:], other[2:]))

    def is_empty(self):
        return self.left >= self.right or self.bottom >= self.top


class Line(NamedTuple):
    box: Box
    text: str


def readable_lines(pdf):
    """Gives each sheet's lines as they're drawn, without any that's cut off or printed over."""
    objects = {int(number): body for number, body in re.findall(rb"(?s)(\d+) 0 obj\n(.*?)\nendobj\n", pdf)}

    def linked(body, name):
        return objects[int(re.search(rb"/%s \[?(\d+) 0 R" % name, body)[1])]

    def stream(body):
        return zlib.decompressobj().decompress(body.split(b" stream\n", 1)[1]).decode("latin-1")

    def font(body):
        return letters_of(stream(linked(body, b"ToUnicode"))), widths_of(linked(body, b"DescendantFonts").decode())

    fonts = {f"/F{number}": font(body) for number, body in objects.items() if b"/Subtype /Type0" in body[:40]}
    sheets = [body for _, body in sorted(objects.items()) if body.startswith(b"<</Type /Page\n")]
    return [read_sheet(stream(linked(sheet, b"Contents")), fonts) for sheet in sheets]


def letters_of(table):
    letters = {}
    for row in re.findall(r"(?m)^<.*>$", table.split("endcodespacerange")[1]):
        *glyphs, text = re.findall(r"\w+", row)
        first, last, text = int(glyphs[0], 16), int(glyphs[-1], 16), bytes.fromhex(text).decode("utf-16-be")
        for glyph in range(first, last + 1):
            letters[glyph] = text[:-1] + chr(ord(text[-1]) + glyph - first)
    return letters


def widths_of(font):
    """Gives a function from a glyph to its width, as a share of the font's size."""
    widths, usual = {}, float(re.search(r"/DW ([\d.]+)", font)[1])
    for first, listed, last, same in re.findall(r"(\d+) (?:\[([^]]*)\]|(\d+) ([\d.]+))", font.partition("/W [")[2]):
        widths.update(enumerate(listed.split() or [same] * (int(last) - int(first) + 1), int(first)))
    return lambda glyph: float(widths.get(glyph, usual)) / 1000


def read_sheet(content, fonts):
    matrix, clip, saved = (1, 0, 0, 1, 0, 0), Box(-1e9, -1e9, 1e9, 1e9), []
    path, args, lines = [], [], []

    def place(left, bottom, right, top):
        a, b, c, d, e, f = matrix
        xs, ys = zip(*[(a * x + c * y + e, b * x + d * y + f) for x in (left, right) for y in (bottom, top)])
        return Box(min(xs), min(ys), max(xs), max(ys))

    def cover(box):
        lines[:] = [line for line in lines if line.box.shared_with(box).is_empty()]

    for word in content.split():
        if not (word[0].isalpha() and word.rstrip("*").isalpha()):
            args.append(word)
            continue

        if word == "q":
            saved.append((matrix, clip))
        elif word == "Q":
            matrix, clip = saved.pop()
        elif word == "cm":
            (a, b, c, d, e, f), (g, h, i, j, k, l) = map(float, args[-6:]), matrix
            matrix = (a * g + b * i, a * h + b * j, c * g + d * i, c * h + d * j, e * g + f * i + k, e * h + f * j + l)
        elif word == "re":
            x, y, width, height = map(float, args[-4:])
            path.append(place(x, y, x + width, y + height))
        elif word in ("W", "W*") and len(path) == 1:
            clip = clip.shared_with(path[0])
        elif word in ("f", "f*", "n", "S"):
            if word[0] == "f" and len(path) == 1:
                cover(clip.shared_with(path[0]))
            path = []
        elif word == "Tf":
            (letters, width_of), size = fonts[args[-2]], float(args[-1])
        elif word == "BT":
            text = ""
        elif word == "Tm":
            start, baseline = map(float, args[-2:])
            pen = start
        elif word == "Td":
            pen += float(args[-2])
        elif word == "Tj":
            glyphs = [int(it, 16) for it in re.findall(r"\w{4}", args[-1])]
            text += "".join(letters[glyph] for glyph in glyphs)
            end = pen + size * sum(map(width_of, glyphs))
        elif word == "ET" and text.strip():
            # The ink leaves a little room at each end of a line.
            box = place(start + size / 10, baseline, end - size / 10, baseline - 0.7 * size)
            if box.shared_with(clip) == box:
                cover(box)
                lines.append(Line(box, text))
        args = []

    return lines
