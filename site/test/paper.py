"""Reads the words on a PDF that Chromium made.

A letter counts only if it can be seen: one that a cell or the edge of the paper cuts off is still
in the file, but is left out here. Spaces are dropped, since a line may wrap anywhere.
"""
import re
import unicodedata
import zlib

TOKEN = re.compile(r"<<.*?>>|<[0-9A-F]*>|/[^\s/<\[]+|[^\s<\[\]/]+", re.S)


def squeezed(text):
    return "".join(unicodedata.normalize("NFKC", text).split())


def read_pages(pdf):
    """Returns the text of each page, in the order it was drawn."""
    document = Document(pdf)
    return [squeezed(document.text_of(page)) for page in document.pages()]


def moved(matrix, x, y):
    a, b, c, d, e, f = matrix
    return a * x + c * y + e, b * x + d * y + f


def combined(inner, outer):
    turn = (*outer[:4], 0, 0)
    return (*moved(turn, *inner[0:2]), *moved(turn, *inner[2:4]), *moved(outer, *inner[4:6]))


def clipped(box, corners):
    xs, ys = zip(*corners)
    return max(box[0], min(xs)), max(box[1], min(ys)), min(box[2], max(xs)), min(box[3], max(ys))


class Document:
    def __init__(self, pdf):
        self.objects = dict(re.findall(r"(\d+) 0 obj\n(.*?)\nendobj", pdf.decode("latin-1"), re.S))
        self.fonts = {}

    def linked(self, source, name):
        return self.objects[re.search(rf"{name} \[?(\d+) 0 R", source)[1]]

    def stream(self, source):
        return zlib.decompress(source.split("stream\n", 1)[1].encode("latin-1")).decode("latin-1")

    def pages(self, node=None):
        node = node or self.linked(next(it for it in self.objects.values() if "/Type /Catalog" in it), "/Pages")
        kids = re.search(r"/Kids \[(.*?)\]", node, re.S)
        if not kids:
            return [node]
        return [page for kid in re.findall(r"(\d+) 0 R", kids[1]) for page in self.pages(self.objects[kid])]

    def font(self, source):
        if source not in self.fonts:
            self.fonts[source] = Font(self, source)
        return self.fonts[source]

    def text_of(self, page):
        paper = [float(it) for it in re.search(r"/MediaBox \[(.*?)\]", page)[1].split()]
        return self.run(self.stream(self.linked(page, "/Contents")), page, (1, 0, 0, 1, 0, 0), paper)

    def run(self, content, resources, matrix, box):
        """Follows the operators that place and clip text, and passes over the rest."""
        seen, saved, numbers, words, path = [], [], [], [], []
        for token in TOKEN.findall(content):
            if token[0] in "-.0123456789":
                numbers.append(float(token))
                continue
            if token[0] in "</":
                words.append(token)
                continue

            match token:
                case "q":
                    saved.append((matrix, box))
                case "Q":
                    matrix, box = saved.pop()
                case "cm":
                    matrix = combined(numbers, matrix)
                case "re":
                    x, y, width, height = numbers
                    path += [moved(matrix, x, y), moved(matrix, x + width, y + height)]
                case "m" | "l" | "c":
                    path.append(moved(matrix, *numbers[-2:]))
                case "W" | "W*":
                    box = clipped(box, path)
                case "n" | "f" | "f*" | "S" | "B" | "B*":
                    path = []
                case "Do" if "/Subtype /Form" in (form := self.linked(resources, words[0])):
                    seen.append(self.run(self.stream(form), form, matrix, box))
                case "Tf":
                    font, size = self.font(self.linked(resources, words[0])), numbers[0]
                case "Tm":
                    line, along = numbers, 0
                case "Td":
                    line, along = combined((1, 0, 0, 1, *numbers), line), 0
                case "Tj":
                    for letter, width in font.letters_in(words[0][1:-1]):
                        x, y = moved(combined(line, matrix), along + width * size / 2, size / 3)
                        if box[0] <= x <= box[2] and box[1] <= y <= box[3]:
                            seen.append(letter)
                        along += width * size
            numbers, words = [], []

        return "".join(seen)


class Font:
    """The letter that each of a font's codes stands for, and its width in ems."""

    def __init__(self, document, source):
        table = document.stream(document.linked(source, "/ToUnicode")).split("endcodespacerange")[1]
        self.letters = {}
        for codes in re.findall(r"^<(\w+)> (?:<(\w+)> )?<(\w+)>$", table, re.M):
            first, last = int(codes[0], 16), int(codes[1] or codes[0], 16)
            text = bytes.fromhex(codes[2]).decode("utf-16-be")
            for code in range(first, last + 1):
                self.letters[code] = text[:-1] + chr(ord(text[-1]) + code - first)

        # A font that can't be embedded is drawn as shapes, with one byte for each.
        self.widths = {}
        if "/Type3" in source:
            self.digits, self.usual_width = 2, 0
            scale = float(re.search(r"/FontMatrix \[(\S+)", source)[1])
            widths = re.search(r"/Widths \[(.*?)\]", source, re.S)[1].split()
            self.widths = {code: float(width) * scale for code, width in enumerate(widths)}
            return

        metrics = document.linked(source, "/DescendantFonts")
        self.digits, self.usual_width = 4, float(re.search(r"/DW (\S+?)\b(?!\.)", metrics)[1]) / 1000
        runs = re.findall(r"(\d+) (?:\[(.*?)\]|(\d+) ([\d.]+))", metrics.partition("/W [")[2].split("/")[0], re.S)
        for first, listed, last, shared in runs:
            widths = listed.split() or [shared] * (int(last) - int(first) + 1)
            self.widths.update({code: float(width) / 1000 for code, width in enumerate(widths, int(first))})

    def letters_in(self, digits):
        codes = [int(digits[at:at + self.digits], 16) for at in range(0, len(digits), self.digits)]
        return [(self.letters.get(code, ""), self.widths.get(code, self.usual_width)) for code in codes]
