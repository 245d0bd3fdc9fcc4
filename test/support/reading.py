"""Reads names, tables and sizes from a printed page."""
import collections
import re
import string

RAISED = str.maketrans("⁰¹²³⁴⁵⁶⁷⁸⁹", "0123456789")
LOWERED = str.maketrans("0123456789", "₀₁₂₃₄₅₆₇₈₉")
MM_PER_PIXEL, POINTS_PER_PIXEL = 25.4 / 96, 72 / 96
TABLE_PART = re.compile('<table class="products.*?</table>\n', re.S)

Cell = collections.namedtuple("Cell", "text is_heading")


def lowered(n):
    return str(n).translate(LOWERED)


def usual_letters(count):
    alphabet = [letter for letter in string.ascii_lowercase if letter not in "eiloxyz"]
    return alphabet[:count] if count <= len(alphabet) else [f"g{lowered(i + 1)}" for i in range(count)]


def letters(name):
    """Writes out a name's powers and brackets."""
    stack = [[]]
    for token, power in re.findall("([a-z][₀-₉]*|[()N])([⁰¹²³⁴-⁹]*)", name):
        if token == "(":
            stack.append([])
        else:
            factor = stack.pop() if token == ")" else [token]
            stack[-1] += factor * int(power.translate(RAISED) or 1)
    return [letter for letter in stack[0] if letter != "e"]


def rows_of(table):
    rows = (re.findall(r"<(t[hd])(?: [^>]*)?>(.*?)</t[hd]>", row) for row in re.findall("<tr>.*?</tr>", table))
    return [[Cell(text, tag == "th") for tag, text in row] for row in rows]


def table_parts(page):
    """The rows of each part of the multiplication table. The first row and the first column have the headings."""
    return [rows_of(part) for part in TABLE_PART.findall(page)]


def texts(row):
    return [cell.text for cell in row]


def printed_name_size(text):
    """In points. The page's styles say how far the diagram is shrunk on A4, and only its width may force that."""
    width, height = (int(pixels) * MM_PER_PIXEL for pixels in re.search(r'viewBox="0 0 (\d+) (\d+)"', text).groups())
    margins = 2 * int(re.search(r"@page \{ size: A4; margin: (\d+)mm", text)[1])
    if 'class="diagram wide"' in text:
        across, down = 297 - margins, int(re.search(r"\.wide svg \{ max-height: (\d+)mm", text)[1])
    else:
        across, down = 210 - margins, 297 - margins
    scale = min(1, across / width)
    assert height * scale <= down, "the diagram is too tall for its sheet"
    return int(re.search(r'<text [^>]* font-size="(\d+)"', text)[1]) * scale * POINTS_PER_PIXEL
