"""Measures where an SVG puts ink on the page. It knows nothing about mobiles.

It refuses any markup that it can't measure, so nothing can be moved or hidden behind its back.
"""
import math
import re
import xml.etree.ElementTree as ElementTree
from typing import NamedTuple

NUMBER = r"-?[\d.]+(?:e[-+]?\d+)?"
STYLES = {"fill", "stroke", "stroke-width", "stroke-linecap", "stroke-linejoin"}
STYLES |= {"font-family", "font-size", "font-weight", "text-anchor"}
GEOMETRY = {
    "svg": {"viewBox"},
    "g": {"transform"},
    "line": {"x1", "y1", "x2", "y2"},
    "rect": {"x", "y", "width", "height", "rx"},
    "circle": {"cx", "cy", "r"},
    "path": {"d"},
    "text": {"x", "y"},
}

# Helvetica's widths, rounded up, as parts of the font's size. Other characters count as 1.
WIDTHS = {
    0.34: " ,.:'()fijlrt",
    0.56: "0123456789abcdeghknopqsuvxyz",
    0.59: "×+=",
    0.78: "ABCDEFGHIJKLNOPQRSTUVXYZw",
}
WIDTH_OF = {char: width for width, chars in WIDTHS.items() for char in chars}


class Box(NamedTuple):
    left: float
    top: float
    right: float
    bottom: float

    def middle(self):
        return (self.left + self.right) / 2, (self.top + self.bottom) / 2

    def holds(self, other):
        return around([self, other]) == self

    def overlaps(self, other):
        across = self.left < other.right and other.left < self.right
        return across and self.top < other.bottom and other.top < self.bottom


def around(boxes):
    lefts, tops, rights, bottoms = zip(*boxes)
    return Box(min(lefts), min(tops), max(rights), max(bottoms))


class Element:
    """A shape or a group. Its `points`, and the `box` around its ink, are places on the page."""

    def __init__(self, xml, x=0, y=0, style={}):
        self.tag = xml.tag.removeprefix("{http://www.w3.org/2000/svg}")
        self.attributes, self.text = xml.attrib, (xml.text or "").strip()
        assert self.tag in GEOMETRY, f"can't measure {xml.tag}"
        assert set(xml.attrib) <= GEOMETRY[self.tag] | STYLES | {"class"}, xml.attrib
        assert not (xml.tail or "").strip() and bool(self.text) == (self.tag == "text")
        self.style = style | {name: xml.get(name) for name in STYLES & set(xml.attrib)}

        transform = xml.get("transform", "translate(0 0)")
        move = re.fullmatch(rf"translate\(({NUMBER}) ({NUMBER})\)", transform)
        x, y = x + float(move[1]), y + float(move[2])
        self.children = [Element(child, x, y, self.style) for child in xml]
        if self.tag in ("svg", "g"):
            self.box = around(child.box for child in self.children)
            return

        assert not self.children
        self.points = [(x + across, y + down) for across, down in self.own_points()]
        wide, tall = self.stroke_reach()
        self.box = around((x - wide, y - tall, x + wide, y + tall) for x, y in self.points)

    def number(self, name):
        return float(self.attributes.get(name, 0))

    def own_points(self):
        """A line's ends, a path's course, or two opposite corners of any other shape."""
        if self.tag == "line":
            return [(self.number(f"x{end}"), self.number(f"y{end}")) for end in (1, 2)]
        if self.tag == "path":
            return trace(self.attributes["d"])
        if self.tag == "circle":
            x, y, radius = map(self.number, ("cx", "cy", "r"))
            return [(x - radius, y - radius), (x + radius, y + radius)]

        x, y = self.number("x"), self.number("y")
        if self.tag == "rect":
            return [(x, y), (x + self.number("width"), y + self.number("height"))]

        size = float(self.style["font-size"])
        width = size * sum(WIDTH_OF.get(char, 1) for char in self.text)
        x -= width * {"start": 0, "middle": 0.5, "end": 1}[self.style.get("text-anchor", "start")]
        descent = 0.22 if re.search("[gjpqy,()]", self.text) else 0
        return [(x, y - 0.75 * size), (x + width, y + descent * size)]

    def stroke_reach(self):
        """How far the stroke reaches past the points, across and down."""
        half = float(self.style.get("stroke-width", 1)) / 2 if "stroke" in self.style else 0
        if self.tag != "line" or "stroke-linecap" in self.style:
            return half, half
        (x1, y1), (x2, y2) = self.points
        length = math.hypot(x2 - x1, y2 - y1)
        return half * abs(y2 - y1) / length, half * abs(x2 - x1) / length

    def walk(self):
        yield self
        for child in self.children:
            yield from child.walk()

    def of_class(self, name):
        return [each for each in self.walk() if each.attributes.get("class") == name]

    def label(self, name):
        """The text of the one element with this class, or None if there's none."""
        [text] = [each.text for each in self.of_class(name)] or [None]
        return text


def trace(path):
    """Returns a path's corners, and points along each of its curves."""
    points, control = [], None
    for command, arguments in re.findall(r"([A-Za-z])([^A-Za-z]*)", path):
        numbers = [float(number) for number in re.findall(NUMBER, arguments)]
        x, y = points[-1] if points else (0, 0)
        match command, numbers:
            case "M", [to_x, to_y] if not points:
                points.append((to_x, to_y))
            case "h", [dx]:
                points.append((x + dx, y))
            case "v", [dy]:
                points.append((x, y + dy))
            case "l", [dx, dy]:
                points.append((x + dx, y + dy))
            case ("q", [_, _, dx, dy]) | ("t", [dx, dy]):
                if command == "q":
                    control = (x + numbers[0], y + numbers[1])
                else:
                    control = (2 * x - control[0], 2 * y - control[1])
                for t in (step / 8 for step in range(1, 9)):
                    pull = 2 * t * (1 - t)
                    points.append((
                        x + pull * (control[0] - x) + t * t * dx,
                        y + pull * (control[1] - y) + t * t * dy,
                    ))
            case "z", []:
                pass
            case _:
                raise AssertionError(f"can't measure the path {path}")
        if command not in "qt":
            control = points[-1]
    return points


def read(path):
    with open(path, encoding="utf-8") as file:
        return parse(file.read())


def parse(source):
    assert "<!" not in source and "<?" not in source, "the parser would skip this markup"
    return Element(ElementTree.fromstring(source))
