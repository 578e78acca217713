"""The Python side of unicode_data.stet. It only looks things up, and ruler.stet decides what they mean."""
import unicodedata

from stet import Category, Direction, Properties, WidthClass

WIDTH_CLASSES = {
    "Na": WidthClass.narrow,
    "H": WidthClass.halfwidth,
    "N": WidthClass.neutral,
    "A": WidthClass.ambiguous,
    "W": WidthClass.wide,
    "F": WidthClass.fullwidth,
}

DIRECTIONS = dict.fromkeys(["R", "AL"], Direction.right_to_left)


def describe(chars: list[str]) -> list[Properties]:
    return [
        Properties(
            category=Category(unicodedata.category(char).lower()),
            width_class=WIDTH_CLASSES[unicodedata.east_asian_width(char)],
            direction=DIRECTIONS.get(unicodedata.bidirectional(char), Direction.other),
            combining_class=unicodedata.combining(char),
        )
        for char in chars
    ]


def version() -> str:
    return unicodedata.unidata_version
