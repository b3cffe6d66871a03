# Blends and measures colors, each a list of red, green, blue and alpha. It works in floats, and
# shares nothing with the program.
import math


def over(top, bottom):
    return [round((top[i] * top[3] + bottom[i] * (255 - top[3])) / 255) for i in range(3)]


def light(value):
    return value / 12.92 if value <= 0.04045 else ((value + 0.055) / 1.055) ** 2.4


def luminance(pixel):
    red, green, blue = (light(value / 255) for value in pixel)
    return 0.2126 * red + 0.7152 * green + 0.0722 * blue


def paint(layers, colors):
    pixel = colors[layers[0]]
    for name in layers:
        pixel = over(colors[name], pixel)
    return pixel


def pixels(state, colors):
    below, above = state["background"], state.get("overlay", [])
    return paint(below + [state["text"]] + above, colors), paint(below + above, colors)


def ratio(state, colors):
    darker, lighter = sorted(map(luminance, pixels(state, colors)))
    return (lighter + 0.05) / (darker + 0.05)


def passes(state, colors):
    return ratio(state, colors) >= state["ratio"]


def rounded_ratio(state, colors):
    return math.floor(1000 * ratio(state, colors)) / 1000


def oklab(color):
    red, green, blue = (light(value / 255) for value in color[:3])
    long = (0.4122214708 * red + 0.5363325363 * green + 0.0514459929 * blue) ** (1 / 3)
    medium = (0.2119034982 * red + 0.6806995451 * green + 0.1073969566 * blue) ** (1 / 3)
    short = (0.0883024619 * red + 0.2817188376 * green + 0.6299787005 * blue) ** (1 / 3)
    return (
        0.2104542553 * long + 0.7936177850 * medium - 0.0040720468 * short,
        1.9779984951 * long - 2.4285922050 * medium + 0.4505937099 * short,
        0.0259040371 * long + 0.7827717662 * medium - 0.8086757660 * short,
    )


def distance(one, other):
    return math.ceil(10_000 * math.dist(oklab(one), oklab(other))) / 100


def points(one, other):
    return math.ceil(10_000 * abs(other[3] - one[3]) / 255) / 100


def hex_color(channels):
    return "#" + bytes(channels[:3] if channels[3:] == [255] else channels).hex()


def parse_hex(text):
    return list(bytes.fromhex(text[1:] + "ff"))[:4]
