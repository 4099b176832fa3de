#!/usr/bin/env python3
"""Measures how well a square's number stands out from its highlight, in pictures of the page.

A page test can't read the colors of an SVG, so this has `stet eval` take the pictures.
Run it from the project's top. It isn't in test/, whose scripts don't get the settings that
Chromium may need.
"""
import json
import re
import statistics
import struct
import subprocess
import sys
import zlib

LEAST_CONTRAST = 4.5  # WCAG asks this of ordinary text.

# Each scene has moves from the first game, the piece that's picked up, and a square where it captures.
MELEE = [(24, 6), (32, 31), (44, 2), (31, 3), (6, 4), (3, 12)]
SCENES = [
    # Azure captures on an ordinary square, a prime and another shelter.
    (MELEE, 4, 32),
    (MELEE, 2, 3),
    ([(44, 2), (16, 4), (74, 8), (4, 5)], 2, 4),
    # Coral does the same.
    ([(74, 73), (32, 72), (44, 43), (16, 2), (24, 28)], 58, 14),
    ([(44, 2), (32, 4), (74, 73)], 4, 5),
    ([(80, 81), (32, 6), (81, 80)], 16, 4),
]


def take_pictures():
    """Returns the box around each scene's number, as x, y, width and height."""
    lines = [
        f"tab = steps.open_after({moves}); "
        f'tab.click(steps.square({piece})); wait(3s); tab.screenshot("contrast-{scene}"); '
        f"_ = tab.bounding_box(css(\".captures [data-square='{square}']\")); "
        f'box = tab.bounding_box(css(".numeral text", text: "{square}")); '
        "[box.x, box.y, box.width, box.height]"
        for scene, (moves, piece, square) in enumerate(SCENES)
    ]
    output = subprocess.run(["stet", "eval", "site/src/app.stet", "--for", "5m", *lines],
                            stdout=subprocess.PIPE, text=True).stdout
    boxes = [json.loads(box) for box in re.findall(r"=> (\[.*\])", output)]
    assert len(boxes) == len(SCENES), output
    return boxes


def read_png(path, height):
    """Returns the picture's top rows, as lists of pixels."""
    with open(path, "rb") as file:
        png = file.read()
    width, _, depth, kind = struct.unpack(">IIBB", png[16:26])
    step = {(8, 2): 3, (8, 6): 4}[depth, kind]
    packed, at = b"", 8
    while at < len(png):
        size, name = struct.unpack(">I4s", png[at:at + 8])
        if name == b"IDAT":
            packed += png[at + 8:at + 8 + size]
        at += size + 12

    data, stride = zlib.decompress(packed), width * step + 1
    rows, above = [], bytes(step + stride)
    for start in range(0, height * stride, stride):
        row = bytearray(step) + data[start + 1:start + stride]
        for i in range(step, len(row)):
            row[i] = (row[i] + predict(data[start], row[i - step], above[i], above[i - step])) % 256
        rows.append([row[i:i + 3] for i in range(step, len(row), step)])
        above = row
    return rows


def predict(png_filter, left, up, corner):
    if png_filter == 4:
        return min(left, up, corner, key=lambda guess: abs(left + up - corner - guess))
    return (0, left, up, (left + up) // 2)[png_filter]


def luminance(pixel):
    r, g, b = (c / 255 / 12.92 if c <= 10 else ((c / 255 + 0.055) / 1.055) ** 2.4 for c in pixel)
    return 0.2126 * r + 0.7152 * g + 0.0722 * b


def contrast(path, box):
    """Most of the box is the ground, and the ink is whatever differs most from that."""
    x, y, width, height = map(round, box)
    rows = read_png(path, y + height)[y:]
    shades = [luminance(pixel) + 0.05 for row in rows for pixel in row[x:x + width]]
    ground = statistics.median(shades)
    return max(max(shades) / ground, ground / min(shades))


ratios = [contrast(f"tmp/screenshots/contrast-{i}.png", box) for i, box in enumerate(take_pictures())]
for (_, piece, square), ratio in zip(SCENES, ratios):
    print(f"{piece} to {square}: {ratio:.1f}")
sys.exit(min(ratios) < LEAST_CONTRAST)
