"""Makes a synthetic picture of sea ice: python3 sea_ice.py WIDTH HEIGHT [KIND] > sea.pgm

Rounded floes of many sizes are pressed together, with cracks of varying depth, some open water and
sensor noise. A picture that's larger than one patch repeats it, with no visible join.
KIND is 8-bit (the default), 16-bit, or overexposed, which makes the floes' tops flat.
"""
import copy
import functools
import math
import random
import sys

PATCH = 700  # Not a multiple of a usual tile size, so that each copy is cut differently.
WATER = 35


def wrapped_distance(dx, dy):
    return math.hypot(math.remainder(dx, PATCH), math.remainder(dy, PATCH))


def scatter_floes(rng):
    """Returns disks that overlap only a little, on a patch whose edges wrap around."""
    disks = []
    for attempt in range(9000):
        radius = 5 + 85 / (1 + attempt / 40) ** 0.7 * rng.uniform(0.6, 1)
        x, y = rng.randrange(PATCH), rng.randrange(PATCH)
        if all(wrapped_distance(x - a, y - b) > 0.86 * (radius + r) for a, b, r in disks):
            disks.append((x, y, radius))
    return disks


@functools.cache
def make_scene():
    """Returns each pixel's brightness before the sensor's noise, and the generator for that."""
    rng = random.Random(1)
    rows = [[WATER] * PATCH for _ in range(PATCH)]
    for x, y, radius in scatter_floes(rng):
        white = rng.uniform(205, 240)
        waves = [(n, rng.uniform(0, 0.2 / n), rng.uniform(0, math.tau)) for n in (2, 3, 5)]
        reach = int(radius * 1.25) + 2
        for dy in range(-reach, reach + 1):
            row = rows[(y + dy) % PATCH]
            for dx in range(-reach, reach + 1):
                angle = math.atan2(dy, dx)
                swell = sum(size * math.cos(n * angle + phase) for n, size, phase in waves)
                inside = radius * (1 + swell) - math.hypot(dx, dy)
                if inside > 0:
                    level = white - 85 * math.exp(-inside / (2 + radius / 4))
                    row[(x + dx) % PATCH] = max(row[(x + dx) % PATCH], level)
    return rows, rng


def make_patch(kind="8-bit", noise=5):
    rows, rng = make_scene()
    rng = copy.copy(rng)
    sample = {
        "8-bit": lambda level: bytes([round(level) + rng.randint(-noise, noise)]),
        "16-bit": lambda level: round(257 * (level + rng.uniform(-noise, noise))).to_bytes(2, "big"),
        "overexposed": lambda level: bytes([min(round(1.35 * level) + rng.randint(-noise, noise), 255)]),
    }[kind]
    return [b"".join(map(sample, row)) for row in rows]


def write_pgm(out, patch, width, height, white=255):
    out.write(b"P5\n%d %d\n%d\n" % (width, height, white))
    size = width * (2 if white > 255 else 1)
    rows = [(row * (size // len(row) + 1))[:size] for row in patch[:height]]
    for y in range(height):
        out.write(rows[y % len(rows)])


if __name__ == "__main__":
    kind = sys.argv[3] if len(sys.argv) > 3 else "8-bit"
    white = 65535 if kind == "16-bit" else 255
    write_pgm(sys.stdout.buffer, make_patch(kind), int(sys.argv[1]), int(sys.argv[2]), white)
