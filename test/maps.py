#!/usr/bin/env python3
"""Checks the built program, with its real vector code and threads, against plain formulas."""
import math
import os
import random
import resource
import shutil
import signal
import struct
import subprocess
import zlib
from decimal import Decimal
from fractions import Fraction

KINDS = ["shade", "steepness", "facing", "landform", "patches"]
UNKNOWN = -9999


def command(grid, options):
    return [os.environ["PROGRAM"], grid, "-o", "maps", *options.split()]


def run(grid, options, **variables):
    environment = {**os.environ, **variables}
    return subprocess.check_output(command(grid, options), env=environment, text=True)


def counts_in(summary):
    return {line.split()[0]: int(line.split()[1]) for line in summary.splitlines()[3:9]}


def read_grid(kind):
    lines = open(f"maps/{kind}.asc").read().splitlines()[6:]
    return [[float(word) for word in line.split()] for line in lines]


def read_picture(kind):
    file, at, stream = open(f"maps/{kind}.png", "rb").read(), 8, []
    while at < len(file):
        (size,) = struct.unpack_from(">I", file, at)
        chunk = file[at + 4 : at + 8 + size]
        assert struct.unpack_from(">I", file, at + 8 + size) == (zlib.crc32(chunk),)
        if chunk.startswith(b"IDAT"):
            stream.append(chunk[4:])
        at += 12 + size
    width, rows = struct.unpack_from(">II", file, 16)
    pixels = zlib.decompress(b"".join(stream))
    assert len(pixels) == rows * (width + 1)
    return [pixels[y * (width + 1) + 1 : (y + 1) * (width + 1)] for y in range(rows)]


def check_hills():
    width, rows, rng = 131, 150, random.Random(1)
    millimeters = {
        (x, y): round(9000 * math.sin(x / 9) * math.cos(y / 13)) + rng.randrange(300)
        for y in range(rows)
        for x in range(width)
        if rng.randrange(400) > 0
    }
    with open("hills", "w") as file:
        print(f"ncols {width}\nnrows {rows}\ncellsize 4", file=file)
        for y in range(rows):
            row = (millimeters.get((x, y), UNKNOWN * 1000) / 1000 for x in range(width))
            print(*row, file=file)

    def square(x, y, radius):
        span = range(-radius, radius + 1)
        cells = [millimeters.get((x + dx, y + dy)) for dy in span for dx in span]
        return None if None in cells else cells

    def landform_at(x, y, steepness):
        for radius in 2, 6:
            while not (cells := square(x, y, radius)):
                radius -= 1
            excess = millimeters[x, y] * len(cells) - sum(cells)
            if abs(excess) > 4000 * radius * 3 // 100 * len(cells):
                return 1 if excess > 0 else 2
        return 4 if steepness < 7 else 3

    options = "--sun-azimuth 120 --sun-altitude 10 --small-radius 2 --large-radius 6"
    options += " --prominence 3 --flat-below 7 --min-slope 2 --max-slope 8"
    counts = counts_in(run("hills", options + " --format asc"))
    assert counts == counts_in(run("hills", options))
    grids, pictures = [read_grid(kind) for kind in KINDS], [read_picture(kind) for kind in KINDS]

    for y in range(rows):
        for x in range(width):
            shade, steepness, facing, landform, patch = values = [grid[y][x] for grid in grids]
            pixels = [picture[y][x] for picture in pictures]
            if not (cells := square(x, y, 1)):
                assert values == [UNKNOWN] * 5 and pixels == [0] * 5, (x, y)
                continue

            a, b, c, d, _, f, g, h, i = cells
            east = (c + 2 * f + i - a - 2 * d - g) / 32000
            north = (a + 2 * b + c - g - 2 * h - i) / 32000
            slope, aspect = math.atan(math.hypot(east, north)), math.atan2(-east, -north)
            zenith, turn = math.radians(80), math.radians(120) - aspect
            light = math.cos(zenith) * math.cos(slope)
            light += math.sin(zenith) * math.sin(slope) * math.cos(turn)
            assert abs(steepness - math.degrees(slope)) <= 0.00503, (x, y)
            assert abs((facing - math.degrees(aspect) + 180) % 360 - 180) <= 0.503, (x, y)
            assert abs(shade - 1 - 254 * max(light, 0)) <= 0.503, (x, y)
            assert landform == landform_at(x, y, steepness), (x, y)
            assert (patch > 0) == (2 <= steepness <= 8), (x, y)
            assert pixels[:3] == [shade, 1 + steepness // 0.5, 1 + facing // 2], (x, y)
            assert [(pixel - 1) // 32 for pixel in pixels[3:]] == [landform - 1, patch > 0], (x, y)

    names = {"ridge": 1, "valley": 2, "slope": 3, "flat": 4, "unknown": UNKNOWN}
    on_map = {name: sum(row.count(code) for row in grids[3]) for name, code in names.items()}
    assert counts == {**on_map, "total": width * rows} and min(on_map.values()) > 0


def check_steps():
    """A hillside in each step is even, until one far cell shows that the step is finer."""
    side = 900
    for step in 1000, 100, 10:
        heights = [(71 * x - 23 * y) // 1000 * step for y in range(side) for x in range(side)]
        for odd in 0, step // 2, step // 5:
            with open("steps", "w") as file:
                print(f"ncols {side}\nnrows {side}\ncellsize 2\n{UNKNOWN}", file=file)
                print(*(h / 1000 for h in heights[1:-100] + [heights[-100] + odd]), file=file)
                print(*(h / 1000 for h in heights[-99:]), file=file)

            counts = counts_in(run("steps", "--prominence 0"))
            uneven = counts["ridge"] + counts["valley"]
            assert uneven > 10_000 if odd else uneven == 0, (step, odd, counts)


def plain_places(heights, patches, size, shapes):
    """Lists every place, best first, with its facing, cut and cells."""
    places = []
    for columns, rows in shapes:
        for x, y in heights:
            cells = [(x + dx, y + dy) for dy in range(rows) for dx in range(columns)]
            if not patches.get((x, y)) or any(patches.get(cell) != patches[x, y] for cell in cells):
                continue

            own = [heights[cell] for cell in cells]
            rises = []
            for axis, middle in (0, x + (columns - 1) / 2), (1, y + (rows - 1) / 2):
                offsets = [cell[axis] - middle for cell in cells]
                weight = sum(offset * offset for offset in offsets) * 1000 * size
                rises.append(sum(o * h for o, h in zip(offsets, own)) / weight)

            is_level = math.degrees(math.atan(math.hypot(*rises))) < 1
            facing = -1 if is_level else round(math.degrees(math.atan2(-rises[0], rises[1]))) % 360
            excess = sum(max(height * len(own) - sum(own), 0) for height in own)
            tenths = math.floor(Fraction(excess * size * size, 100 * len(own)) + Fraction(1, 2))
            places.append((max(own) - min(own), y, x, -columns, rows, facing, tenths, cells))
    return sorted(places)


def check_plots():
    """Hills of several tiles, in centimeters so that falls tie."""
    width, rows, rng = 270, 150, random.Random(3)
    heights = {
        (x, y): 10 * (round(300 * math.sin(x / 9) * math.cos(y / 13)) + rng.randrange(6))
        for y in range(rows)
        for x in range(width)
    }
    with open("fields", "w") as file:
        print(f"ncols {width}\nnrows {rows}\ncellsize 2\nxllcenter 101\nyllcorner -50", file=file)
        print(*(height / 1000 for height in heights.values()), file=file)

    def cells_of(kind):
        return {(x, y): int(n) for y, row in enumerate(read_grid(kind)) for x, n in enumerate(row)}

    options = "--format asc --max-slope 6 --avoid valley --prominence 4 --min-area 100"
    run("fields", options)
    patches = {cell: number for cell, number in cells_of("patches").items() if number != UNKNOWN}
    everywhere = plain_places(heights, patches, 2, [(3, 5), (5, 3)])
    for first, last, count in (0, 359, 300), (300, 20, 1000):
        places = [p for p in everywhere if p[5] < 0 or (p[5] - first) % 360 <= (last - first) % 360]
        kept = sorted({patches[place[7][0]] for place in places})
        numbers, used, lines = {old: at + 1 for at, old in enumerate(kept)}, {}, []
        for fall, y, x, columns, tall, facing, tenths, cells in places:
            if len(lines) < count and not any(cell in used for cell in cells):
                used.update((cell, len(lines) + 1) for cell in cells)
                west, north = 100 + 2 * x, 2 * (rows - y) - 50
                lines.append(
                    f"{len(lines) + 1},{numbers[patches[x, y]]},{y + 1},{x + 1},{-columns},{tall},"
                    f"{fall / 1000:.3f},{facing},{tenths / 10:.1f},"
                    f"{west},{north - 2 * tall},{west - 2 * columns},{north}"
                )

        run("fields", f"{options} --plot 5.5x10 --plot-facing {first}-{last} --plots {count}")
        assert len(lines) > 100 and open("maps/plots.csv").read().splitlines()[1:] == lines
        assert cells_of("plots") == {c: used.get(c, 0) if c in patches else UNKNOWN for c in heights}
        assert cells_of("patches") == {
            c: numbers.get(patches[c], 0) if c in patches else UNKNOWN for c in heights
        }


def check_merging():
    """A survey with gaps gives the same bytes as if it had been averaged by hand."""
    width, rows, size, rng = 811, 709, Decimal("0.1"), random.Random(4)
    fine = [
        [
            round(900 * math.sin(x / 90) * math.cos(y / 70)) + rng.randrange(9)
            if rng.randrange(200_000) else None
            for x in range(width)
        ]
        for y in range(rows)
    ]

    def write(name, factor, anchor):
        inset = factor * size / 2 if anchor == "center" else 0
        west, north = Decimal("-20.7"), Decimal("5400071.1")
        with open(name, "w") as file:
            print(f"ncols {width // factor}\nnrows {rows // factor}", file=file)
            print(f"cellsize {factor * size}\nxll{anchor} {west + inset}", file=file)
            print(f"yll{anchor} {north - rows // factor * factor * size + inset}", file=file)
            for y in range(0, rows - factor + 1, factor):
                for x in range(0, width - factor + 1, factor):
                    block = [cell for row in fine[y : y + factor] for cell in row[x : x + factor]]
                    mean = UNKNOWN * 1000 if None in block else sum(block) / len(block)
                    print(math.floor(mean + 0.5) / 1000, file=file)

    options = "--format asc --max-slope 6 --min-area 2 --large-radius 40 --plot 2.1x3 --plots 50"
    for anchor, factors in ("corner", [1, 3, 100]), ("center", [2, 7]):
        write("fine", 1, anchor)
        for factor in factors:
            write("coarse", factor, anchor)
            shutil.rmtree("maps")
            expected = run("coarse", options), checksums()
            for cores in "1", "4":
                shutil.rmtree("maps")
                found = run("fine", f"{options} --merge {factor}", STET_CORES=cores), checksums()
                assert found == expected, (anchor, factor, cores)


def check_large_plain():
    """100 million level cells, where every place ties."""
    side = 10_000
    with open("plain", "w") as file:
        file.write(f"ncols {side}\nnrows {side}\ncellsize 1\n" + ("7 " * side + "\n") * side)

    subprocess.run(command("plain", "--plot 20x30 --plots 1000"), check=True, timeout=120,
                   stdout=subprocess.DEVNULL)
    lines = open("maps/plots.csv").read().splitlines()
    assert len(lines) == 1001 and lines[1] == "1,1,2,2,30,20,0.000,-1,0.0,1,9979,31,9999"
    assert lines[1000].startswith("1000,1,62,2,30,20,")  # Each row of plots has 333.

    for factor, patch in [
        (2, "1,24980004,99920016,0.00,0.00,2,2,2,2,9998,9998"),
        (99, "1,9801,96059601,0.00,0.00,2,2,99,100,9900,9901"),
    ]:
        subprocess.run(command("plain", f"--merge {factor}"), check=True, timeout=30,
                       stdout=subprocess.DEVNULL)
        assert open("maps/patches.csv").read().splitlines()[1:] == [patch]


def check_large_hillside():
    """25 million cells of one even slope, which a column of missing data cuts in two."""
    side = 5000
    row = " ".join(str(UNKNOWN if x == 2000 else 200000 + x / 8) for x in range(side)) + "\n"
    with open("hillside", "w") as file:
        file.write(f"ncols {side}\nnrows {side}\ncellsize 1\n" + row * side)

    known = (side - 2) * (side - 5)
    assert counts_in(run("hillside", "--large-radius 300")) == {
        "ridge": 0, "valley": 0, "slope": known, "flat": 0,
        "unknown": side * side - known, "total": side * side,
    }
    assert open("maps/patches.csv").read().splitlines()[1:] == [
        "1,14979006,14979006,7.13,7.13,2,2003,2002,1,4999,4999",
        "2,9986004,9986004,7.13,7.13,2,2,1,1,1999,4999",
    ]
    assert sum(row.count(0) for row in read_picture("landform")) == side * side - known


def checksums():
    return {name: zlib.crc32(open(f"maps/{name}", "rb").read()) for name in os.listdir("maps")}


def limit_file_size():
    signal.signal(signal.SIGXFSZ, signal.SIG_IGN)
    resource.setrlimit(resource.RLIMIT_FSIZE, (3_000_000, 3_000_000))


def check_cores():
    """Cores that write a rough survey's bands side by side give one core's bytes, or all stop."""
    width, rows, rng = 2100, 2100, random.Random(2)
    noise = [rng.uniform(-0.05, 0.05) if rng.randrange(1000) else None for _ in range(99_991)]
    along = [30 * math.sin(x / 90) for x in range(width)]
    with open("survey", "w") as file:
        print(f"ncols {width}\nnrows {rows}\ncellsize 1", file=file)
        for y in range(rows):
            start, scale = rng.randrange(len(noise) - width), math.cos(y / 70)
            cells = zip(along, noise[start:])
            print(*(UNKNOWN if e is None else f"{100 + h * scale + e:.2f}" for h, e in cells), file=file)

    plots = "--plot 20x30 --plots 200 --plot-facing 90-270 --avoid ridge"
    for options in "", "--min-area 5", "--format asc --large-radius 300 --min-area 5", plots:
        expected = run("survey", options, STET_CORES="1"), checksums()
        for cores in "2", "4", "7":
            assert (run("survey", options, STET_CORES=cores), checksums()) == expected, (options, cores)

        # A write fails partway, while other cores wait their turn. The old files are left whole.
        changed = command("survey", options + " --sun-azimuth 90 --max-slope 3")
        failed = subprocess.run(changed, capture_output=True, preexec_fn=limit_file_size, timeout=60)
        assert failed.returncode == 3 and b"too large" in failed.stderr, failed
        assert checksums() == expected[1], options


check_hills()
check_steps()
check_plots()
check_merging()
check_cores()
check_large_hillside()
check_large_plain()
