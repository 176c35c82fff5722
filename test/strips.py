#!/usr/bin/env python3
"""Checks that many long, narrow plots don't take much longer to find than one."""
import math
import os
import random
import resource
import subprocess


def write_grid(width, lines):
    with open("grid", "w") as file:
        print(f"ncols {width}\nnrows {len(lines)}\ncellsize 1", *lines, sep="\n", file=file)


def seconds_for(options, limit=resource.RLIM_INFINITY):
    """Counts the processor's time, which other work on the machine hardly changes."""
    process = subprocess.Popen(
        [os.environ["PROGRAM"], "grid", "-o", "maps", *options.split()],
        stdout=subprocess.DEVNULL,
        preexec_fn=lambda: resource.setrlimit(resource.RLIMIT_CPU, (limit, limit)),
    )
    _, status, usage = os.wait4(process.pid, 0)
    assert status == 0, f"{options} was stopped after {usage.ru_utime:.0f} s"
    return usage.ru_utime + usage.ru_stime


def plots_within(times, short, long):
    """Returns 1,000 plots, which may take so many times as long as one."""
    limit = math.ceil(times * seconds_for(f"--plot {short}x{long} --plots 1"))
    seconds_for(f"--plot {short}x{long} --plots 1000", limit)
    lines = open("maps/plots.csv").read().splitlines()[1:]
    return [tuple(int(word) for word in line.split(",")[2:6]) for line in lines]


def level_plots(width, rows, short, long):
    """Fills level ground inside its border, where ties decide: by row, column, and most columns."""
    plots = []
    for row in range(2, rows):
        column = 2
        taken = sorted((x, x + across) for y, x, across, down in plots if row < y + down)
        for start, end in taken + [(width, width)]:
            for across, down in (long, short), (short, long):
                while column + across <= start and row + down <= rows and len(plots) < 1000:
                    plots.append((row, column, across, down))
                    column += across
            column = end
    return plots


def check_largest():
    """100 million cells that are level, or are flattened water with a rough shore."""
    side, rng = 10_000, random.Random(1)
    write_grid(side, ["7 " * side] * side)
    for short, long in (10, 2000), (30, 1000):
        assert plots_within(3, short, long) == level_plots(side, side, short, long)

    shore = [" ".join(f"7.0{rng.randrange(10)}" for _ in range(side)) for _ in range(50)]
    write_grid(side, ["7 " * side] * 8000 + rng.choices(shore, k=2000))
    assert plots_within(3, 10, 2000) == level_plots(side, 8001, 10, 2000)


def check_drawn():
    """Ground of each kind where falls tie, with plots that are half as long as it, or nearly all."""
    rng = random.Random(2)
    for kind in "level", "shore", "noise", "diagonal":
        for share in 0.5, 1:
            width, rows = rng.randrange(2000, 3000), rng.randrange(2000, 3000)
            short, long = rng.randrange(2, 5), int(share * min(width, rows)) - rng.randrange(3, 9)
            rough = [f"7.0{rng.randrange(3)}" for _ in range(width + 999)]
            slope = [f"{0.02137 * at:.2f}" for at in range(width + rows)]

            def row(y):
                if kind == "diagonal":
                    return slope[y:][:width]
                water = {"level": width, "shore": width - rng.randrange(9), "noise": 0}[kind]
                return ["7"] * water + rough[rng.randrange(999) :][: width - water]

            write_grid(width, [" ".join(row(y)) for y in range(rows)])
            plots = plots_within(30, short, long)
            assert len(plots) > 400, (kind, short, long)
            assert kind != "level" or plots == level_plots(width, rows, short, long), (short, long)


check_drawn()
check_largest()
