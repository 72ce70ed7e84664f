#!/usr/bin/env python3
"""Runs the built program, $PROGRAM, on a made-up race whose true times are known.

It runs twice. With stamps to the millisecond, the results have to be the truth. With stamps that
are cut to the whole second, as most cameras give them, each mark is up to a second off. Then the
results have to be the best fit to those marks, which is worked out here in fractions, except that
typed times win. Each time, it then tries --fix-exif, and marks that name the copies.

usage: race.py [PICTURES_PER_CAMERA [BYTES_PER_PICTURE]]
"""
import calendar
import math
import os
import random
import re
import struct
import subprocess
import sys
import time
from fractions import Fraction

COUNT = int(sys.argv[1]) if len(sys.argv) > 1 else 1000
SIZE = int(sys.argv[2]) if len(sys.argv) > 2 else 2000
START = 1_791_104_400  # 2026-10-04 09:00:00 UTC, which is 11:00 in ZONE
ZONE = "CET-1CEST,M3.5.0,M10.5.0/3"
LENGTH = 3 * 3600

# The seconds that each clock is ahead of local time at the start, and that it gains in an hour.
CLOCKS = {
    "ana": (95, 0.5),
    "ben": (-3600, -2.0),
    "cy": (-844_000_000, 4.0),
    "dee": (43_200, 0.0),
    "eli": (-17, -3.5),
    "flo": (600, 1.0),
}

# The number of marks between each camera and a true time.
CHAIN = {"ana": 1, "ben": 1, "cy": 2, "dee": 2, "eli": 3, "flo": 2}

# How far rounding may move a corrected time, in seconds.
SLACK = 0.002

# Every camera takes a picture at each of these moments, and the rest at random.
SHARED = [60, 1800, 3600, 5400, 7200, 9000, 10_700]

rng = random.Random(1)

# Times are in seconds from the start, and a stamp is what the camera showed.
true_time_of, stamp_of, path_at = {}, {}, {}


def jpeg(wall_ms):
    """Returns a JPEG's header, with the time that its camera showed."""
    taken = time.strftime("%Y:%m:%d %H:%M:%S", time.gmtime(wall_ms // 1000)).encode() + b"\0"
    tiff = struct.pack("<2sHI", b"II", 42, 8)
    tiff += struct.pack("<HHHIII", 1, 0x8769, 4, 1, 26, 0)
    tiff += struct.pack("<HHHII", 2, 0x9003, 2, 20, 56)
    tiff += struct.pack("<HHI4sI", 0x9291, 2, 4, b"%03d" % (wall_ms % 1000), 0) + taken
    return b"\xff\xd8\xff\xe1" + struct.pack(">H", len(tiff) + 8) + b"Exif\0\0" + tiff + b"\xff\xda"


def take_pictures(step_ms):
    for camera, (ahead, gain) in CLOCKS.items():
        os.makedirs(f"{camera}/DCIM")
        moments = sorted(SHARED + [rng.uniform(0, LENGTH) for _ in range(COUNT - len(SHARED))])
        for number, moment in enumerate(moments):
            name = f"IMG_{number}.JPG"
            stamp_ms = round(1000 * (ahead + moment * (1 + gain / 3600))) // step_ms * step_ms
            with open(f"{camera}/DCIM/{name}", "wb") as file:
                file.write(jpeg(1000 * (START + 7200) + stamp_ms))
                file.write(rng.randbytes(SIZE))
            true_time_of[camera, name] = moment
            stamp_of[camera, name] = Fraction(stamp_ms, 1000)
            path_at[camera, moment] = f"{camera}/{name}"


def same(one, other, moment, other_moment=None):
    return f"{path_at[one, moment]} = {path_at[other, other_moment or moment]}"


def true_time(camera, moment):
    local = time.strftime("%Y-%m-%d %H:%M:%S", time.gmtime(START + 7200 + moment))
    return f"{path_at[camera, moment]} = {local}"


def parse_time(text):
    return calendar.timegm(time.strptime(text, "%Y-%m-%d %H:%M:%S")) - START - 7200


def typed_times(marks):
    """Returns the time of each picture that has a true time, or a chain of pairs to one."""
    sides = [mark.split(" = ") for mark in marks]
    typed = {one: parse_time(other) for one, other in sides if "/" not in other}
    for _ in marks:
        for one, other in sides + [(other, one) for one, other in sides]:
            if one in typed and "/" in other:
                typed[other] = typed[one]
    return typed


def real_clocks(cameras):
    """Returns each camera's offset and rate. A true time is the offset plus rate times stamp."""
    rates = {camera: 3600 / (3600 + Fraction(CLOCKS[camera][1])) for camera in cameras}
    return {camera: (-CLOCKS[camera][0] * rate, rate) for camera, rate in rates.items()}


def best_fit(cameras, marks):
    """Returns the offsets and rates that leave the least sum of the marks' squared misses."""
    size, equations = 2 * len(cameras), []
    for mark in marks:
        row = [Fraction(0)] * (size + 1)
        for side, sign in zip(mark.split(" = "), (1, -1)):
            if "/" in side:
                camera, name = side.split("/")
                at = 2 * cameras.index(camera)
                row[at : at + 2] = Fraction(sign), sign * stamp_of[camera, name]
            else:
                row[size] = parse_time(side)
        equations.append(row)
    rows = [[sum(e[i] * e[j] for e in equations) for j in range(size + 1)] for i in range(size)]
    for i in range(size):
        pivot = [term / rows[i][i] for term in rows[i]]
        rows = [[term - row[i] * other for term, other in zip(row, pivot)] for row in rows]
        rows[i] = pivot
    return {camera: (rows[2 * i][size], rows[2 * i + 1][size]) for i, camera in enumerate(cameras)}


def run(marks, out, *options, zone=ZONE):
    with open("marks.txt", "w") as file:
        file.write("\n".join(marks) + "\n")
    command = [os.environ["PROGRAM"], "-m", "marks.txt", "-o", out, *options, *CLOCKS]
    began = time.monotonic()
    result = subprocess.run(command, env={"TZ": zone}, capture_output=True, text=True)
    print(f"{result.stdout}{result.stderr}({time.monotonic() - began:.1f} s)\n")
    return result


def listing(folder):
    paths = [os.path.join(top, name) for top, _, names in os.walk(folder) for name in names]
    return {os.path.relpath(p, folder): (os.stat(p).st_size, os.stat(p).st_mtime_ns) for p in paths}


def read(path):
    with open(path, "rb") as file:
        return file.read()


def by_copies(marks, out):
    """Returns the marks with each picture named by its copy, which is found by its bytes."""
    copy_of = {hash(read(f"{out}/{name}")): f"{out}/{name}" for name in listing(out)}

    def rename(found):
        return copy_of[hash(read(f"{found[1]}/DCIM/{found[2]}"))]

    return [re.sub(r"(\w+)/(\S+)", rename, mark) for mark in marks]


def check_timeline(out, clocks, marks):
    typed = typed_times(marks)
    last_time, next_number = 0, dict.fromkeys(clocks, 0)
    for copy in sorted(name for name in os.listdir(out) if name[0].isdigit()):
        _, day, clock, camera, name = copy.split("_", 4)
        modified = os.stat(f"{out}/{copy}").st_mtime
        assert name == f"IMG_{next_number[camera]}.JPG", f"{copy} is out of its camera's order"
        assert modified >= last_time, f"{copy} is earlier than the copy before it"
        offset, rate = clocks[camera]
        expected = offset + rate * stamp_of[camera, name]
        earliest, latest = math.floor(expected - SLACK), math.floor(expected + SLACK)
        # No picture passes a typed one of its camera, and a typed one gets its very time.
        for path, moment in typed.items():
            its_camera, its_number = re.fullmatch(r"(\w+)/IMG_(\d+).JPG", path).groups()
            if its_camera == camera and int(its_number) <= next_number[camera]:
                earliest, latest = max(earliest, moment), max(latest, moment)
            if its_camera == camera and int(its_number) >= next_number[camera]:
                earliest, latest = min(earliest, moment), min(latest, moment)
        assert earliest <= modified - START <= latest, f"{copy} should be at {earliest} s"
        # Cutting to whole seconds loses up to one in the stamp, and one in the file time. Each mark
        # in the camera's chain can add one more, either way.
        error = modified - START - true_time_of[camera, name]
        assert -2 - CHAIN[camera] < error < CHAIN[camera], f"{copy} is off by {error} s"
        assert f"{day}_{clock}" == time.strftime("%Y-%m-%d_%H-%M-%S", time.gmtime(modified + 7200))
        assert read(f"{out}/{copy}") == read(f"{camera}/DCIM/{name}")
        last_time = modified
        next_number[camera] += 1
    assert next_number == dict.fromkeys(clocks, COUNT)


def check_report(report, clocks):
    """The report rounds to tenths. Its offsets are as of the first true time."""
    rows = {row[0]: row for row in (re.split(r"  +", line) for line in report.splitlines())}
    for camera, (offset, rate) in clocks.items():
        shown, drift = rows[camera][3:5]
        units = {"d": 86_400, "h": 3600, "m": 60, "s": 1}
        ahead = sum(float(part[:-1]) * units[part[-1]] for part in shown.split()[:-1])
        ahead *= {"fast": 1, "slow": -1}[shown.split()[-1]]
        expected = (SHARED[0] - offset) / rate - SHARED[0]
        assert abs(ahead - expected) <= 0.05 + SLACK, f"{camera} is {shown}"

        gain = 0.0
        if drift != "none":
            verb, amount = re.fullmatch(r"(gains|loses) ([\d.]+)s/h", drift).groups()
            gain = float(amount) * (1 if verb == "gains" else -1)
        assert abs(gain - 3600 * (1 / rate - 1)) <= 0.05 + SLACK, f"{camera} {drift}"


def check_exif(out, clocks, marks, hours_ahead):
    """Each copy has to be its original with another header, which has the time in its name."""
    typed = typed_times(marks)
    copies = [name for name in os.listdir(out) if name[0].isdigit()]
    assert len(copies) == COUNT * len(clocks)
    for copy in copies:
        _, day, clock, camera, name = copy.split("_", 4)
        second = calendar.timegm(time.strptime(day + clock, "%Y-%m-%d%H-%M-%S"))
        found, original = read(f"{out}/{copy}"), read(f"{camera}/DCIM/{name}")
        fraction_ms = int(found[60:63])
        header = jpeg(1000 * second + fraction_ms)
        assert found == header + original[len(header) :], f"{copy} has the wrong bytes"

        # Only a typed picture can pull another from its clock's time, and only to its own.
        shown = second - 3600 * hours_ahead - START + Fraction(fraction_ms, 1000)
        offset, rate = clocks[camera]
        by_clock = offset + rate * stamp_of[camera, name]
        assert abs(shown - by_clock) <= SLACK or shown in typed.values(), f"{copy} is at {shown}"
        assert shown == typed.get(f"{camera}/{name}", shown), f"{copy} isn't at its typed time"


def check_race(step_ms, expected_clocks):
    os.mkdir(f"step-{step_ms}")
    os.chdir(f"step-{step_ms}")
    take_pictures(step_ms)
    originals = {camera: listing(camera) for camera in CLOCKS}
    good = [
        true_time("ana", 60), true_time("ana", 10_700), true_time("ben", 5400),
        same("ana", "ben", 1800), same("ana", "ben", 9000),
        same("ben", "cy", 60), same("ben", "cy", 10_700),
        same("cy", "dee", 60), same("cy", "dee", 9000), same("dee", "ana", 5400),
        same("dee", "eli", 60), same("dee", "eli", 10_700),
    ]

    # The first try has no mark for Flo, and one that names the wrong picture.
    first = run(good + [same("ben", "cy", 3600, 7200)], "day")
    assert first.returncode == 1
    assert re.findall(r"^  line (\d+):", first.stdout, re.MULTILINE) == ["13"]
    clocks = expected_clocks(["ana", "ben", "cy", "dee", "eli"], good)
    check_timeline("day", clocks, good)
    check_report(first.stdout, clocks)
    assert listing("day/set-apart/flo").keys() == originals["flo"].keys()

    better = good + [same("flo", "eli", 1800), same("flo", "ana", 9000)]
    pasted = by_copies(better, "day")
    second = run(better, "day")
    assert second.returncode == 0
    clocks = expected_clocks(list(CLOCKS), better)
    check_timeline("day", clocks, better)
    check_report(second.stdout, clocks)
    assert not os.path.exists("day/set-apart")

    plain = listing("day")
    fixed = run(better, "day", "--fix-exif")
    assert fixed.returncode == 0
    assert fixed.stdout == f"{second.stdout}Exif times corrected: {6 * COUNT:,}.\n"
    assert all(found == plain[name] for name, found in listing("day").items() if name[0].isdigit())
    check_exif("day", clocks, better, hours_ahead=2)

    # The corrected copies are replaced in another zone, and then without the option.
    with_offsets = [re.sub(r":\d\d$", r"\g<0>+02:00", mark) for mark in better]
    assert run(with_offsets, "day", "--fix-exif", zone="EST5").returncode == 0
    check_exif("day", clocks, better, hours_ahead=-5)
    assert run(better, "day").returncode == 0
    check_timeline("day", clocks, better)

    # The first try's copies are long gone, but their names still stand for their originals.
    again = run(pasted, "day")
    assert (again.returncode, again.stdout) == (0, second.stdout)
    assert listing("day").keys() == plain.keys()
    check_timeline("day", clocks, better)
    assert {camera: listing(camera) for camera in CLOCKS} == originals
    os.chdir("..")


check_race(1, lambda cameras, _: real_clocks(cameras))
check_race(1000, best_fit)
