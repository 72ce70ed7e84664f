#!/usr/bin/env python3
"""Runs the built program, $PROGRAM, on a made-up race whose true times are known.

usage: race.py [PICTURES_PER_CAMERA [BYTES_PER_PICTURE]]
"""
import os
import random
import struct
import subprocess
import sys
import time

COUNT = int(sys.argv[1]) if len(sys.argv) > 1 else 1000
SIZE = int(sys.argv[2]) if len(sys.argv) > 2 else 2000
START = 1_791_104_400  # 2026-10-04 09:00:00 UTC, which is 11:00 in ZONE
ZONE = "CET-1CEST,M3.5.0,M10.5.0/3"
LENGTH = 3 * 3600

# The seconds that each clock is ahead of local time at the start, and that it gains in an hour.
CLOCKS = {
    "ana": (95, 0.5),
    "ben": (-3600, -2.0),
    "cy": (-844_000_000, 4.0),
    "dee": (43_200, 0.0),
    "eli": (-17, -3.5),
    "flo": (600, 1.0),
}

# The number of marks between each camera and a true time.
CHAIN = {"ana": 1, "ben": 1, "cy": 2, "dee": 2, "eli": 3, "flo": 2}

rng = random.Random(1)


def jpeg(wall):
    """Returns a JPEG's header, with the time to the whole second as most cameras give it."""
    taken = time.strftime("%Y:%m:%d %H:%M:%S", time.gmtime(wall)).encode() + b"\0"
    tiff = struct.pack("<2sHI", b"II", 42, 8)
    tiff += struct.pack("<HHHIII", 1, 0x8769, 4, 1, 26, 0)
    tiff += struct.pack("<HHHIII", 1, 0x9003, 2, 20, 44, 0) + taken
    return b"\xff\xd8\xff\xe1" + struct.pack(">H", len(tiff) + 8) + b"Exif\0\0" + tiff + b"\xff\xda"


# Every camera takes a picture at each of these moments, and the rest at random.
SHARED = [60, 1800, 3600, 5400, 7200, 9000, 10_700]
true_time_of, path_at = {}, {}
for camera, (ahead, gain) in CLOCKS.items():
    os.makedirs(f"{camera}/DCIM")
    moments = sorted(SHARED + [rng.uniform(0, LENGTH) for _ in range(COUNT - len(SHARED))])
    for number, moment in enumerate(moments):
        name = f"IMG_{number}.JPG"
        with open(f"{camera}/DCIM/{name}", "wb") as file:
            file.write(jpeg(int(START + 7200 + ahead + moment * (1 + gain / 3600))))
            file.write(rng.randbytes(SIZE))
        true_time_of[camera, name] = START + moment
        path_at[camera, moment] = f"{camera}/{name}"


def same(one, other, moment, other_moment=None):
    return f"{path_at[one, moment]} = {path_at[other, other_moment or moment]}"


def true_time(camera, moment):
    local = time.strftime("%Y-%m-%d %H:%M:%S", time.gmtime(START + 7200 + moment))
    return f"{path_at[camera, moment]} = {local}"


def run(marks, out):
    with open("marks.txt", "w") as file:
        file.write("\n".join(marks) + "\n")
    command = [os.environ["PROGRAM"], "-m", "marks.txt", "-o", out, *CLOCKS]
    began = time.monotonic()
    result = subprocess.run(command, env={"TZ": ZONE}, capture_output=True, text=True)
    print(f"{result.stdout}{result.stderr}({time.monotonic() - began:.1f} s)\n")
    return result


def listing(folder):
    paths = [os.path.join(top, name) for top, _, names in os.walk(folder) for name in names]
    return {os.path.relpath(p, folder): (os.stat(p).st_size, os.stat(p).st_mtime_ns) for p in paths}


def read(path):
    with open(path, "rb") as file:
        return file.read()


def check_timeline(out, cameras):
    last_time, next_number = 0, dict.fromkeys(cameras, 0)
    for copy in sorted(name for name in os.listdir(out) if name[0].isdigit()):
        _, day, clock, camera, name = copy.split("_", 4)
        modified = os.stat(f"{out}/{copy}").st_mtime
        assert name == f"IMG_{next_number[camera]}.JPG", f"{copy} is out of its camera's order"
        assert modified >= last_time, f"{copy} is earlier than the copy before it"
        # Cutting to whole seconds loses up to one in the stamp, and one in the file time. Each mark
        # in the camera's chain can add one more, either way.
        error = modified - true_time_of[camera, name]
        assert -2 - CHAIN[camera] < error < CHAIN[camera], f"{copy} is off by {error} s"
        assert f"{day}_{clock}" == time.strftime("%Y-%m-%d_%H-%M-%S", time.gmtime(modified + 7200))
        assert read(f"{out}/{copy}") == read(f"{camera}/DCIM/{name}")
        last_time = modified
        next_number[camera] += 1
    assert next_number == dict.fromkeys(cameras, COUNT)


originals = {camera: listing(camera) for camera in CLOCKS}
good = [
    true_time("ana", 60), true_time("ana", 10_700), true_time("ben", 5400),
    same("ana", "ben", 1800), same("ana", "ben", 9000),
    same("ben", "cy", 60), same("ben", "cy", 10_700),
    same("cy", "dee", 60), same("cy", "dee", 9000), same("dee", "ana", 5400),
    same("dee", "eli", 60), same("dee", "eli", 10_700),
]

# The first try has no mark for Flo, and one that names the wrong picture.
first = run(good + [same("ben", "cy", 3600, 7200)], "day")
assert first.returncode == 1
assert [line.split(":")[0] for line in first.stdout.splitlines() if "  line " in line] == ["  line 13"]
check_timeline("day", ["ana", "ben", "cy", "dee", "eli"])
assert listing("day/set-apart/flo").keys() == originals["flo"].keys()

better = good + [same("flo", "eli", 1800), same("flo", "ana", 9000)]
assert run(better, "day").returncode == 0
check_timeline("day", CLOCKS)
assert not os.path.exists("day/set-apart")
assert {camera: listing(camera) for camera in CLOCKS} == originals
