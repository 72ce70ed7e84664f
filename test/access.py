#!/usr/bin/env python3
"""Tries who may open what the built program, $PROGRAM, writes on a real disk.

It works that out from the modes, groups and ACLs as Linux does, and doesn't act as another user.
"""
import errno
import glob
import itertools
import os
import random
import struct
import subprocess
import sys

ACL, DEFAULT_ACL = "system.posix_acl_access", "system.posix_acl_default"
OWNER, USER, OWN_GROUP, GROUP, MASK, OTHERS = 1, 2, 4, 8, 16, 32
NO_ID = 0xFFFF_FFFF
ME, MY_GROUP = os.geteuid(), os.getegid()
USERS, GROUPS = [2001, 2002, 2003], [MY_GROUP, 1234, 1235]
PEOPLE = [(u, set(g)) for u in USERS for n in range(4) for g in itertools.combinations(GROUPS, n)]

# A picture that was taken at 09:01:30, by its camera.
TIFF = struct.pack("<2sHIHHHIII", b"II", 42, 8, 1, 0x8769, 4, 1, 26, 0)
TIFF += struct.pack("<HHHIII", 1, 0x9003, 2, 20, 44, 0) + b"2026:10:04 09:01:30\0"


def set_acl(path, entries, name=ACL):
    """Each entry is a tag, an id and rights."""
    packed = [struct.pack("<HHI", tag, rights, who) for tag, who, rights in sorted(entries)]
    os.setxattr(path, name, struct.pack("<I", 2) + b"".join(packed))


def acl_of(path):
    data = os.getxattr(path, ACL)[4:] if ACL in os.listxattr(path) else b""
    return [(tag, who, rights) for tag, rights, who in struct.iter_unpack("<HHI", data)]


def acl_with(mode, own_group, named):
    base = {OWNER: mode >> 6, OWN_GROUP: own_group, MASK: mode >> 3 & 7, OTHERS: mode & 7}
    return [(tag, NO_ID, rights) for tag, rights in base.items()] + named


def rights_to(path):
    """Returns what each of PEOPLE may do."""
    stat, acl = os.stat(path), acl_of(path)
    mask = stat.st_mode >> 3 & 7
    if not acl or not mask:
        acl = [(OWN_GROUP, NO_ID, mask)]

    def rights_of(user, groups):
        if user == stat.st_uid:
            return stat.st_mode >> 6 & 7
        found = [rights for tag, who, rights in acl if (tag, who) == (USER, user)] or [
            rights
            for tag, who, rights in acl
            if (tag == GROUP and who in groups) or (tag == OWN_GROUP and stat.st_gid in groups)
        ]
        if not found:
            return stat.st_mode & 7
        return sum(bit for bit in (1, 2, 4) if any(rights & mask & bit for rights in found))

    return [rights_of(user, groups) for user, groups in PEOPLE]


def begin(name):
    """Makes a race in a new folder. Ana's picture has a mark, and Ben's is set apart."""
    os.makedirs(f"{TOP}/{name}/out")
    os.chdir(f"{TOP}/{name}")
    for camera in ["ana", "ben"]:
        os.mkdir(camera)
        with open(f"{camera}/1.tif", "wb") as file:
            file.write(TIFF + camera.encode())
    with open("marks", "w") as file:
        file.write("ana/1.tif = 2026-10-04 09:00:00\n")


ORIGINALS = ["ana/1.tif", "ben/1.tif"]


def run(*options):
    """Returns each original with its copy."""
    command = [os.environ["PROGRAM"], "-m", "marks", "-o", "out/race", *options, "ana", "ben"]
    result = subprocess.run(command, env={"TZ": "UTC"}, capture_output=True, text=True)
    assert (result.returncode, result.stderr) == (1, ""), result
    [placed] = glob.glob("out/race/0001_*")
    assert os.stat(placed).st_mtime == 1_791_104_400
    return list(zip(ORIGINALS, [placed, "out/race/set-apart/ben/1.tif"]))


def check_pictures(name, make_private):
    begin(name)
    for original in ORIGINALS:
        make_private(original)
    for options in [[], ["--fix-exif"]]:
        for original, copy in run(*options):
            assert rights_to(copy) == rights_to(original), f"{name}: {copy}"


def share_with_group(path):
    os.chown(path, -1, 1234)
    os.chmod(path, 0o640)


def check_timeline(group):
    begin(f"visitor-{group}")
    run()
    os.chown("out/race", -1, group)
    set_acl("out/race", acl_with(0o750, 0, [(USER, 2001, 5)]))
    before = rights_to("out/race")
    for _ in range(2):
        run()
        assert rights_to("out/race") == before


def draw_acl(rng, mode):
    named = [(USER, user) for user in USERS] + [(GROUP, group) for group in GROUPS]
    chosen = rng.sample(named, rng.randint(1, 3))
    return acl_with(mode, rng.randrange(8), [(tag, who, rng.randrange(8)) for tag, who in chosen])


def draw_access(rng, path, owner, group, mode):
    os.chown(path, owner, group)
    os.setxattr(path, ACL, b"")
    os.chmod(path, mode)
    if rng.random() < 0.5:
        set_acl(path, draw_acl(rng, mode))


def check_nobody_gains(path, allowed):
    gains = [who for who, now, was in zip(PEOPLE, rights_to(path), allowed) if now & ~was]
    assert not gains, f"{gains[0]} gains access to {os.path.relpath(path, TOP)}"
    assert os.stat(path).st_uid == ME and os.stat(path).st_mode & 0o600 == 0o600


def is_public(path):
    return os.stat(path).st_mode & 0o444 == 0o444 and all(entry[2] & 4 for entry in acl_of(path))


def check_drawn(seed):
    """Draws all that bears on access, including what new files get from the folder they're in."""
    rng = random.Random(seed)
    begin(f"seed-{seed}")
    os.umask(rng.choice([0o000, 0o002, 0o022, 0o027, 0o070, 0o077]))
    if rng.random() < 0.3:
        os.chown("out", -1, 1235)
        os.chmod("out", 0o2775)
    if rng.random() < 0.3:
        set_acl("out", draw_acl(rng, 0o700 + rng.randrange(64)), DEFAULT_ACL)
    for original in ORIGINALS:
        draw_access(rng, original, rng.choice([ME, 2001]), rng.choice(GROUPS), rng.randrange(512))
    os.mkdir("out/race")
    draw_access(rng, "out/race", ME, -1, 0o700 + rng.randrange(64))
    if acl_of("out/race"):
        os.chown("out/race", -1, rng.choice(GROUPS))

    for options in [[], ["--fix-exif"]]:
        before = rights_to("out/race")
        for original, copy in run(*options):
            if is_public(original):
                assert rights_to(copy) == rights_to("out/race/report.txt"), f"seed {seed}: {copy}"
            else:
                check_nobody_gains(copy, rights_to(original))
        check_nobody_gains("out/race", before)


TOP = os.getcwd()
os.umask(0o022)
os.mkdir("probe")
try:
    set_acl("probe", acl_with(0o750, 0, [(USER, 2001, 5)]))
    os.chown("probe", 2001, 1234)
except OSError as e:
    if e.errno not in (errno.EPERM, errno.EINVAL, errno.ENOTSUP):
        raise
    print("Skipped: this needs root, and a disk that has ACLs.")
    sys.exit()

check_pictures("group", share_with_group)
check_pictures("reader", lambda path: set_acl(path, acl_with(0o640, 0, [(USER, 2001, 4)])))
check_timeline(MY_GROUP)
check_timeline(1234)
for seed in range(300):
    check_drawn(seed)
