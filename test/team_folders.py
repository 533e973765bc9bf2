#!/usr/bin/env python3
"""Gives the built program, $PROGRAM, empty output folders with all kinds of group, mode and ACL. Each
has to stay as it was, and its set has to be like a file that the system makes in it."""
import errno
import os
import random
import struct
import subprocess
from pathlib import Path

CASES = 300
ACLS = ["system.posix_acl_access", "system.posix_acl_default"]
GROUPS = [os.getegid(), *([50, 4321] if os.geteuid() == 0 else os.getgroups())]


def any_acl():
    """It has the owner, the group, a second group, the mask and everyone else."""
    tags = [(4, -1), (8, random.choice([60, 61])), (16, -1), (32, -1)]
    entries = [(1, 7, -1), *((tag, random.choice([0, 5, 7]), id) for tag, id in tags)]
    return struct.pack("<I", 2) + b"".join(struct.pack("<HHi", *entry) for entry in entries)


def make_any_folder(path):
    path.mkdir()
    os.chown(path, -1, random.choice(GROUPS))
    for name in ACLS:
        try:
            os.setxattr(path, name, random.choice([b"", b"", any_acl()]))
        except OSError as error:
            assert error.errno == errno.EOPNOTSUPP
    path.chmod(0o700 | random.randrange(0o10000))


def rights(path):
    found = path.stat()
    acls = {name: os.getxattr(path, name) for name in os.listxattr(path) if name in ACLS}
    return found.st_uid, found.st_gid, oct(found.st_mode), acls


def check(case):
    random.seed(case)
    os.umask(random.choice([0o002, 0o022, 0o077]))
    parent = Path(f"site{case}")
    folder = parent / random.choice(["sets", "our sets", "s\udcffts"])
    make_any_folder(parent)
    make_any_folder(folder)
    (folder / "new").touch()
    expected = rights(folder), rights(folder / "new")
    (folder / "new").unlink()

    out = random.choice([f"{folder}", f"{folder}/", f"{folder.absolute()}"])
    subprocess.run([os.environ["PROGRAM"], "scan", "1", "-o", out], check=True, capture_output=True)
    found = rights(folder), rights(folder / "spacing-1.xyz")
    assert found == expected, f"case {case}: {found} and not {expected}"
    assert list(parent.iterdir()) == [folder], f"case {case} left something behind"


Path("scan").write_text("0 0 0\n")
for case in range(CASES):
    check(case)
