#!/usr/bin/env python3
"""Tries a missing folder under every umask, in a process to which permissions apply."""
import ctypes
import os

from common import QUICK, STAR, unshake, write

PR_CAPBSET_DROP, CAP_DAC_OVERRIDE, CAP_DAC_READ_SEARCH = 24, 1, 2
write("star", STAR)


def obey_permissions():
    """Root gives up its right to ignore them, for the program that it's about to start."""
    if os.geteuid() == 0:
        for right in (CAP_DAC_OVERRIDE, CAP_DAC_READ_SEARCH):
            assert ctypes.CDLL(None).prctl(PR_CAPBSET_DROP, right, 0, 0, 0) == 0


def mode(path):
    return os.stat(path).st_mode & 0o777


# The owner can use every folder that's made. The umask decides all else.
for umask in range(0o1000):
    for folders in ([f"done{umask}"], [f"a{umask}", f"a{umask}/b", f"a{umask}/b/c"]):
        run = unshake("star", *QUICK, "--into", folders[-1], umask=umask,
                      preexec_fn=obey_permissions)
        assert run.returncode == 0, (oct(umask), run)
        assert {mode(folder) for folder in folders} == {0o700 | 0o077 & ~umask}, oct(umask)
        saved = {name: mode(f"{folders[-1]}/{name}") for name in os.listdir(folders[-1])}
        assert saved == dict.fromkeys(["star", "star.csv"], 0o666 & ~umask), oct(umask)
