"""Locks and unlocks 300 files of its own, for as long as the file `churning` exists, or for two minutes."""
import fcntl
import os
import tempfile
import time

files, end = [tempfile.TemporaryFile() for _ in range(300)], time.monotonic() + 120
while os.path.exists("churning") and time.monotonic() < end:
    for how in fcntl.LOCK_EX, fcntl.LOCK_UN:
        for file in files:
            fcntl.flock(file, how)
