"""churn.py COUNT [PAUSE]: locks and unlocks COUNT files of its own, and sleeps for PAUSE seconds in between.

It goes on for as long as the file `churning` exists, or for two minutes.
"""
import fcntl
import os
import sys
import tempfile
import time

files = [tempfile.TemporaryFile() for _ in range(int(sys.argv[1]))]
pause = float(sys.argv[2]) if len(sys.argv) > 2 else 0
end = time.monotonic() + 120
while os.path.exists("churning") and time.monotonic() < end:
    for how in fcntl.LOCK_EX, fcntl.LOCK_UN:
        for file in files:
            fcntl.flock(file, how)
        if pause:
            time.sleep(pause)
