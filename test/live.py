#!/usr/bin/env python3
"""Runs live/scenes.js, which tries the pages' script against the built server."""
import os
import shutil
import subprocess
import sys
from pathlib import Path

# This is the name of the system's own package, which doesn't depend on the toolchain.
nodejs = shutil.which("nodejs")
if nodejs is None:
    Path(os.environ["SKIP_FILE"]).write_text("it needs nodejs 20 or later")
    sys.exit(0)

sys.exit(subprocess.run([nodejs, Path(__file__).parent / "live" / "scenes.js"]).returncode)
