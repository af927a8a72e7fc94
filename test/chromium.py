"""Starts Chromium for the scripts beside this file."""
import contextlib
import os
import shutil
import signal
import subprocess
import sys
import tempfile
from pathlib import Path


@contextlib.contextmanager
def running(*arguments, **options):
    """Gives Chromium's process, and ends it afterward. The options are subprocess.Popen's."""
    chromium = os.environ.get("CHROME_PATH") or shutil.which("chromium") or shutil.which("google-chrome")
    if not chromium:
        Path(os.environ["SKIP_FILE"]).write_text("Chromium isn't installed")
        sys.exit(0)

    with tempfile.TemporaryDirectory(ignore_cleanup_errors=True) as profile:
        flags = ["--headless", "--disable-gpu", "--disable-background-networking", f"--user-data-dir={profile}"]
        if os.geteuid() == 0:
            flags.append("--no-sandbox")  # Chromium won't start as root with its sandbox.

        # Its DevTools pipes are descriptors 3 and 4, so those are joined to its input and output.
        browser = subprocess.Popen(
            ["sh", "-c", 'exec "$@" 3<&0 4>&1 >/dev/null 2>&1', "sh", chromium, *flags, *arguments],
            start_new_session=True,
            **options,
        )
        try:
            yield browser
        finally:
            os.killpg(browser.pid, signal.SIGKILL)
            browser.wait()
