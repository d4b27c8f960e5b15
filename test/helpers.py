"""What the Python scripts share."""
import contextlib
import os
import subprocess

PROGRAM = os.environ["PROGRAM"]


@contextlib.contextmanager
def running_daemon(send):
    """Runs a daemon in ward/ with this send command, and expects it to stop cleanly."""
    daemon = subprocess.Popen([PROGRAM, "ward", "serve", "--send", send], stderr=subprocess.PIPE)
    try:
        assert b"ready" in daemon.stderr.readline()
        yield daemon
    finally:
        daemon.terminate()
        print(daemon.communicate()[1].decode(), end="")
    assert daemon.returncode == 0
