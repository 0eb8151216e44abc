"""Follows README.md's steps to back up and restore, and sets up desks to try them on."""
import os
import subprocess
import tempfile
import time
from pathlib import Path

from driver import PASSWORD, Browser, join_form, running, sign_in

README = (Path(__file__).resolve().parent.parent / "README.md").read_text()
TOP = Path.cwd()
NUMBERED = ("state.0", "state.1")


def section(heading):
    return README.split(f"### {heading}\n")[1].split("\n#")[0]


def follow(heading):
    """Runs the commands under this heading, and returns whether they worked.

    If they don't, they have to say why, and leave every file as it was.
    """
    commands = [line for line in section(heading).splitlines() if line.startswith(" " * 7)]
    assert commands, heading
    while any(Path("backups").glob(time.strftime("*-%Y%m%dT%H%M%SZ*", time.gmtime()))):
        time.sleep(0.1)  # What they save is named by the second.
    before = every_file()
    run = subprocess.run(["sh", "-c", "\n".join(commands)], capture_output=True, text=True)
    print(run.stdout + run.stderr, end="")
    if run.returncode != 0:
        assert run.stderr.strip(), "it gave no reason"
        after = every_file()
        assert after == before, {path for path, _ in after.items() ^ before.items()}
    return run.returncode == 0


def every_file():
    paths = [path for path in Path().rglob("*") if path.is_symlink() or path.is_file()]
    return {path: os.readlink(path) if path.is_symlink() else path.read_bytes() for path in paths}


def replaced():
    """Returns the folder in which the one restore so far kept what it replaced."""
    [folder] = Path("backups").glob("replaced-*")
    return str(folder)


def archives():
    return sorted(Path("backups").glob("desk-*"))


def back_up_unchecked():
    """Makes the newest archive as README.md once did, whatever the data folder holds."""
    Path("backups").mkdir(exist_ok=True)
    subprocess.run(["tar", "-czf", "backups/desk-99990101T000000Z.tar.gz", "-C", "data", "."], check=True)


def begin(title):
    """Moves to an empty folder."""
    print(title)
    os.chdir(tempfile.mkdtemp(dir=TOP))
    for setting in ("DATA", "MORE_DATA"):
        os.environ.pop(setting, None)


class Desk:
    """A new desk with the leads lee and max, the technician tam, and the panels PP-1 and SW1."""

    def __init__(self, cables=0):
        with running(is_new=True):
            self.cookies = {"lee": sign_in("lee")}
            lee = self.browser("lee")
            self.closet = lee.create("/closets", name="IDF-2")
            self.desks, self.switch = (
                lee.create(f"{self.closet}/panels", name=name, rows=2, columns=24)
                for name in ("PP-1", "SW1")
            )
            for name, is_lead in (("max", "true"), ("tam", "false")):
                lee.post("/people", name=name, password=PASSWORD, is_lead=is_lead)
                self.cookies[name] = sign_in(name)
            for port in range(1, cables + 1):
                self.record(port)

    def browser(self, name):
        return Browser(self.cookies[name])

    def file(self, port, far_port):
        """Has tam ask to join a port of PP-1 to one of SW1, and returns the request's address."""
        return self.browser("tam").create(f"{self.desks}/ports/{port}", **join_form(self.switch, far_port))

    def record(self, port):
        self.browser("lee").post(f"{self.file(port, port)}/approve")

    def cables(self):
        """Returns the port of PP-1 that each cable on the sheet is in."""
        return [int(port) for [port] in self.browser("lee").sheet(self.closet, "Port")]

    def cables_once_started(self, **settings):
        with running(**settings):
            return self.cables()


def link_to_disk(name, is_relative=False):
    """Moves a data file to the folder `disk`, and leaves a link to it."""
    disk = Path("disk").resolve()
    disk.mkdir(exist_ok=True)
    Path("data", name).rename(disk / name)
    Path("data", name).symlink_to(f"../disk/{name}" if is_relative else disk / name)
    os.environ["MORE_DATA"] = str(disk)
