"""Sets up a project that adds the package, as a user does, for the scripts beside this file."""

import os
import pathlib
import subprocess
import tempfile

PACKAGE = pathlib.Path.cwd()


class Importer:
    """A new project in a folder of its own, below `parent`."""

    def __init__(self, parent, has_empty_cache):
        self.parent, self.has_empty_cache = parent, has_empty_cache
        self.folder = pathlib.Path(tempfile.mkdtemp(dir=parent), "importer")
        self.folder.mkdir()
        self.stet("new", ".", "tool", "empty")
        self.stet("add", str(PACKAGE), "discs/jukebox")

    def stet(self, *arguments, check=True, **options):
        environment = dict(os.environ)
        if self.has_empty_cache:
            environment["STET_CACHE"] = tempfile.mkdtemp(dir=self.parent)

        command = ["stet", *arguments]
        return subprocess.run(command, cwd=self.folder, env=environment, check=check, **options)

    def write_main(self, source):
        (self.folder / "src/main.stet").write_text(source)

    def output_of(self, program):
        return subprocess.check_output([self.folder / program], text=True)
