"""Runs the mirror daemon on real directories, with the kernel's own notifications."""
import contextlib
import ctypes
import itertools
import mmap
import os
import random
import shutil
import signal
import stat
import subprocess
import sys
import tempfile
import threading
import time
import unittest
from pathlib import Path

PROGRAM = os.path.abspath(sys.argv.pop(1))


def content(path):
    """What a copy has to hold. A named pipe's is empty, and reading the pipe itself would block."""
    if path.is_symlink():
        return path.readlink()
    if path.is_dir():
        return None
    return b"" if path.is_fifo() else path.read_bytes()


def contents(top):
    return {str(path.relative_to(top)): content(path) for path in top.rglob("*")}


def exchange(a, b):
    at_cwd, rename_exchange = -100, 2
    if ctypes.CDLL(None, use_errno=True).renameat2(at_cwd, bytes(a), at_cwd, bytes(b), rename_exchange) != 0:
        raise OSError(ctypes.get_errno(), "can't exchange")


@contextlib.contextmanager
def mapped(path):
    """Has a file start with `old`. A later write through this mapping changes none of its times."""
    with open(path, "a+b") as file:
        file.truncate(8)
        with mmap.mmap(file.fileno(), 0) as mapping:
            mapping[:3] = b"old"
            yield mapping


class MirrorTest(unittest.TestCase):
    def start(self, quiet_ms, max_wait_ms, prepare=lambda: None):
        self.top = Path(self.enterContext(tempfile.TemporaryDirectory()))
        self.source, self.backup = self.top / "source", self.top / "backup"
        (self.source / "dir").mkdir(parents=True)
        (self.source / "dir/a").write_text("a")
        (self.source / "doc").write_text("first")
        prepare()
        self.log = self.enterContext(open(self.top / "log", "w"))
        self.daemon = subprocess.Popen(
            [PROGRAM, self.source, self.backup, str(quiet_ms), str(max_wait_ms)],
            stdout=self.log, preexec_fn=lambda: signal.alarm(120))
        self.addCleanup(self.daemon.wait)
        self.addCleanup(self.daemon.kill)
        self.lines_read = 0
        self.wait_for_backup()

    def wait_for_backup(self):
        """Waits until the backup equals the source and the daemon sleeps, and returns its new lines."""
        end = time.monotonic() + 30
        while time.monotonic() < end:
            self.assertIsNone(self.daemon.poll(), "the daemon stopped")
            with contextlib.suppress(OSError):  # The backup may be changing.
                if contents(self.backup) == contents(self.source) and self.state() == "S":
                    break
            time.sleep(0.02)
        else:
            self.assertEqual(contents(self.backup), contents(self.source))
        lines = (self.top / "log").read_text().splitlines()[self.lines_read:]
        self.lines_read += len(lines)
        return lines

    def state(self):
        return Path(f"/proc/{self.daemon.pid}/stat").read_text().rpartition(")")[2].split()[0]

    @contextlib.contextmanager
    def paused(self):
        """The daemon gets these changes all at once, however slow the machine is."""
        self.daemon.send_signal(signal.SIGSTOP)
        os.waitpid(self.daemon.pid, os.WUNTRACED)
        yield
        self.daemon.send_signal(signal.SIGCONT)

    def overflow(self):
        for turn in range(int(Path("/proc/sys/fs/inotify/max_queued_events").read_text()) + 1):
            os.utime(self.source / ("doc" if turn % 2 else "dir/a"))

    def expect_moves_into_new_directories(self):
        for timing, old, new in [(self.paused, "a", "n"), (contextlib.nullcontext, "n/a", "m")]:
            with timing():
                (self.source / new).mkdir()
                (self.source / old).rename(self.source / new / "a")
            lines = [line for line in self.wait_for_backup() if not line.startswith("rescan")]
            self.assertEqual(lines, [f"create {new}", f"move {old} {new}/a"])

    def test_a_save_and_a_moved_directory(self):
        self.start(300, 5000)
        with self.paused():
            (self.source / "lock").touch()
            (self.source / "doc.tmp").write_text("second")
            (self.source / "doc.tmp").rename(self.source / "doc")
            (self.source / "lock").unlink()
        self.assertEqual(self.wait_for_backup(), ["update doc"])

        with self.paused():
            (self.source / "dir").rename(self.source / "moved")
            (self.source / "moved/b").write_text("b")
        self.assertEqual(self.wait_for_backup(), ["move dir moved", "create moved/b"])

    def test_modes_pipes_and_symbolic_links(self):
        def prepare():
            (self.source / "f").write_text("f")
            (self.source / "f").chmod(0o640)
            (self.source / "d").mkdir()
            (self.source / "d").chmod(0o550)
            os.mkfifo(self.source / "p")
            (self.source / "l").symlink_to("f")

        self.start(500, 10000, prepare)
        self.assertEqual((self.backup / "f").lstat().st_mode, stat.S_IFREG | 0o640)
        self.assertEqual((self.backup / "d").lstat().st_mode, stat.S_IFDIR | 0o750)
        self.assertTrue(stat.S_ISREG((self.backup / "p").lstat().st_mode))
        self.assertEqual((self.backup / "p").read_bytes(), b"")
        self.assertEqual(os.readlink(self.backup / "l"), "f")

        with self.paused():
            (self.source / "f").chmod(0o600)
            (self.source / "l").unlink()
            (self.source / "l").symlink_to("missing")
        self.assertEqual(self.wait_for_backup(), ["update f", "update l"])
        self.assertEqual((self.backup / "f").lstat().st_mode, stat.S_IFREG | 0o600)
        self.assertEqual(os.readlink(self.backup / "l"), "missing")

    def test_bad_arguments_are_refused_and_leave_no_backup(self):
        top = Path(self.enterContext(tempfile.TemporaryDirectory()))
        (top / "s").mkdir()
        (top / "old").mkdir()
        codes = {"s": 2, "s b 1": 2, "s b 1x 5": 2, "s b 600 500": 2, "s s/b": 2, "s old": 1, "nope b": 1}
        for arguments, code in codes.items():
            with self.subTest(arguments=arguments):
                run = subprocess.run([PROGRAM, *arguments.split()], cwd=top, capture_output=True, timeout=30)
                self.assertEqual((run.returncode, len(run.stderr.splitlines())), (code, 1))
                self.assertEqual(contents(top), {"s": None, "old": None})

    def test_a_directory_is_moved_into_a_new_one(self):
        def prepare():
            for number in range(2000):
                (self.source / f"a/{number % 20}").mkdir(parents=True, exist_ok=True)
                (self.source / f"a/{number % 20}/{number}").write_text(str(number))

        self.start(500, 10000, prepare)
        self.expect_moves_into_new_directories()

    def test_a_write_through_a_hard_link(self):
        self.start(50, 5000, lambda: os.link(self.source / "doc", self.source / "dir/link"))
        with self.paused():
            (self.source / "doc").write_text("second")
        self.assertEqual(self.wait_for_backup(), ["update doc", "update dir/link"])

    def test_a_link_that_is_made_while_it_runs(self):
        self.start(50, 5000)
        os.link(self.source / "doc", self.source / "dir/link")
        self.wait_for_backup()
        for name in ["doc", "dir/link"]:
            (self.source / name).write_text(f"through {name}")
            self.wait_for_backup()

    def back_up_new_files(self):
        self.start(500, 10000, lambda: (self.source / "a").mkdir())
        for number in range(2000):
            (self.source / f"a/{number}").write_text(str(number))
        (self.source / "a/symbolic").symlink_to("0")
        self.wait_for_backup()
        self.assertEqual(os.readlink(self.backup / "a/symbolic"), "0")

    def test_new_files_are_moved_into_a_new_directory(self):
        self.back_up_new_files()
        self.expect_moves_into_new_directories()

    def test_new_files_are_not_copied_again_after_an_overflow(self):
        self.back_up_new_files()
        with self.paused():
            self.overflow()
            (self.source / "doc").write_text("unseen")
        self.assertEqual(self.wait_for_backup(), ["rescan .", "update dir/a", "update doc"])

    def test_a_write_through_a_mapping(self):
        self.start(50, 5000)
        with open(self.source / "doc", "r+b") as file, mmap.mmap(file.fileno(), 0) as mapping:
            mapping[:] = b"other"
        self.assertEqual(self.wait_for_backup(), ["update doc"])

    def lose_the_close_of_a_mapping(self, lose, made_in):
        self.start(500, 10000)
        (self.top / made_in).mkdir()
        self.wait_for_backup()
        with contextlib.ExitStack() as database:
            mapping = database.enter_context(mapped(self.top / made_in / "db"))
            (self.top / made_in).rename(self.source / "a")
            self.wait_for_backup()
            mapping[:3] = b"new"
            with self.paused():
                lose()
                database.close()
        self.wait_for_backup()

    def test_a_mapping_is_closed_after_a_move_into_a_new_directory(self):
        self.lose_the_close_of_a_mapping(lambda: os.renames(self.source / "a", self.source / "n/a"), "source/a")

    def test_a_mapping_is_closed_during_an_overflow(self):
        self.lose_the_close_of_a_mapping(self.overflow, "source/a")

    def test_a_mapping_that_was_listed_is_closed_during_an_overflow(self):
        self.lose_the_close_of_a_mapping(self.overflow, "outside")

    def test_mapped_files_are_backed_up_whatever_hides_their_close(self):
        for hider, earlier_rescans in itertools.product(["overflow", "new directory", "outside"], [0, 2]):
            with self.subTest(hider=hider, earlier_rescans=earlier_rescans), contextlib.ExitStack() as files:
                self.start(250, 5000)
                mappings = self.map_files(files)
                for turn in range(earlier_rescans + 1):
                    for mapping in mappings:
                        mapping[3] = turn + 1
                    with self.paused(), self.hidden(hider, self.source / str(turn), self.source / str(turn + 1)):
                        if turn == earlier_rescans:
                            files.close()
                    self.assertEqual([line for line in self.wait_for_backup() if "closed" in line], [])

    def map_files(self, files):
        """Backs up mapped files that came in each way, with and without links, and one that's closed."""
        inside, outside = self.source / "0/a", self.top / "moved in"
        inside.mkdir(parents=True)
        outside.mkdir()
        for name in ["closed", "backed up first", "backed up first, linked"]:
            (inside / name).write_text("first")
        self.wait_for_backup()

        paths = [inside / "made here", inside / "backed up first", outside / "db"]
        mappings = [files.enter_context(mapped(f"{path}{suffix}")) for path in paths for suffix in ["", ", linked"]]
        outside.rename(inside / outside.name)
        for path in list(inside.rglob("*linked")):
            os.link(path, self.source / path.name)
        self.wait_for_backup()
        return mappings

    @contextlib.contextmanager
    def hidden(self, hider, old, new):
        """Moves `a` into a new directory, so that the daemon isn't told what's done in it meanwhile."""
        if hider == "overflow":
            self.overflow()
        new.mkdir()
        stop = (self.top if hider == "outside" else new) / "a"
        (old / "a").rename(stop)
        yield
        stop.rename(new / "a")

    def rename_and_bring_from_outside(self, bring):
        with self.paused():
            (self.source / "a").rename(self.source / "c")
            bring(self.top / "x", self.source / "c")
        self.wait_for_backup()

    def replace_a_renamed_file(self, bring):
        self.start(500, 10000, lambda: (self.source / "a").write_text("old"))
        (self.top / "x").write_text("new")
        self.rename_and_bring_from_outside(bring)

    def test_a_renamed_file_is_replaced_from_outside(self):
        self.replace_a_renamed_file(os.rename)

    def test_a_renamed_file_is_exchanged_with_one_outside(self):
        self.replace_a_renamed_file(exchange)

    def test_a_renamed_directory_is_replaced_from_outside(self):
        self.start(500, 10000, lambda: (self.source / "a").mkdir())
        (self.top / "x").mkdir()
        (self.top / "x/f").write_text("f")
        self.rename_and_bring_from_outside(os.rename)
        (self.source / "c/g").write_text("g")
        self.wait_for_backup()

    def test_every_short_burst_of_renames_with_the_outside(self):
        """Each story has a directory of its own, where `a` exists and `c` doesn't. `x` is outside."""
        steps = [(os.rename, *ends) for ends in itertools.permutations("acx", 2)]
        steps += [(exchange, *ends) for ends in ["ac", "ax", "xa", "cx", "xc"]]
        stories = list(itertools.product(steps, repeat=3))
        for kind, is_moved in [("file", False), ("file", True), ("directory", False)]:
            def make(path, text):
                path.write_text(text) if kind == "file" else path.mkdir()

            def prepare():
                for number in range(len(stories)):
                    (self.source / str(number)).mkdir()
                    make(self.source / f"{number}/a", "first")

            with self.subTest(kind=kind, is_moved=is_moved):
                self.start(50, 5000, prepare)
                with self.paused():
                    for number, story in enumerate(stories):
                        home, outside = self.source / str(number), self.top / f"x{number}"
                        for turn, (step, *ends) in enumerate(story):
                            if not outside.exists():
                                make(outside, f"from outside {turn}")  # It may get an inode that was just freed.
                            with contextlib.suppress(FileNotFoundError):
                                step(*(outside if end == "x" else home / end for end in ends))
                        if is_moved:
                            home.rename(self.source / f"moved {number}")
                self.assertNotIn("rescan .", self.wait_for_backup())

                for path in list(self.source.glob("*/[ac]")):
                    (path / "later" if path.is_dir() else path).write_text("later")
                self.wait_for_backup()

    def test_plain_renames_copy_nothing_however_far_behind_the_daemon_is(self):
        self.start(500, 10000)
        names = (f"name{number}" for number in itertools.count())
        directory, file = "dir", "a"
        for timing, count in itertools.product([self.paused, contextlib.nullcontext], [1, 2, 1000]):
            with timing():
                for turn in range(count):
                    os.rename(self.source / directory / file, self.source / directory / (file := next(names)))
                    if turn % 10 == 1:
                        os.rename(self.source / directory, self.source / (directory := next(names)))
            self.assertEqual({line.split()[0] for line in self.wait_for_backup()}, {"move"})

    def test_the_source_is_renamed(self):
        self.start(50, 5000)
        self.source = self.source.rename(self.top / "renamed")
        (self.source / "doc").write_text("second")
        (self.source / "new").mkdir()
        (self.source / "new/b").write_text("b")
        self.wait_for_backup()

    def test_an_overflow(self):
        self.start(50, 5000)
        with self.paused():
            self.overflow()
            (self.source / "dir").rename(self.source / "unseen")
            (self.source / "doc").write_text("unseen")
        lines = self.wait_for_backup()
        self.assertIn("rescan .", lines)
        self.assertIn("move dir unseen", lines)

    def test_several_writers_at_once(self):
        self.start(2, 10)
        for storm in range(int(os.environ.get("STORMS", 15))):
            writers = [threading.Thread(target=self.change_at_random, args=(3 * storm + i,)) for i in range(3)]
            for writer in writers:
                writer.start()
            for writer in writers:
                writer.join()
            self.wait_for_backup()

    def change_at_random(self, seed):
        rng = random.Random(seed)
        for step in range(400):
            a, b = (self.source.joinpath(*rng.choices("abc", k=rng.randint(1, 3))) for _ in range(2))
            outside = self.top / f"outside{rng.randrange(3)}"
            action = rng.choice([
                lambda: a.mkdir(parents=True),
                lambda: a.write_text(f"{seed} {step}"),
                lambda: a.write_text(f"{seed} {step}"),
                lambda: a.rename(b),
                lambda: a.rename(b),
                lambda: exchange(a, b),
                lambda: a.rename(outside) if step % 2 else outside.rename(a),
                lambda: shutil.rmtree(a) if a.is_dir() else a.unlink(),
                lambda: time.sleep(rng.random() / 500),
            ])
            with contextlib.suppress(OSError):  # Many of them aren't possible.
                action()


unittest.main()
