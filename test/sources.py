#!/usr/bin/env python3
"""Gives the built program her old board in every way, and checks what --replace then spares."""
import os
import subprocess
from pathlib import Path

MAYA = Path(__file__).parent / "../examples/maya.json"
subprocess.run([os.environ["PROGRAM"], "pack", MAYA, "packed"], check=True)
BOARD = Path("packed").read_bytes()

# Each of these commands refits the board in the file `old` to NEW.
REFIT = '"$PROGRAM" refit --grid 3x4 --replace'
FROM_FILE = [
    f'{REFIT} old "$NEW"',
    f'{REFIT} link "$NEW"',
    f'{REFIT} /dev/stdin "$NEW" < old',
    f'{REFIT} /dev/fd/3 "$NEW" 3< old',
]
FROM_STREAM = [
    f'cat old | {REFIT} /dev/stdin "$NEW"',
    f'(head -c 9 old; sleep 0.01; tail -c +10 old) | {REFIT} /dev/stdin "$NEW"',
    f'cat old | {REFIT} /dev/fd/3 "$NEW" 3<&0 < /dev/null',
    f'mkfifo pipe; cat old > pipe & {REFIT} pipe "$NEW"',
    f'mkfifo pipe; (cat old; rm pipe) > pipe & {REFIT} pipe "$NEW"',
]

# These differ from the old board as little as they can.
OTHERS = {"empty": b"", "shorter": BOARD[:-1], "longer": BOARD + b"\0", "changed": BOARD[:-1] + b"?"}


def files_in(folder):
    return {path.name: path.read_bytes() for path in folder.iterdir() if path.is_file()}


def refit(folder, command, new):
    env = {**os.environ, "NEW": new}
    return subprocess.run(command, shell=True, cwd=folder, env=env, capture_output=True, timeout=60)


def check(folder, command, new, is_old_board):
    folder.mkdir()
    for name, contents in {"old": BOARD, "copy": BOARD, **OTHERS}.items():
        (folder / name).write_bytes(contents)
    os.symlink("old", folder / "link")
    os.link(folder / "old", folder / "twin")
    expected = files_in(folder)
    run = refit(folder, command, new)

    if is_old_board:
        ending = (3, b"", f'talkboard: "{new}": it\'s the old board, which is never replaced\n'.encode())
    else:
        ending = (0, REPORT, b"")
        expected[new] = FITTED
    assert (run.returncode, run.stdout, run.stderr) == ending, f"NEW={new} {command}: exit {run.returncode}"
    assert files_in(folder) == expected, f"NEW={new} {command}: the files are wrong"


REPORT = subprocess.check_output(f"{REFIT} packed fitted", shell=True)
FITTED = Path("fitted").read_bytes()
for number, command in enumerate(FROM_FILE + FROM_STREAM):
    for new in ["old", "link", "twin", "copy", "unused", *OTHERS]:
        is_old_board = new in ["old", "link", "twin"] or (new == "copy" and command in FROM_STREAM)
        check(Path(f"{number}-{new}"), command, new, is_old_board)

# A hidden file that a save to NEW left can be the old board too. NEW's first hidden name is one
# that the save itself would clear.
for number, command in enumerate(FROM_FILE + FROM_STREAM):
    for suffix in "", "-2":
        folder = Path(f"{number}-leftover{suffix}")
        folder.mkdir()
        leftover = folder / f".try.board.ffdef4949e1e1440{suffix}.saving~"
        leftover.write_bytes(BOARD)
        os.symlink(leftover.name, folder / "old")
        os.symlink("old", folder / "link")
        run = refit(folder, command, "try.board")
        assert (run.returncode, run.stdout) == (3, b""), f"{leftover} {command}: exit {run.returncode}"
        assert leftover.read_bytes() == BOARD and not (folder / "try.board").exists()

        # Once it isn't the old board, it's removed.
        os.remove(folder / "old")
        (folder / "pipe").unlink(missing_ok=True)
        (folder / "old").write_bytes(FITTED)
        assert refit(folder, command, "try.board").returncode == 0 and not leftover.exists()
