#!/usr/bin/env python3
"""Hands the built program its palette in every way, and saves under every kind of name."""
import os
import pty
import subprocess
import threading
from pathlib import Path

from helpers.program import output_of, run

YELLOW = b"""name,curve,400,450,500,550,600,700
Yellow,absorption,3,2.9,0.7,0.02,0.01,0.01
Yellow,scattering,0.2,0.2,0.2,0.15,0.15,0.1
"""
OTHERS = b"""Rose,absorption,0.5,0.7,1.9,2.6,0.3,0.02
Rose,scattering,0.04,0.04,0.04,0.04,0.04,0.04
Blue,absorption,0.3,0.2,0.6,1.7,2.1,0.9
Blue,scattering,0.05,0.05,0.05,0.05,0.05,0.05
"""
PAPER = b"Cream paper,reflectance,0.7,0.785,0.85,0.88,0.895,0.895\n"
PALETTE = YELLOW + OTHERS + PAPER

# Each of these is already in the folder.
LEADS_TO_PALETTE = ["all.csv", "hard.csv", "soft.csv"]
TAKEN = [*LEADS_TO_PALETTE, "other file", "empty", "dangling", "outward", "folder", "pipe"]


def make_folder(folder):
    folder.mkdir()
    (folder / "all.csv").write_bytes(PALETTE)
    os.link(folder / "all.csv", folder / "hard.csv")
    (folder / "soft.csv").symlink_to("all.csv")
    (folder / "other file").write_text("notes")
    (folder / "empty").touch()
    (folder / "dangling").symlink_to("nowhere")
    (folder / "outward").symlink_to("..")
    (folder / "folder").mkdir()
    os.mkfifo(folder / "pipe")


def contents(folder):
    return {path.name: (path.lstat().st_ino, path.is_file() and path.read_bytes()) for path in folder.iterdir()}


def save(palette, folder, name, **streams):
    return run(palette, folder, "-c", "ramps", "-p", "1", "--save", name, timeout=20, **streams)


def by_path(folder, name):
    return save(folder / "all.csv", folder, name)


def by_link(folder, name):
    return save(folder / "soft.csv", folder, name)


def by_redirection(folder, name):
    with open(folder / "all.csv") as file:
        return save("/dev/stdin", folder, name, stdin=file)


def by_pipe(folder, name):
    return save("/dev/stdin", folder, name, input=PALETTE)


def by_substitution(folder, name):
    """This is a shell's <(cat all.csv)."""
    with subprocess.Popen(["cat", folder / "all.csv"], stdout=subprocess.PIPE) as cat:
        return save(f"/dev/fd/{cat.stdout.fileno()}", folder, name, pass_fds=[cat.stdout.fileno()])


def by_named_pipe(folder, name):
    threading.Thread(target=(folder / "pipe").write_bytes, args=[PALETTE], daemon=True).start()
    return save(folder / "pipe", folder, name)


def by_terminal(folder, name):
    keyboard, terminal = pty.openpty()
    os.write(keyboard, PALETTE + b"\x04")
    return save("/dev/stdin", folder, name, stdin=terminal)


def test_a_way(give, is_ordinary):
    folder = Path(give.__name__)
    make_folder(folder)
    before = contents(folder)
    for name in LEADS_TO_PALETTE if is_ordinary else TAKEN:
        result = give(folder, name)
        assert contents(folder) == before, f"{folder}: {name} changed the folder"
        assert (result.returncode, result.stdout) == (2, b""), result
        assert (name if is_ordinary else f'"{name}"') in result.stderr.decode(), result

    # A chart is replaced either way, but another file only if the palette is known to be elsewhere.
    for name in ["new.csv", "other file" if is_ordinary else "newer.csv"]:
        (folder / "ramps.png").write_text("old")
        result = give(folder, name)
        assert (result.returncode, result.stdout.decode()) == (0, f"ramps.png\n{name}\n20 swatches on 1 chart\n"), result
        assert (folder / name).read_bytes() == YELLOW + PAPER
        assert (folder / "ramps.png").read_bytes().startswith(b"\x89PNG")
    assert (folder / "all.csv").read_bytes() == PALETTE
    assert output_of(folder / "all.csv", "again", "-c", "ramps") == ["ramps.png", "60 swatches on 1 chart"]


for way in [by_path, by_link, by_redirection]:
    test_a_way(way, is_ordinary=True)
for way in [by_pipe, by_substitution, by_named_pipe, by_terminal]:
    test_a_way(way, is_ordinary=False)
