#!/usr/bin/env python3
"""Draws trees of folders and links, and tries paths through them under the real limits.

A good path has to be accepted, and a bad one refused in one line of the command's own.
"""
import os
import random

from common import ROUND_0_TABLE, STAR, read, unshake, write

FOLDERS = ["a", "a/a", "a/b", "b", "b/a"]
FILES = {"a/photo": STAR, "b/a/photo": STAR, "a/b/crop": b"P5 1 1 255 x"}
START = os.getcwd()


def draw_path(top):
    """It stays below START, so that a run can't touch anything else."""
    while True:
        names = random.choices(["a", "b", "k", "k", "l", "l", "..", "..", ".", "new", "crop"],
                               k=random.choice([1, 1, 2, 2, 3, 5]))
        path = random.choice(["", "", "", f"{top}/"]) + "/".join(names)
        if is_inside(path, os.path.dirname(top)):
            return path


def is_inside(path, folder):
    return f"{os.path.realpath(path)}/".startswith(f"{os.path.realpath(folder)}/")


def write_files(top):
    for name, data in FILES.items():
        write(f"{top}/{name}", data)


def make_tree(top):
    for folder in FOLDERS:
        os.makedirs(f"{top}/{folder}")
    write_files(top)
    for folder in ("", *FOLDERS):
        os.chdir(f"{top}/{folder}")
        for name in random.sample(["k", "l"], random.randint(1, 2)):
            os.symlink(draw_path(top), name)
        for name in ("photo", "crop"):
            target = random.choice([file for file in FILES if file.endswith(name)])
            if random.random() < 0.3 and not os.path.exists(name):
                os.symlink(os.path.relpath(f"{top}/{target}"), name)
    os.chdir(f"{top}/{random.choice(['', *FOLDERS])}")


def tree_contents(folder):
    """Maps each path to a link's target, a file's bytes, or None for a folder."""
    paths = [f"{above}/{name}" for above, folders, files in os.walk(folder)
             for name in folders + files]
    return {path: os.readlink(path) if os.path.islink(path) else
            None if os.path.isdir(path) else read(path) for path in paths}


def needs_link_inside(folder):
    """Whether the path stops leading anywhere once the links in its own folder are taken away."""
    links = {path: target for path, target in tree_contents(os.path.realpath(folder)).items()
             if isinstance(target, str)}
    for path in links:
        os.remove(path)
    is_lost = not os.path.exists(folder)
    for path, target in links.items():
        os.symlink(target, path)
    return is_lost


def is_free(path):
    return os.path.isdir(os.path.dirname(path) or ".") and not os.path.lexists(path)


def run_and_undo(top, inputs, outputs, out, table):
    """Checks what holds of every run, and then puts the tree back as it was."""
    before = tree_contents(os.path.dirname(top))
    run = unshake(*inputs, "--noise", "0", *outputs, text=True)
    after = tree_contents(os.path.dirname(top))
    lines = [line for line in run.stderr.splitlines() if "unshake: warning" not in line]
    assert len(lines) == 1 and lines[0].startswith("unshake: "), run

    new_folders = {path: None for path in after.keys() - before.keys() if after[path] is None}
    results = {os.path.realpath(out): STAR, os.path.realpath(table): ROUND_0_TABLE}
    if run.returncode == 0:
        assert after == {**before, **new_folders, **results}, run
    elif len(results) == 2:  # The picture may stay if a link makes the two one file.
        assert after == before, run
    for path in sorted(after.keys() - before.keys(), reverse=True):
        (os.rmdir if path in new_folders else os.remove)(path)
    write_files(top)
    return run


def try_folder(top, inputs):
    folder = draw_path(top) + random.choice(["", "", "/"])
    out, table = f"{folder}/photo", f"{folder}/photo.csv"
    run = run_and_undo(top, inputs, ["--into", folder], out, table)
    if os.path.isdir(folder) and needs_link_inside(folder):
        assert run.returncode == 3 and run.stderr.startswith(f"unshake: {folder}: "), run
        assert "give its real path" in run.stderr, run
        run = run_and_undo(top, inputs, ["--into", os.path.realpath(folder)], out, table)
    assert "real path" not in run.stderr, run
    assert run.returncode == 0 or not (is_free(out) or is_free(folder.rstrip("/"))), run


def try_outputs(top, inputs):
    out, table = (draw_path(top) + random.choice(["", f"/{name}"]) for name in ("out", "table"))
    run = run_and_undo(top, inputs, ["-o", out, "-t", table], out, table)
    are_apart = os.path.realpath(out) != os.path.realpath(table)
    assert run.returncode == 0 or not (is_free(out) and is_free(table) and are_apart), run


def draw_input(top, name):
    while not os.path.isfile(path := f"{draw_path(top)}/{name}"):
        pass
    return path


random.seed(1)
for number in range(60):
    top = f"{START}/{number}/top"
    make_tree(top)
    for _ in range(15):
        blur = random.choice([["--disk", "1"], ["--point", draw_input(top, "crop")]])
        inputs = [draw_input(top, "photo"), *blur]
        try_folder(top, inputs)
        try_outputs(top, inputs)
