#!/usr/bin/env python3
"""Runs the built program, $PROGRAM, where links make two of its files' names mean the same file."""
import os
from pathlib import Path

from helpers.files import INPUTS, contents, write_any_inputs
from helpers.program import finish, run, run_checks, start


def check_result_linked_to_an_input():
    write_any_inputs()
    for name in INPUTS:
        before = contents(name)
        aliased = ["alias" if other == name else other for other in INPUTS]
        for link in (os.symlink, os.link):
            link(name, "alias")
            for arguments in (INPUTS + ["-o", "alias"], aliased + ["-o", name]):
                _, message = run(*arguments, status=1)
                assert b"would overwrite" in message, (arguments, message)
            os.remove("alias")
        assert contents(name) == before


def check_layer_linked_to_an_input():
    write_any_inputs()
    before = contents("source.png")
    for link in (os.symlink, os.link):
        link("source.png", "alias-cutout.png")
        _, message = run(*INPUTS, "-o", "alias.png", "--layer", status=1)
        assert b"would overwrite" in message, message
        assert contents("source.png") == before and not os.path.exists("alias.png")
        os.remove("alias-cutout.png")


def check_links_between_the_outputs():
    write_any_inputs()
    run(*INPUTS, "-o", "out.png", "--layer")
    result, layer = contents("out.png"), contents("out-cutout.png")

    # The layer is named after the link, and not after what that leads to.
    os.symlink("/dev/null", "alone.png")
    run(*INPUTS, "-o", "alone.png", "--layer")
    assert contents("alone-cutout.png") == layer

    # Neither way round does a link let the layer replace the result, even if it leads to nothing yet.
    for stem, target, link in [("a", "a.png", "a-cutout.png"), ("b", "b-cutout.png", "b.png")]:
        os.symlink(target, link)
        printed, message = run(*INPUTS, "-o", f"{stem}.png", "--layer", status=3)
        assert printed == b"" and f"{stem}-cutout.png".encode() in message, message
        assert contents(f"{stem}.png") == result

    # Saving the result parts it from a hard link.
    Path("hard.png").write_text("an earlier result")
    os.link("hard.png", "hard-cutout.png")
    run(*INPUTS, "-o", "hard.png", "--layer")
    assert (contents("hard.png"), contents("hard-cutout.png")) == (result, layer)


def check_late_links():
    """Either name is made a link to the source while the background is still arriving."""
    write_any_inputs()
    before = contents("source.png")
    os.mkfifo("pipe")
    for name in ("late.png", "late-cutout.png"):
        running = start("pipe", *INPUTS[1:], "-o", "late.png", "--layer")
        with open("pipe", "wb") as pipe:  # This waits until the program opens it.
            os.symlink("source.png", name)
            pipe.write(contents("background.png"))
        printed, message = finish(running, status=3)
        assert contents("source.png") == before, name
        assert printed == b"" and name.encode() in message, (name, message)
        os.remove(name)


def check_late_source():
    """A source that only appears while the outline is arriving is protected too, wherever it's moved."""
    write_any_inputs()
    before = contents("source.png")
    os.mkfifo("pipe")
    os.mkfifo("corners")
    running = start("pipe", "new.png", "corners", "-o", "moved.png")
    with open("corners", "wb") as pipe:
        Path("new.png").write_bytes(before)
        pipe.write(contents("outline.txt"))
    with open("pipe", "wb") as pipe:
        os.link("new.png", "moved.png")
        Path("newer.png").write_bytes(before)
        os.replace("newer.png", "new.png")
        pipe.write(contents("background.png"))
    finish(running, status=3)
    assert contents("moved.png") == before


run_checks(check_result_linked_to_an_input, check_layer_linked_to_an_input, check_links_between_the_outputs,
           check_late_links, check_late_source)
