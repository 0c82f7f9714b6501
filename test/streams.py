#!/usr/bin/env python3
"""Runs the built program, $PROGRAM, with a pipe as an input, and with standard output as an output."""
from helpers.files import INPUTS, contents, write_any_inputs
from helpers.program import run, run_checks


def ordinary_run(*options):
    """Writes the inputs, saves out.png from them and returns the printed line."""
    write_any_inputs()
    summary, _ = run(*INPUTS, "-o", "out.png", *options)
    assert summary.startswith(b"placed at ")
    return summary


def run_into(path, *options):
    """Runs with this file as standard output. Returns what it then has, and the standard error."""
    with open(path, "wb") as file:
        _, message = run(*INPUTS, *options, stdout=file)
    return contents(path), message


def check_pipes():
    """A pipe can't be read a piece at a time, and a device can't be written a band at a time."""
    ordinary_run()
    arguments, piped = ["/dev/stdin", *INPUTS[1:], "-o"], contents("background.png")
    run(*arguments, "piped.png", piped=piped)
    printed, _ = run(*arguments, "/dev/stdout", piped=piped)
    assert printed == contents("piped.png") == contents("out.png")


def check_result_on_standard_output():
    """Under any name, and whether it's a pipe or a file, standard output gets the PNG alone."""
    summary = ordinary_run()
    expected = (contents("out.png"), summary)
    for name in ("/dev/stdout", "/dev/fd/1"):
        assert run(*INPUTS, "-o", name) == expected, name
    for name in ("/dev/stdout", "/dev/fd/1", "redirected"):
        assert run_into("redirected", "-o", name) == expected, name

    # Any other output leaves the summary on standard output, even if that's a file.
    assert run_into("redirected", "-o", "/dev/null") == (summary, b"")


def check_layer_on_standard_output():
    summary = ordinary_run("--layer")
    assert run_into("printed-cutout.png", "-o", "printed.png", "--layer") == (contents("out-cutout.png"), summary)


run_checks(check_pipes, check_result_on_standard_output, check_layer_on_standard_output)
