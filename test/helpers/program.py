"""Launches the built program, $PROGRAM, for all of the Python scripts."""
import os
import subprocess


def start(*arguments, **options):
    """Starts it with a pipe for each of its streams, unless `options` say otherwise."""
    pipes = dict.fromkeys(["stdin", "stdout", "stderr"], subprocess.PIPE)
    return subprocess.Popen([os.environ["PROGRAM"], *arguments], **pipes | options)


def finish(running, status=0, piped=b""):
    """Waits for it to exit with `status`. Returns its standard output and its standard error."""
    printed, message = running.communicate(piped)
    assert running.returncode == status, (running.args[1:], running.returncode, message)
    return printed, message


def run(*arguments, status=0, piped=b"", **options):
    return finish(start(*arguments, **options), status, piped)


def run_checks(*checks):
    """Runs each in an empty folder, so that none can depend on another's files."""
    for check in checks:
        os.mkdir(check.__name__)
        os.chdir(check.__name__)
        check()
        os.chdir("..")
