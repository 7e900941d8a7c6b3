# Runs the built program, $PROGRAM, for the scripts beside this file.
import os
import subprocess


def run(command, show="", exit_code=0, file="-"):
    """Runs a command on a show's text, or else on a file, and checks its exit code. Returns its
    output, or its message if it's meant to fail."""
    arguments = [os.environ["PROGRAM"], command, file]
    result = subprocess.run(arguments, input=show, capture_output=True, text=True)
    assert result.returncode == exit_code, result.stderr
    return result.stderr if exit_code else result.stdout
