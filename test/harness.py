"""Runs the built program, $PROGRAM, for the scripts."""
import os
import pathlib
import subprocess


def command_for(landing, mailer, port, data):
    settings = dict(
        os.environ, DATA=data,
        LANDING_URL=landing.serve(port), LANDING_TOKEN=landing.token,
        MAILER_URL=mailer.serve(port + 1), MAILER_TOKEN=mailer.token)

    def command(*arguments, exit_code=0, **changes):
        run = subprocess.run([os.environ["PROGRAM"], *arguments], env=settings | changes, capture_output=True, text=True)
        assert run.returncode == exit_code, (arguments, run.returncode, run.stderr)
        return run.stdout.splitlines()

    return command


def contents(folder):
    """Returns the name and the contents of every file in the folder."""
    files = [path for path in pathlib.Path(folder).rglob("*") if path.is_file()]
    return b"\n".join(path.name.encode() + path.read_bytes() for path in files).lower()
