"""Runs the built program, $PROGRAM, for the scripts beside it. Each starts in an empty folder."""
import os
import resource
import subprocess

with open(os.path.join(os.path.dirname(__file__), "../examples/solar-system.csv"), encoding="utf-8") as file:
    SOLAR_SYSTEM = file.read()


def run(orbits, *options, most_seconds=None):
    """Returns the exit code, the output and the errors. The orbits may be None, for no file.

    `most_seconds` counts processor time, which other work on the machine doesn't add to.
    """
    command = [os.environ["PROGRAM"]]
    if orbits is not None:
        command.append("orbits.csv")
        with open("orbits.csv", "w", encoding="utf-8") as file:
            file.write(orbits)

    def limit_time():
        resource.setrlimit(resource.RLIMIT_CPU, (most_seconds, most_seconds))

    ran = subprocess.run([*command, *options], capture_output=True, preexec_fn=limit_time if most_seconds else None)
    assert ran.returncode >= 0, f"{options} took too long or crashed, on orbits that end {(orbits or '')[-100:]!r}"
    return ran.returncode, ran.stdout.decode(), ran.stderr.decode()


def output_of(orbits, *options):
    """Returns what a run prints. It has to succeed."""
    code, output, errors = run(orbits, *options)
    assert code == 0, (options, code, errors)
    return output
