"""What the scripts share. It has no #! line, so it isn't run as a test."""
import os
import resource
import subprocess


def write(name, header, rows):
    """Writes a CSV file. Each row is a sequence of cells, none of which needs quotes."""
    with open(name, "w") as file:
        file.write(header + "\n")
        file.writelines(",".join(map(str, row)) + "\n" for row in rows)


def run(*options, motion="motion.csv"):
    """Runs the built program on the survey in this folder, which has to succeed, and saves map.svg.

    Returns the finished process, and the seconds of processor time that it took.
    """
    inputs = [f"--{name}={name}.csv" for name in ["releases", "arms", "sieves"]]
    command = [os.environ["PROGRAM"], *inputs, f"--motion={motion}", "--map=map.svg", *options]
    before = resource.getrusage(resource.RUSAGE_CHILDREN).ru_utime
    result = subprocess.run(command, capture_output=True, check=True, text=True)
    return result, resource.getrusage(resource.RUSAGE_CHILDREN).ru_utime - before
