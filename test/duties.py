"""How the scripts here write a treaty, and run the built program on it."""
import os
import subprocess

DIMENSIONS = ["party", "species", "zone", "season", "gear"]

# These make 86 million situations.
LARGE_SIZES = {"party": 30, "species": 200, "zone": 60, "season": 12, "gear": 20}


def names(values):
    return ", ".join(f"v{value}" for value in values)


def declarations(sizes):
    """Each dimension has the values v0, v1 and so on, or just v0 if `sizes` leaves it out."""
    return [f"{name}: {names(range(sizes.get(name, 1)))}" for name in DIMENSIONS]


def when(condition):
    """`condition` has some values for each dimension that it names."""
    return "when " + " and ".join(f"{name} {names(values)}" for name, values in condition.items())


def run(lines, command, *options, time_limit):
    """Returns the exit code and the report. Any error goes to the script's own standard error."""
    with open("draft.treaty", "w") as file:
        file.write("\n".join(lines))

    arguments = [os.environ["PROGRAM"], command, "draft.treaty", *options]
    done = subprocess.run(arguments, stdout=subprocess.PIPE, text=True, timeout=time_limit)
    return done.returncode, done.stdout
