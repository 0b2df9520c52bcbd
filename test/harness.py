"""What the scripts that time the built program, $PROGRAM, and replay its moves share."""
import os
import resource
import subprocess


def cpu_time():
    usage = resource.getrusage(resource.RUSAGE_CHILDREN)
    return usage.ru_utime + usage.ru_stime


def run_within(max_seconds, *arguments, given=""):
    """Returns the program's output. It's timed by CPU time, which a busy machine hardly changes."""
    before = cpu_time()
    output = subprocess.check_output([os.environ["PROGRAM"], *arguments], input=given, text=True)
    seconds = cpu_time() - before
    print(f"{' '.join(arguments)}: {seconds:.3f} s of {max_seconds}")
    assert seconds < max_seconds
    return output


def check_solution(start, goal, lines):
    """The moves lead from start to goal, and the summary has their count as its moves and its par.

    Returns that count.
    """
    *attempts, summary = lines
    moves = [line.split() for line in attempts if not line.startswith("!")]
    disk = list(start)
    for piece, source, _, target in moves:
        source, target = int(source) - 1, int(target) - 1
        assert disk[source] == piece and disk[target] == "."
        disk[source], disk[target] = ".", piece

    assert disk == goal
    assert summary.startswith(f"Sorted in {len(moves):,} moves (par {len(moves):,})"), summary
    assert summary.endswith(f"whole: {len(disk) - 1:,} of {len(disk) - 1:,}."), summary
    return len(moves)
