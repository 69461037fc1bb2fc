"""Makes large services for the scripts here and in bench/. A shell script prints one with a command
such as `python3 services.py wide cores=300 stages=20`."""
import sys


def wide(cores, stages, max_cohort=64, code="20K"):
    """There's a short path for each stage, and one stage in fifty is exclusive. With code="mixed",
    the stages have from 0 to 29K of code."""
    lines = header(cores, "64K", max_cohort)
    for stage in range(stages):
        size = f"{stage % 30}K" if code == "mixed" else code
        mark = "" if stage % 50 else " exclusive"
        lines.append(f"stage s{stage} code={size} work=2us{mark}")
    for path in range(stages):
        lines.append(f"path p{path} s{path} s{path * 7 % stages} s{(path * 11 + 1) % stages}")
    return "\n".join(lines) + "\n"


def separate_paths(cores, stages, cache):
    """Each path has ten stages of its own, and each stage has 8K of code."""
    lines = header(cores, cache, 64)
    lines += [f"stage s{stage} code=8K work=2us" for stage in range(stages)]
    for path in range(stages // 10):
        lines.append(f"path p{path} " + " ".join(f"s{10 * path + step}" for step in range(10)))
    return "\n".join(lines) + "\n"


def header(cores, cache, max_cohort):
    return [
        f"machine cores={cores} cache={cache} line=64 miss=15ns",
        f"cohort max={max_cohort} wait=300us",
    ]


if __name__ == "__main__":
    make = {"wide": wide, "separate_paths": separate_paths}[sys.argv[1]]
    settings = (word.split("=") for word in sys.argv[2:])
    print(make(**{name: int(text) if text.isdigit() else text for name, text in settings}), end="")
