#!/usr/bin/env python3
"""Tightens each shortcut's bound in a copy of the package, and checks that its tests then fail.

Run it from the project's top after changing a bound or its tests. It takes a minute or two.

A bound from geometry can be reached exactly, so it's cut by 1%. An allowance for rounding is a few
times the worst case, so it's cut to a little under that. A floor for underflow is taken away.
"""

import pathlib
import shutil
import subprocess
import sys
import tempfile

# The module to edit, the tests that should notice, and the edit.
CUTS = [
    # Geometry.
    ("layout", "layout", "= widest.sqrt()", "= 0.99 * widest.sqrt()"),
    ("layout", "layout", "F32(middle.abs())", "F32(0.99 * middle.abs())"),
    ("layout", "layout", "leverages[leaf] = most", "leverages[leaf] = 0.99 * most"),
    ("rivals", "rivals", "(-apart).mul_add", "(-0.99 * apart).mul_add"),
    ("rivals", "rivals", "@prices[group] + @reach", "@prices[group] + 0.99 * @reach"),
    ("rivals", "rivals", "edge * region.high", "0.99 * edge * region.high"),
    ("rivals", "rivals", "F32(squared.sqrt())", "F32(0.99 * squared.sqrt())"),
    ("rivals", "rivals", "= rises[lane] - falls[lane]", "= 0.99 * (rises[lane] - falls[lane])"),
    ("rivals", "rivals", "raised[lane] - lowered[lane]", "0.99 * (raised[lane] - lowered[lane])"),
    ("nearest", "nearest", "mul_add(swing, drift)", "mul_add(swing, 0.99 * drift)"),
    ("nearest", "nearest", "mul_add(swing, drift)", "mul_add(0.99 * swing, drift)"),
    ("nearest", "nearest", "mul_add(reach, margin)", "mul_add(0.99 * reach, margin)"),
    ("nearest", "nearest", "within(at, margin, reach)", "within(at, margin, 0.99 * reach)"),
    ("nearest", "nearest", "<= 2.0 * error", "<= 1.98 * error"),
    ("gaps", "gaps", "<= widest[lane] +", "<= 0.99 * widest[lane] +"),
    ("gaps", "gaps", "v.abs() - half_widths", "v.abs() - 0.99 * half_widths"),
    ("outline", "outline", "{ gap + @spread }", "{ gap + 0.99 * @spread }"),
    ("outline", "outline", "slope: 4.0 * widest", "slope: 3.96 * widest"),
    ("outline", "outline", "skew = 2.0", "skew = 1.98"),
    ("outline", "outline", "variance: @fourth", "variance: 0.99 * @fourth"),
    ("outline", "outline", "(gap > reach)", "(gap > 0.99 * reach)"),
    # Rounding.
    ("rivals", "rivals", "{ F32(2 * dimensions", "{ 0.3 * F32(2 * dimensions"),
    ("rivals", "rivals", "rounding * (base + discount", "0.3 * rounding * (base + discount"),
    ("rivals", "rivals", "error - errors[leaf]", "error - 0.1 * errors[leaf]"),
    ("ledger", "ledger", "error = 8.0", "error = 4.0"),
    ("rivals", "rivals", "2.0 * rounding * farthest", "0.6 * rounding * farthest"),
    ("rivals", "rivals", "(4.0 / F32", "(0.04 / F32"),
    ("rivals", "rivals", "16.0 * F32.epsilon()", "3.0 * F32.epsilon()"),
    ("nearest", "nearest", "+ F64(vector.size + 4)", "+ 0.2 * F64(vector.size + 4)"),
    ("tally", "tally", "error = 4.0 * (@visits", "error = 2.0 * (@visits"),
    ("tally", "tally", "+= 4.0 * relative", "+= 0.4 * relative"),
    ("vectors", "tally", "center_rounding = 4.0", "center_rounding = 0.8"),
    ("lottery", "lottery", "F64(@size + 2 * run_size)", "0.3 * F64(@size + 2 * run_size)"),
    ("lottery", "lottery", "+= F64(2 * run_size)", "+= F64(run_size)"),
    ("lottery", "lottery", "<= 2.0 * @error()", "<= 0.6 * @error()"),
    ("gaps", "gaps", "F32(2 * dimensions + 24)", "0.3 * F32(2 * dimensions + 24)"),
    ("gaps", "gaps", "+= 2.0 * F64(margin)", "+= 0.2 * F64(margin)"),
    ("run", "market", "from_centers = 8.0", "from_centers = 0.8"),
    ("run", "market", "+ from_rounding)", "+ 0.1 * from_rounding)"),
    ("run", "market", " + flow.shortfall(", " + 0.0 * flow.shortfall("),
    ("opening", "opening", "F64(2 * centers.dimensions + 16)", "0.1"),
    ("whole_sums", "whole_sums", "digit * F64(1 << 52)", "digit * F64(1 << 58)"),
    ("silhouette", "silhouette", "1.0 + 1e-12", "1.0 + 1e-16"),
    # Underflow.
    ("rivals", "rivals", " + 1e-30", ""),
    ("rivals", "rivals", "greatest + underflow", "greatest + 0.0 * underflow"),
    ("nearest", "nearest", " + 1e-150", ""),
    ("tally", "tally", "error + underflow", "error"),
    ("lottery", "lottery", " + 1e-300", ""),
    ("gaps", "gaps", " + 1e-30", ""),
    ("gaps", "seeding", " + 1e-25", ""),
    ("gaps", "seeding", " + 1e-35", ""),
    ("outline", "silhouette", "gap > 1e-80", "gap > 0.0"),
]


def in_core(project, name):
    """Finds a file in whichever of core's folders has it, apart from plain/ and proofs/."""
    paths = project.glob(f"core/**/{name}")
    [path] = [path for path in paths if path.parent.name not in ("plain", "proofs")]
    return path


def is_caught(module, tests, before, after):
    with tempfile.TemporaryDirectory() as folder:
        project = pathlib.Path(folder, "clusters")
        shutil.copytree(".", project, ignore=shutil.ignore_patterns(".git", "tmp", "out"))
        file = in_core(project, f"{module}.stet")
        source = file.read_text()
        if source.count(before) != 1:
            sys.exit(f"{file.name} should have `{before}` once")

        file.write_text(source.replace(before, after))
        command = ["stet", "test", "--thorough", in_core(project, f"{tests}.tests")]
        run = subprocess.run(command, cwd=project, capture_output=True, text=True)

        # An edit that doesn't compile shows nothing.
        return ': failed: "' in run.stdout + run.stderr


missed = [cut for cut in CUTS if not is_caught(*cut)]
for module, _, before, after in missed:
    print(f"not caught in {module}.stet: `{before}` as `{after}`")

print(f"{len(CUTS) - len(missed)} of {len(CUTS)} tighter bounds were caught")
sys.exit(1 if missed else 0)
