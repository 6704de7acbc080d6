#!/usr/bin/env python3
"""Checks what the built program prints, by running the generators that it describes."""
import itertools
import math
import os
import random
import re
import subprocess


def audit(generator, *arguments):
    a, c, m = generator
    words = [*arguments, "-a", a, "-c", c, "-m", m]
    return subprocess.run([os.environ["PROGRAM"], *map(str, words)], capture_output=True, text=True)


def values(generator, seed, count):
    a, c, m = generator
    found = [seed]
    while len(found) < count:
        found.append((a * found[-1] + c) % m)
    return found


def walk(generator, seed):
    """Returns the lead-in and the period."""
    seen = {}
    for position, value in enumerate(values(generator, seed, generator[2] + 1)):
        if value in seen:
            return seen[value], position - seen[value]
        seen[value] = position


def check_relations(report, generator, seed, count):
    sequence = values(generator, seed, count + 8)
    rows = re.findall(r"^ +(\d) +([\d,]+) +1/\S+ +\S+ +(?:POOR)? *(.*) = (\d+)$", report, re.M)
    assert [int(row[0]) for row in rows] == list(range(2, 9)), report
    for _, planes, left, remainder in rows:
        terms = [
            (int(sign + (size or "1")), int(offset or 0))
            for sign, size, offset in re.findall(r"(-?) ?(\d*) ?x\[n\+?(\d*)\]", left)
        ]
        sums = {sum(weight * sequence[n + offset] for weight, offset in terms) for n in range(count)}
        assert terms and {total % generator[2] for total in sums} == {int(remainder)}, report
        assert len(sums) <= int(planes.replace(",", "")), report


def spacing_within(share, period, draws):
    """The rule in NOTES.md."""
    start = max(draws, int(share * (math.sqrt(5) - 1) / 2))
    return next((gap for gap in range(start, share + 1) if math.gcd(gap, period) == 1), start)


def spacing(period, jobs, draws):
    return spacing_within(period // jobs, period, draws)


def is_crowded(period, jobs, draws):
    return jobs >= 2 and draws > spacing(period, jobs, 1)


def check_spares(generator, request, plan, taken=frozenset()):
    """Places spares as the ticket says, until one would share a value with anything before it."""
    safe = int(re.search(r"safe for each job: (.*)", plan)[1].replace(",", ""))
    seeds = [int(seed) for seed in re.findall(r"^ *\d+  (\d+)$", plan, re.M)]
    cycle = values(generator, seeds[-1], walk(generator, seeds[-1])[1])
    step, owner = (safe, "job 1") if taken.isdisjoint(cycle) else (-safe, "a kept job")
    drawn = {value for seed in seeds for value in values(generator, seed, safe + 1)[1:]} | taken
    rows = []
    while True:
        seed = cycle[(len(rows) + 1) * step % len(cycle)]
        stretch = values(generator, seed, safe + 1)[1:]
        if not drawn.isdisjoint(stretch):
            break
        drawn.update(stretch)
        rows.append(f"{len(rows) + 1:5}  {seed}\n")

    granted = audit(generator, *request, "--spare", len(rows))
    table = "\nspare  seed\n" + "".join(rows) if rows else ""
    assert (granted.returncode, granted.stdout, granted.stderr) == (0, plan + table, ""), granted
    refusal = audit(generator, *request, "--spare", len(rows) + 1)
    assert (refusal.returncode, refusal.stdout) == (1, ""), refusal
    assert refusal.stderr.endswith(f"{owner}. The most that --spare can be is {len(rows)}\n"), refusal


def check_stretches(generator, seed, jobs, period):
    """With no seed, the period is the longest that any seed has."""
    request = ["space", "-j", jobs] + ([] if seed is None else ["-s", seed])
    draws = period // jobs
    refusal = audit(generator, *request, "-n", draws + 1)
    assert (refusal.returncode, refusal.stdout) == (1, ""), refusal
    advice = f"The most that --draws can be is {draws}" if draws else "more jobs than values"
    roomy = spacing(period, jobs, 1)
    if is_crowded(period, jobs, draws):
        advice += f", or {roomy} without crowding"
    assert f"needs {jobs * (draws + 1):,} values" in refusal.stderr, refusal
    assert f"has only {period:,}. " in refusal.stderr, refusal
    assert refusal.stderr.endswith(advice + "\n"), refusal
    for asked in {draws, draws // 3, roomy, roomy + 1} & set(range(1, draws + 1)):
        granted = audit(generator, *request, "-n", asked)
        assert (granted.returncode, granted.stderr) == (0, ""), granted
        plan = granted.stdout
        named = int(re.search(rf"^Cycle: {period:,}, from seed (\d+)$", plan, re.M)[1])
        assert seed in (None, named) and walk(generator, named)[1] == period, plan
        assert f"asked for each job: {asked:,}\n" in plan, plan
        safe = int(re.search(r"safe for each job: (.*)", plan)[1].replace(",", ""))
        assert safe == spacing(period, jobs, asked), plan
        warning = "CROWDED: the jobs may draw related values in step. To avoid it, keep --draws to"
        warnings = [f"{warning} {roomy}"] if is_crowded(period, jobs, asked) else []
        heading, seeds = plan.split("\n\n")
        assert heading.splitlines()[4:] == warnings, plan
        if jobs >= 2 and not warnings:
            assert seeds == audit(generator, *request, "-n", 1).stdout.split("\n\n")[1], plan
        rows = re.findall(r"^ *(\d+)  (\d+)$", plan, re.M)
        assert safe >= asked and [int(job) for job, _ in rows] == list(range(1, jobs + 1)), plan
        drawn = {value for _, start in rows for value in values(generator, int(start), safe + 1)[1:]}
        assert len(drawn) == jobs * safe, plan
        check_spares(generator, [*request, "-n", asked], plan)


def free_runs(cycle, taken):
    """Each run comes with the taken value before it, and they're in the order to fill them."""
    start = next(at for at, value in enumerate(cycle) if value in taken)
    runs = []
    for value in cycle[start:] + cycle[:start]:
        if value in taken:
            runs.append([value])
        else:
            runs[-1].append(value)
    return sorted(runs, key=lambda run: (-len(run), run[-1]))


def kept_overlap_lines(generator, kept):
    """Each job's first shared draw, with the earliest-listed other job that draws the value."""
    drawn = [values(generator, start, count + 1)[1:] for start, count in kept]
    lines = []
    for own, own_values in enumerate(drawn):
        shared = (
            f"KEPT JOBS OVERLAP: draw {draw:,} of job {own + 1} "
            f"is draw {theirs.index(value) + 1:,} of job {other + 1}"
            for draw, value in enumerate(own_values, 1)
            for other, theirs in enumerate(drawn)
            if other != own and value in theirs
        )
        lines += itertools.islice(shared, 1)
    return lines


def check_kept(generator, seed, jobs, kept):
    lead_in, period = walk(generator, seed)
    cycle = values(generator, seed, lead_in + period)[lead_in:]
    taken = {value for start, count in kept for value in values(generator, start, count + 1)[1:]}
    free = f"Free of kept jobs: {len(set(cycle) - taken):,}"
    request = ["space", "-j", jobs, "-s", seed]
    operands = [f"{start}:{count}" for start, count in kept]
    overlap_lines = kept_overlap_lines(generator, kept)
    if taken.isdisjoint(cycle):
        for asked in [max(period // jobs, 1), period // jobs + 1]:
            alone = audit(generator, *request, "-n", asked)
            around = audit(generator, *request, "-n", asked, *operands)
            expected = alone.stdout.replace("Draws asked", f"{free}\nDraws asked")
            expected = expected.replace("\n\n", "\n".join(["", *overlap_lines, "\n"]))
            assert around.stdout == expected, around
            assert (around.returncode, around.stderr) == (alone.returncode, alone.stderr)
        return

    runs = free_runs(cycle, taken)
    lengths = [len(run) - 1 for run in runs]
    share = max((w for w in range(1, period) if sum(n // w for n in lengths) >= jobs), default=0)
    roomy = spacing_within(share, period, 1)
    advice = f"can be is {share}" + (f", or {roomy} without crowding" if share > roomy else "")
    refusal = audit(generator, *request, "-n", share + 1, *operands)
    assert (refusal.returncode, refusal.stdout) == (1, ""), refusal
    assert "kept jobs are in the way" in refusal.stderr, refusal
    assert (advice + "\n" if share else "no room") in refusal.stderr, refusal
    for asked in {1, roomy, roomy + 1, share} & set(range(1, share + 1)):
        safe = spacing_within(share, period, asked)
        seeds = [run[-1 - (k + 1) * safe] for run in runs for k in range((len(run) - 1) // share)]
        warning = "CROWDED: the jobs may draw related values in step. To avoid it, keep --draws to"
        granted = audit(generator, *request, "-n", asked, *operands)
        assert granted.returncode == 0 and granted.stdout.splitlines()[1:] == [
            f"Cycle: {period:,}, from seed {seed}",
            free,
            f"Draws asked for each job: {asked:,}",
            f"Draws that are safe for each job: {safe:,}",
            *([f"{warning} {roomy}"] if asked > roomy else []),
            *overlap_lines,
            "",
            "job  seed",
            *[f"{job:3}  {start}" for job, start in enumerate(seeds[:jobs], 1)],
        ], granted
        drawn = {value for start in seeds[:jobs] for value in values(generator, start, safe + 1)[1:]}
        assert len(drawn - taken) == jobs * safe, granted
        check_spares(generator, [*request, "-n", asked, *operands], granted.stdout, taken)


rng = random.Random(1)
for _ in range(300):
    m = rng.choice([rng.randrange(2, 30), rng.randrange(2, 5000), 2**12, 10**4, 2**3 * 3**4 * 7])
    generator = (rng.randrange(m), rng.choice([0, rng.randrange(m)]), m)
    seed = rng.randrange(m)
    lead_in, period = walk(generator, seed)
    report = audit(generator, "report", seed).stdout
    assert re.search(rf"^job 1 +{seed} +{lead_in} +{period:,}( |$)", report, re.M), report
    check_relations(report, generator, seed, lead_in + period)
    check_stretches(generator, seed, rng.randrange(1, 9), period)

for _ in range(200):
    m = rng.choice([rng.randrange(2, 200), 64, 180])
    generator = (rng.randrange(m), rng.choice([0, rng.randrange(m)]), m)
    longest = max(walk(generator, seed)[1] for seed in range(m))
    check_stretches(generator, None, rng.randrange(1, 5), longest)

# These are too long to run through, so only their first outputs are tried.
for m in [2**31 - 1, 2**48, 10**20, 2**64 - 59, 2**128]:
    generator = (rng.randrange(m), rng.randrange(m), m)
    seed = rng.randrange(m)
    check_relations(audit(generator, "report", seed).stdout, generator, seed, 1000)

# A plan that's printed in several pieces.
check_stretches((69069, 1, 2**16), 0, 10_000, 2**16)

for _ in range(500):
    m = rng.choice([rng.randrange(2, 60), rng.randrange(2, 2000), 2**8, 400, 7 * 13 * 19])
    generator = (rng.randrange(m), rng.choice([0, rng.randrange(m)]), m)
    seed = rng.randrange(m)
    # Most of the kept jobs are on the chosen seed's own sequence.
    starts = values(generator, seed, m) * 2 + list(range(m))
    longest = rng.choice([1, 5, walk(generator, seed)[1] // 3 + 1, m])
    kept = [(rng.choice(starts), rng.randint(1, longest)) for _ in range(rng.randint(1, 6))]
    check_kept(generator, seed, rng.randint(1, 9), kept)
