#!/usr/bin/env python3
"""Checks the plans that `space` prints, and its refusals, against a plain model.

The model is written from README.md and NOTES.md. It runs through each sequence.
"""
import itertools
import math
import random
import re

from common import audit, random_generator, sequence, walk


def drawn_by(generator, seed, count):
    """A seed isn't a draw."""
    return sequence(generator, seed, count + 1)[1:]


def spacing(share, period, draws):
    """The safe draws, where `share` is the most that each job could have."""
    start = max(draws, int(share * (math.sqrt(5) - 1) / 2))
    return next((gap for gap in range(start, share + 1) if math.gcd(gap, period) == 1), start)


def crowded_lines(asked, uncrowded):
    """`uncrowded` is the most draws that get no warning."""
    warning = "CROWDED: the jobs may draw related values in step. To avoid it, keep --draws to"
    return [f"{warning} {uncrowded}"] if asked > uncrowded else []


def check_refusal(refusal, reason, share, uncrowded, if_nothing_fits):
    advice = f"The most that --draws can be is {share}" if share else if_nothing_fits
    if share > uncrowded:
        advice += f", or {uncrowded} without crowding"
    assert (refusal.returncode, refusal.stdout) == (1, ""), refusal
    assert re.search(rf"refused: {reason}\. {re.escape(advice)}\n\Z", refusal.stderr), refusal


def safe_draws(plan):
    return int(re.search(r"safe for each job: (.*)", plan)[1].replace(",", ""))


def check_spares(generator, request, plan, taken=frozenset()):
    """Steps on or back from the last job's seed, until a spare would share a value."""
    safe = safe_draws(plan)
    seeds = [int(seed) for seed in re.findall(r"^ *\d+  (\d+)$", plan, re.M)]
    cycle = sequence(generator, seeds[-1], walk(generator, seeds[-1])[1])
    step, owner = (safe, "job 1") if taken.isdisjoint(cycle) else (-safe, "a kept job")
    drawn = {value for seed in seeds for value in drawn_by(generator, seed, safe)} | taken
    rows = []
    while True:
        seed = cycle[(len(rows) + 1) * step % len(cycle)]
        stretch = drawn_by(generator, seed, safe)
        if not drawn.isdisjoint(stretch):
            break
        drawn.update(stretch)
        rows.append(f"{len(rows) + 1:5}  {seed}\n")

    granted = audit(generator, *request, "--spare", len(rows))
    table = "\nspare  seed\n" + "".join(rows) if rows else ""
    assert (granted.returncode, granted.stdout, granted.stderr) == (0, plan + table, ""), granted
    refusal = audit(generator, *request, "--spare", len(rows) + 1)
    assert (refusal.returncode, refusal.stdout) == (1, ""), refusal
    assert refusal.stderr.endswith(f"{owner}. The most that --spare can be is {len(rows)}\n"), refusal


def check_whole_cycle(generator, seed, jobs, period):
    """With no seed, the period is the longest that any seed has."""
    request = ["space", "-j", jobs] + ([] if seed is None else ["-s", seed])
    share = period // jobs
    roomy = spacing(share, period, 1)
    uncrowded = roomy if jobs >= 2 else share
    needs = f"the request needs {jobs * (share + 1):,} values"
    check_refusal(
        audit(generator, *request, "-n", share + 1),
        rf"{needs}, but the cycle from seed \d+ has only {period:,}",
        share,
        uncrowded,
        "There are more jobs than values",
    )
    for asked in {share, share // 3, roomy, roomy + 1} & set(range(1, share + 1)):
        granted = audit(generator, *request, "-n", asked)
        assert (granted.returncode, granted.stderr) == (0, ""), granted
        plan = granted.stdout
        named = int(re.search(rf"^Cycle: {period:,}, from seed (\d+)$", plan, re.M)[1])
        assert seed in (None, named) and walk(generator, named)[1] == period, plan
        assert f"asked for each job: {asked:,}\n" in plan, plan
        safe = safe_draws(plan)
        assert safe == spacing(share, period, asked), plan
        warnings = crowded_lines(asked, uncrowded)
        heading, seeds = plan.split("\n\n")
        assert heading.splitlines()[4:] == warnings, plan
        if jobs >= 2 and not warnings:
            assert seeds == audit(generator, *request, "-n", 1).stdout.split("\n\n")[1], plan
        rows = re.findall(r"^ *(\d+)  (\d+)$", plan, re.M)
        assert safe >= asked and [int(job) for job, _ in rows] == list(range(1, jobs + 1)), plan
        drawn = {value for _, start in rows for value in drawn_by(generator, int(start), safe)}
        assert len(drawn) == jobs * safe, plan
        check_spares(generator, [*request, "-n", asked], plan)


def free_runs(cycle, taken):
    """Each run comes with the taken value before it, and they're in the order to fill them."""
    start = next(at for at, value in enumerate(cycle) if value in taken)
    runs = []
    for value in cycle[start:] + cycle[:start]:
        if value in taken:
            runs.append([value])
        else:
            runs[-1].append(value)
    return sorted(runs, key=lambda run: (-len(run), run[-1]))


def kept_overlap_lines(generator, kept):
    """Each job's first shared draw, with the earliest-listed other job that draws the value."""
    drawn = [drawn_by(generator, start, count) for start, count in kept]
    lines = []
    for own, own_values in enumerate(drawn):
        shared = (
            f"KEPT JOBS OVERLAP: draw {draw:,} of job {own + 1} "
            f"is draw {theirs.index(value) + 1:,} of job {other + 1}"
            for draw, value in enumerate(own_values, 1)
            for other, theirs in enumerate(drawn)
            if other != own and value in theirs
        )
        lines += itertools.islice(shared, 1)
    return lines


def check_around_kept(generator, seed, jobs, kept):
    lead_in, period = walk(generator, seed)
    cycle = sequence(generator, seed, lead_in + period)[lead_in:]
    taken = {value for start, count in kept for value in drawn_by(generator, start, count)}
    free = f"Free of kept jobs: {len(set(cycle) - taken):,}"
    request = ["space", "-j", jobs, "-s", seed]
    operands = [f"{start}:{count}" for start, count in kept]
    overlap_lines = kept_overlap_lines(generator, kept)
    if taken.isdisjoint(cycle):
        for asked in [max(period // jobs, 1), period // jobs + 1]:
            alone = audit(generator, *request, "-n", asked)
            around = audit(generator, *request, "-n", asked, *operands)
            expected = alone.stdout.replace("Draws asked", f"{free}\nDraws asked")
            expected = expected.replace("\n\n", "\n".join(["", *overlap_lines, "\n"]))
            assert around.stdout == expected, around
            assert (around.returncode, around.stderr) == (alone.returncode, alone.stderr)
        return

    runs = free_runs(cycle, taken)
    lengths = [len(run) - 1 for run in runs]
    share = max((w for w in range(1, period) if sum(n // w for n in lengths) >= jobs), default=0)
    roomy = spacing(share, period, 1)
    check_refusal(
        audit(generator, *request, "-n", share + 1, *operands),
        f"kept jobs are in the way, .* from seed {seed}",
        share,
        roomy,
        "There's no room for even one draw each",
    )
    for asked in {1, roomy, roomy + 1, share} & set(range(1, share + 1)):
        safe = spacing(share, period, asked)
        seeds = [run[-1 - (k + 1) * safe] for run in runs for k in range((len(run) - 1) // share)]
        granted = audit(generator, *request, "-n", asked, *operands)
        assert granted.returncode == 0 and granted.stdout.splitlines()[1:] == [
            f"Cycle: {period:,}, from seed {seed}",
            free,
            f"Draws asked for each job: {asked:,}",
            f"Draws that are safe for each job: {safe:,}",
            *crowded_lines(asked, roomy),
            *overlap_lines,
            "",
            "job  seed",
            *[f"{job:3}  {start}" for job, start in enumerate(seeds[:jobs], 1)],
        ], granted
        drawn = {value for start in seeds[:jobs] for value in drawn_by(generator, start, safe)}
        assert len(drawn - taken) == jobs * safe, granted
        check_spares(generator, [*request, "-n", asked, *operands], granted.stdout, taken)


rng = random.Random(1)
for _ in range(300):
    m = rng.choice([rng.randrange(2, 30), rng.randrange(2, 5000), 2**12, 10**4, 2**3 * 3**4 * 7])
    generator = random_generator(rng, m)
    seed = rng.randrange(m)
    check_whole_cycle(generator, seed, rng.randrange(1, 9), walk(generator, seed)[1])

for _ in range(200):
    m = rng.choice([rng.randrange(2, 200), 64, 180])
    generator = random_generator(rng, m)
    longest = max(walk(generator, seed)[1] for seed in range(m))
    check_whole_cycle(generator, None, rng.randrange(1, 5), longest)

# A plan that's printed in several pieces.
check_whole_cycle((69069, 1, 2**16), 0, 10_000, 2**16)

for _ in range(500):
    m = rng.choice([rng.randrange(2, 60), rng.randrange(2, 2000), 2**8, 400, 7 * 13 * 19])
    generator = random_generator(rng, m)
    seed = rng.randrange(m)
    # Most of the kept jobs are on the chosen seed's own sequence.
    starts = sequence(generator, seed, m) * 2 + list(range(m))
    longest = rng.choice([1, 5, walk(generator, seed)[1] // 3 + 1, m])
    kept = [(rng.choice(starts), rng.randint(1, longest)) for _ in range(rng.randint(1, 6))]
    check_around_kept(generator, seed, rng.randint(1, 9), kept)
