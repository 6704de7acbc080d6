#!/usr/bin/env python3
"""Checks every line of a report for several jobs against a plain model.

The model is written from README.md. It runs through each sequence, and uses no number theory.
"""
import math
import random
import re

from common import audit, lead_in_and_period, random_generator, read_weights, sequence, walk


def exponents(number):
    found = {}
    for divisor in range(2, number + 1):
        while number % divisor == 0:
            found[divisor] = found.get(divisor, 0) + 1
            number //= divisor
    return found


def squeezed(lines):
    """The widths of the columns are left to the tests in src/."""
    return [" ".join(line.split()) for line in lines]


def check_overview(lines, generator, periods):
    a, c, m = generator
    factors = " * ".join(f"{p}^{e}" if e > 1 else f"{p}" for p, e in exponents(m).items())
    assert lines[:2] == [
        f"Generator: x -> ({a} x + {c}) mod {m}",
        f"Modulus: {factors}" + (", a prime" if exponents(m) == {m: 1} else ""),
    ]
    assert len(lines) == 4
    for line, word, period in zip(lines[2:], ["Longest", "Shortest"], [max(periods), min(periods)]):
        seed = int(line.split()[-1])
        assert line == f"{word} cycle: {period:,}, as from seed {seed}" and periods[seed] == period


def cycle_row(name, seed, values, modulus, longest, draws):
    lead_in, period = lead_in_and_period(values)
    fresh = len(set(values[1:]))
    warnings = []
    if period < longest:
        warnings.append(f"SHORT: 1/{longest // period:,} of the longest cycle")
    elif period * 100 < modulus:
        warnings.append("SHORT: under 1% of the modulus")
    if draws > fresh:
        warnings.append(f"REPEATS after draw {fresh:,}")
    return f"{name} {seed} {lead_in} {period:,} {'; '.join(warnings)}".strip()


def overlap_row(name, values, counts):
    start = f"{name} {counts[name]:,}"
    own = values[name]
    for draw in range(1, len(own)):
        if own[draw] in own[1:draw]:
            return f"{start} {draw - 1:,}"
        for other in values:
            if other != name and own[draw] in values[other][1 : counts[other] + 1]:
                theirs = values[other].index(own[draw], 1)
                note = f" OVERLAP: draw {draw:,} is draw {theirs:,} of {other}"
                return f"{start} {draw - 1:,}" + (note if draw <= counts[name] else "")


def digit_rows(values, modulus, bases):
    rows = []
    for base in bases:
        for count in [1, 2, 3, 4, 8, 16]:
            if modulus % base**count != 0:
                break
            lead_in, period = lead_in_and_period([value % base**count for value in values])
            if period < lead_in_and_period(values)[1]:
                unit = {2: "bit{}", 10: "decimal digit{}"}.get(base, f"digit{{}} in base {base}")
                name = f"{count} {unit.format('s' if count > 1 else '')}"
                rows.append(f"{name} {lead_in} {period:,}" + (" STUCK" if period == 1 else ""))
    return rows


def check_digits(lines, values, modulus):
    bases = [10 if p == 5 and modulus % 2 == 0 else p for p in exponents(modulus)]
    rows = digit_rows(values, modulus, bases) or digit_rows(values, modulus, [5])
    none = "none repeat sooner than the whole value, in bases that divide the modulus"
    assert lines == (["last lead-in period"] + rows if rows else [none])


def vectors_below(size, limit):
    """Yields every vector of this size whose squared length is below the limit."""
    if size == 0:
        yield ()
        return
    reach = math.isqrt(limit - 1)
    for entry in range(-reach, reach + 1):
        for rest in vectors_below(size - 1, limit - entry * entry):
            yield (entry, *rest)


def remainders(weights, values, modulus):
    for n in range(modulus):
        yield sum(weight * values[n + at] for at, weight in enumerate(weights)) % modulus


def is_relation(weights, values, modulus):
    sums = remainders(weights, values, modulus)
    first = next(sums)
    return all(other == first for other in sums)


def length_squared(weights):
    return sum(weight * weight for weight in weights)


def shorter_relations(weights, values, modulus):
    shorter = filter(any, vectors_below(len(weights), length_squared(weights)))
    return [other for other in shorter if is_relation(other, values, modulus)]


def merit_scale(generator):
    a, c, m = generator
    return m // 4 if list(exponents(m)) == [2] and m >= 8 and a % 2 == 1 and c % m == 0 else m


def measures(weights, values, modulus, scale):
    """A relation's outputs, planes, gap and merit."""
    size, squared = len(weights), length_squared(weights)
    remainder = next(remainders(weights, values, modulus))
    lowest = sum(min(weight, 0) for weight in weights) * (modulus - 1)
    highest = sum(max(weight, 0) for weight in weights) * (modulus - 1)
    planes = sum(total % modulus == remainder for total in range(lowest, highest + 1))
    gap = math.isqrt(100 * squared) / 10
    merit = (math.pi * squared) ** (size / 2) / math.gamma(size / 2 + 1) / scale
    shown = f"{math.floor(merit * 1000) / 1000:.3f}" + (" POOR" if merit < 0.1 else "")
    return f"{size} {planes:,} 1/{gap:,.1f} {shown}"


def check_planes(lines, values, modulus, scale):
    assert lines[0] == "outputs max planes gap merit relation" and len(lines) >= 8
    relations = []
    for size, line in enumerate(lines[1:8], 2):
        relation, remainder = re.search(r"\.\d{3} (?:POOR )?(.*) = (\d+)$", line).groups()
        weights = read_weights(relation, size)
        assert any(weight % modulus for weight in weights)
        assert set(remainders(weights, values, modulus)) == {int(remainder)}
        assert not shorter_relations(weights, values, modulus)
        assert line == f"{measures(weights, values, modulus, scale)} {relation} = {remainder}"
        relations.append(weights)

    check_wider_gaps(lines[8:], relations, values[lead_in_and_period(values)[0]:], modulus, scale)


def check_wider_gaps(lines, relations, on_cycle, modulus, scale):
    """A job that has left its lead-in is never on planes that are worse than the report shows."""
    allowed = []
    for weights in relations:
        if shorter := shorter_relations(weights, on_cycle, modulus):
            least = min(map(length_squared, shorter))
            tied = [other for other in shorter if length_squared(other) == least]
            allowed.append({measures(other, on_cycle, modulus, scale) for other in tied})
    heading = ["After the lead-in, the gaps are wider:", "outputs max planes gap merit"]
    assert lines[:2] == (heading if allowed else []) and len(lines[2:]) == len(allowed), allowed
    assert all(line in choices for line, choices in zip(lines[2:], allowed)), allowed


def by_job(lines):
    """Returns the lines below each "For a, b:", under each of its names."""
    found = {}
    for line in lines:
        if heading := re.fullmatch(r"For (.*):", line):
            below = []
            for name in heading[1].split(", "):
                assert name not in found
                found[name] = below
        else:
            below.append(line)
    return found


def check_report(generator, seeds, draws, own_counts=()):
    """The last jobs get the counts of their own."""
    m = generator[2]
    jobs = {f"task{index}": seed for index, seed in enumerate(seeds)}
    words = ["report", "-n", draws]
    own = dict(zip(reversed(jobs), own_counts))
    counts = {name: own.get(name, draws) for name in jobs}
    words += [f"{name}={jobs[name]}" + (f":{own[name]}" if name in own else "") for name in jobs]
    outcome = audit(generator, *words)
    assert outcome.returncode == 0, outcome
    report = outcome.stdout
    try:
        overview, cycles, overlaps, digits, planes = [
            squeezed(section.splitlines()) for section in report.split("\n\n")
        ]
        periods = [walk(generator, seed)[1] for seed in range(m)]
        check_overview(overview, generator, periods)

        values = {name: sequence(generator, seed, 2 * m + 8) for name, seed in jobs.items()}
        assert cycles == ["CYCLES", "job seed lead-in period"] + [
            cycle_row(name, jobs[name], values[name], m, max(periods), counts[name])
            for name in jobs
        ]

        assert overlaps == ["OVERLAPS", "job draws safe draws"] + [
            overlap_row(name, values, counts) for name in jobs
        ]

        assert digits[0] == "WEAK LOW DIGITS" and by_job(digits[1:]).keys() == jobs.keys()
        assert f" mod {m} " in planes[0] and by_job(planes[1:]).keys() == jobs.keys()
        for name in jobs:
            check_digits(by_job(digits[1:])[name], values[name], m)
            check_planes(by_job(planes[1:])[name], values[name], m, merit_scale(generator))
    except AssertionError:
        print(*outcome.args[1:], "\n" + report)
        raise


rng = random.Random(2)
for _ in range(300):
    m = rng.choice([rng.randrange(2, 30), rng.randrange(2, 400), 135, 200, 256, 360])
    generator = random_generator(rng, m)
    # The seeds are unsorted, may be equal, and may be above the modulus.
    seeds = [rng.choice([0, rng.randrange(m), rng.randrange(3 * m)]) for _ in range(3)]
    fresh = len(set(sequence(generator, seeds[0], m + 1)[1:]))
    check_report(generator, seeds, fresh + rng.randrange(2))

# Short counts leave gaps between the jobs, and some jobs never leave their lead-ins.
for _ in range(40):
    m = rng.choice([rng.randrange(2, 200), 64, 91, 144, 200])
    generator = random_generator(rng, m)
    seeds = [rng.randrange(m) for _ in range(6)]
    counts = [rng.randint(1, rng.choice([3, 10, 30])) for _ in range(rng.randrange(7))]
    check_report(generator, seeds, rng.randint(1, 4), counts)

# These are on both sides of each condition for the merit's scale.
for m in [2, 4, 8, 16, 24]:
    for a in range(min(m, 8)):
        for c in [0, m // 2]:
            check_report((a, c, m), [1, 2, 0], 1)
