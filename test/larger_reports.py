#!/usr/bin/env python3
"""Checks the periods and relations of generators that are too large for report_model.py."""
import random
import re

from common import audit, random_generator, read_weights, sequence, walk


def check_relations(report, generator, seed, count):
    values = sequence(generator, seed, count + 8)
    rows = re.findall(r"^ +(\d) +([\d,]+) +1/\S+ +\S+ +(?:POOR)? *(.*) = (\d+)$", report, re.M)
    assert [int(row[0]) for row in rows] == list(range(2, 9)), report
    for size, planes, relation, remainder in rows:
        weights = read_weights(relation, int(size))
        sums = {sum(weight * values[n + at] for at, weight in enumerate(weights)) for n in range(count)}
        assert any(weights) and {total % generator[2] for total in sums} == {int(remainder)}, report
        assert len(sums) <= int(planes.replace(",", "")), report


rng = random.Random(1)
for _ in range(300):
    m = rng.choice([rng.randrange(2, 30), rng.randrange(2, 5000), 2**12, 10**4, 2**3 * 3**4 * 7])
    generator = random_generator(rng, m)
    seed = rng.randrange(m)
    lead_in, period = walk(generator, seed)
    report = audit(generator, "report", seed).stdout
    assert re.search(rf"^job 1 +{seed} +{lead_in} +{period:,}( |$)", report, re.M), report
    check_relations(report, generator, seed, lead_in + period)

# These are too long to run through, so only their first outputs are tried.
for m in [2**31 - 1, 2**48, 10**20, 2**64 - 59, 2**128]:
    generator = (rng.randrange(m), rng.randrange(m), m)
    seed = rng.randrange(m)
    check_relations(audit(generator, "report", seed).stdout, generator, seed, 1000)
