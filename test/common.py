"""What the Python scripts share. A generator is a tuple of its multiplier, increment and modulus."""
import os
import re
import subprocess


def audit(generator, *arguments):
    """Runs the built program."""
    a, c, m = generator
    words = [*arguments, "-a", a, "-c", c, "-m", m]
    return subprocess.run([os.environ["PROGRAM"], *map(str, words)], capture_output=True, text=True)


def random_generator(rng, modulus):
    """About half of these have no increment."""
    return rng.randrange(modulus), rng.choice([0, rng.randrange(modulus)]), modulus


def sequence(generator, seed, count):
    """Returns this many values, of which the seed is the first."""
    a, c, m = generator
    values = [seed % m]
    while len(values) < count:
        values.append((a * values[-1] + c) % m)
    return values


def lead_in_and_period(values):
    """Each value has to decide the next, and there have to be enough for one to repeat."""
    seen = {}
    for position, value in enumerate(values):
        if value in seen:
            return seen[value], position - seen[value]
        seen[value] = position


def walk(generator, seed):
    """Returns the seed's lead-in and period."""
    return lead_in_and_period(sequence(generator, seed, generator[2] + 1))


def read_weights(relation, size):
    """Reads a sum of this many outputs, such as "9 x[n] - 6 x[n+1] + x[n+2]"."""
    weights = [0] * size
    for sign, weight, offset in re.findall(r"(-?) ?(\d*) ?x\[n\+?(\d*)\]", relation):
        weights[int(offset or 0)] += int(sign + (weight or "1"))
    return weights
