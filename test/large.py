#!/usr/bin/env python3
"""Runs the built program, $PROGRAM, on puzzles of five that are far longer or slower than any real one."""
import os
import random
import sys
import time

sys.dont_write_bytecode = True
from editor import ENTER, EXPORT, OTHER_TEXT, UP, Editor

CLUE_COUNT = 1000

# The intended answer: one row for each house, from the left.
ANSWER = [
    ["red", "Emil", "owl", "vet"],
    ["green", "Bram", "fish", "teacher"],
    ["blue", "Ada", "dog", "baker"],
    ["white", "Cleo", "rabbit", "pilot"],
    ["yellow", "Dara", "cat", "doctor"],
]
HOUSES, PEOPLE, PETS, JOBS = zip(*ANSWER)
LISTS = [
    "People: " + ", ".join(sorted(PEOPLE)),
    "Houses: " + ", ".join(HOUSES),
    "Pets: " + ", ".join(sorted(PETS)),
    "Jobs: " + ", ".join(sorted(JOBS)),
]
RELATIONS = {
    "next to": lambda a, b: abs(a - b) == 1,
    "left of": lambda a, b: a < b,
    "right of": lambda a, b: a > b,
    "directly left of": lambda a, b: a == b - 1,
    "directly right of": lambda a, b: a == b + 1,
}


def someone(house):
    return random.choice([PEOPLE[house], f"the {PETS[house]} owner", f"the {JOBS[house]}"])


def true_clue():
    a, b = random.randrange(5), random.randrange(5)
    words, holds = random.choice(list(RELATIONS.items()))
    return f"{someone(a)} {'lives' if holds(a, b) else 'does not live'} {words} {someone(b)}."


def either_clue():
    house = random.randrange(5)
    subject, match = random.sample(range(4), 2)
    names = lambda at: [f"the person in the {HOUSES[at]} house", PEOPLE[at], f"the {PETS[at]} owner", f"the {JOBS[at]}"]
    objects = [names(house)[match], random.choice(names(random.randrange(5)))]
    return f"{names(house)[subject]} is {' or '.join(random.sample(objects, 2))}."


def play(name, clues, steps):
    """Opens a puzzle, and for each step types its keys and waits for its text."""
    started = time.time()
    with Editor(name, "\n".join(LISTS + clues), patience=60) as editor:
        for keys, expected in steps:
            editor.press(keys)
            editor.wait_for(expected)
            print(f"{name}: {expected!r} after {time.time() - started:.2f} s")
            started = time.time()
        editor.quit()


random.seed(1)
clues = [true_clue() for _ in range(CLUE_COUNT)]
play("finished", clues, [
    ("", "Finished"),
    (EXPORT, "Exported"),
    (f"{ENTER}Ada owns the cat", "Conflict"),
])
with open("finished.export.txt") as file:
    export = file.read()
assert [line.split() for line in export.splitlines()[-5:]] == ANSWER

# These clues are dimmed because of each other. The few that were exported make a finished puzzle.
kept = [line.split(". ", 1)[1] for line in export.split("\n\n")[3].splitlines()[1:]]
assert len(kept) < 50 and set(kept) <= set(clues)
play("kept", kept, [("", "Finished"), (EXPORT, "Exported")])
with open("kept.export.txt") as file:
    assert file.read() == export

# Nothing is wrong with these until the jobs are tried, after people and pets that have fewer places.
weak = ["Ada lives left of Bram.", "The cat owner lives left of the dog owner.", "Cleo lives left of the owl owner."]
circle = ["The baker lives next to the vet.", "The vet lives next to the pilot."]
play("weak", weak * (CLUE_COUNT // len(weak)) + circle, [
    ("", "Too weak"),
    (UP, f"Known by line {len(LISTS) + CLUE_COUNT}"),
    (f"{ENTER}The pilot lives next to the baker", "Conflict"),
])

# With a hidden order, the houses need clues of their own.
hidden = ["Order: hidden"] + clues[:250] + ["The red house is the first house."]
hidden += [f"{person} lives in the {house} house." for person, house in zip(PEOPLE, HOUSES)]
play("hidden", hidden, [("", "250 of 250"), (EXPORT, "Exported"), (f"{ENTER}Ada owns the cat", "Conflict")])
with open("hidden.export.txt") as file:
    rows = [line.split() for line in file.read().splitlines()[-5:]]
assert rows == [[str(at + 1)] + row for at, row in enumerate(ANSWER)]

# The slowest hidden puzzles are those whose clues all have an "or", and none says where anyone is.
choices = [either_clue() for _ in range(25)]
play("choices", ["Order: hidden"] + choices[:1], [("", "Too weak")] + [
    (f"{ENTER}{clue}", f"Known by line {len(LISTS) + 3 + at}") for at, clue in enumerate(choices[1:])
])

# An export's name may be a pipe, which nobody will ever write to. timing.py agrees to replace one.
os.mkfifo("piped.export.txt")
play("piped", clues[:100], [("", "Finished"), (EXPORT, OTHER_TEXT), (f"{ENTER}Ada owns the cat", "Conflict")])
