#!/usr/bin/env python3
"""Plays a whole lease through the built program, going only by what it prints."""
import os
import re
import subprocess

game = subprocess.Popen(
    [os.environ["PROGRAM"], "--seed", "7"], stdin=subprocess.PIPE, stdout=subprocess.PIPE, text=True
)
transcript = []


def say(command):
    """Sends a command, and then a nonsense word whose answer marks the end of the command's."""
    game.stdin.write(f"{command}\nover\n")
    game.stdin.flush()
    answer = ""
    while (line := game.stdout.readline()) and not line.startswith("That isn't a command"):
        answer += line
    transcript.append(f"> {command}\n{answer}")
    return answer


def calls():
    """Returns each call's number, model and leads."""
    return re.findall(r"(?m)^ *(\d+)  \w+ +'\d\d \w+ (\w+) +\w+ +\$\S+  (?:no|\d wk) *(.*)$", say("look"))


def hulls():
    """Returns each hull's place, and how many good parts it has."""
    rows = re.findall(r"(?m)^ ?\(?([A-D]\d?)\)? +'\d\d \w+ \w+ +(\S+ \S \S+ \S+)", say("look"))
    return [(place, len(re.findall(r"\w", parts))) for place, parts in rows]


def play_week():
    while len(held := hulls()) > 8:
        place, _ = min((hull for hull in held if len(hull[0]) == 1), key=lambda hull: hull[1])
        assert "CRUNCH" in say(f"crush {place}")

    guides = dict(re.findall(r"(?m)^ *(\d+)  '\d\d .* \$(\d+)  [a-z ]+$", say("look")))
    for _, _, leads in calls():
        if lot := re.match(r"on lot (\d+)", leads):
            say(f"bid {lot[1]} {int(guides[lot[1]]) * 6 // 5}")

    for number, _, leads in calls():
        if buried := re.match(r"FITS \(([A-D])", leads):
            for other in "ABCD":
                if "is buried" in say(f"sell {number}"):
                    say(f"move {buried[1]} {other}")
        if leads.startswith("FITS"):
            say(f"sell {number}")

    for number, model, leads in calls():
        if (hunch := re.match(r"try ([A-D])", leads)) and "It fits" in say(f"try {number} {hunch[1]}"):
            say(f"sell {number}")
        elif [other for _, other, _ in calls()].count(model) > 1:
            say(f"manual {model}")


for week in range(1, 61):
    assert f"Week {week} of 60" in say("look"), transcript[-2]
    play_week()
    ending = say("next")

assert game.wait() == 0
assert "The lease is up" in ending, ending
sales = re.findall(r"(?m)^\w+ \w+ pays \$([\d,]+) for", "".join(transcript))
assert f"You made {len(sales)} sales" in ending, ending
assert re.search(rf"Parts sold +\${sum(int(price.replace(',', '')) for price in sales):,}\n", ending), ending
