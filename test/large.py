#!/usr/bin/env python3
"""Runs the built program, $PROGRAM, on a large bibliography, and checks its reading list and
Foundations against ones that are worked out here. An argument sets the number of papers."""
import fcntl
import json
import os
import pty
import random
import re
import select
import struct
import subprocess
import sys
import termios
import time
from collections import Counter

PAPERS = int(sys.argv[1]) if len(sys.argv) > 1 else 50_000
REFERENCES = 40
rng = random.Random(1)


def name_for(paper):
    """Every fifth paper also has a preprint, and can be cited by either version."""
    names = [f"p{paper}", f"10.5555/{paper}"]
    if paper % 5 == 0:
        names += [f"pre{paper}", f"doi:10.1101/{paper}v2"]
    return rng.choice(names)


def outside(paper):
    """Two works that have no entry. The first is this paper's alone, and the second is a classic."""
    return [f"10.5555/only{paper}", "10.5555/classic"]


# Cubing the draw makes classics of the first few papers.
listed = [[int(PAPERS * rng.random() ** 3) for _ in range(REFERENCES)] for _ in range(PAPERS)]
with open("large.bib", "w") as file:
    for paper, works in enumerate(listed):
        common = f"title = {{Study n{paper}x of bees}}, author = {{Li{paper}, Bo}}, year = 2000"
        common += f", abstract = {{{'Bees fly a long way home. ' * 30}}}"
        names = ", ".join(["TODO"] + [name_for(work) for work in works] + outside(paper))
        file.write(f"@article{{p{paper}, {common}, doi = {{10.5555/{paper}}}, cites = {{{names}}}}}\n")
        if paper % 5 == 0:
            file.write(f"@misc{{pre{paper}, {common}, doi = {{10.1101/{paper}}}}}\n")

# Each key has a read mark. Every third is for its own paper, and the rest are for other titles.
read = set(range(0, PAPERS, 3))
with open("marks.json", "w") as file:
    titles = [f"STUDY N{paper}X OF {'BEES' if paper in read else 'ANTS'}" for paper in range(PAPERS)]
    marks = [
        {"mark": "read", "names": [{"name": f"key:p{paper}", "title": title}]}
        for paper, title in enumerate(titles)
    ]
    json.dump({"stet_version": 2, "marks": marks}, file)

cites = [set(works) - {paper} | set(outside(paper)) for paper, works in enumerate(listed)]
times_cited = Counter(work for works in cites for work in works)
bookmarks = {7, PAPERS // 2, PAPERS - 1}


def reading_list(bookmarks):
    wanted = set().union(*(cites[paper] for paper in bookmarks))
    tied = wanted | bookmarks
    return {
        paper: sum(-(-1000 // times_cited[work]) for work in works & wanted)
        for paper, works in enumerate(cites)
        if paper not in bookmarks and paper not in read
        if paper in wanted or works & tied
    }


scores = reading_list(bookmarks)
first, second, third = sorted(scores, key=lambda paper: -scores[paper])[:3]
later_scores = reading_list(bookmarks | {second})
foundations = {
    work: links * (links - 1) * -(-1000 // times_cited[work])
    for work, links in Counter(work for paper in bookmarks for work in cites[paper]).items()
    if links >= 2 and work not in bookmarks and work not in read
}

keyboard, terminal = pty.openpty()
fcntl.ioctl(terminal, termios.TIOCSWINSZ, struct.pack("4H", 24, 100, 0, 0))
command = [os.environ["PROGRAM"], "large.bib", "--marks", "marks.json"]
program = subprocess.Popen(command, stdin=terminal, stdout=terminal)
os.close(terminal)


def press(keys, pattern):
    """Types the keys, and waits for the pattern. Ctrl-L has the whole screen sent again."""
    start = time.monotonic()
    if keys:
        os.write(keyboard, keys.encode() + b"\x0c")
    output = b""
    while not re.search(pattern, re.sub(r"\x1b\[[0-9;?]*\w", " ", output.decode(errors="replace"))):
        assert select.select([keyboard], [], [], 60)[0], f"no {pattern!r} in {output[-4000:]!r}"
        output += os.read(keyboard, 1 << 16)
    print(f"{time.monotonic() - start:6.2f} s  {keys!r}")


try:
    press("", rf"Papers \({PAPERS:,}\)")
    press("\r\x1b[C", rf"Cited by {times_cited[0]:,}\b")
    press("\x1b[C", "Together")
    for count, paper in enumerate(sorted(bookmarks), 1):
        press(f"/n{paper}x\rb", rf"Bookmarks \({count}\)")
    press("3", rf"Reading list \({len(scores):,}\)")
    for score in sorted(scores.values(), reverse=True)[:5]:
        press("\r", rf"Score {score:,}\.")
        press("\x1b[C", "Title +Cited by")
        press("\x1b[D", rf"Score {score:,}\.")
        press("\x7f\x1b[B", "Title +Score")
    # A bookmark on the second row leaves the highlight on what was the third, with its new score.
    press("3\x1b[B", rf"Li{second} ")
    press("b", rf"(?s)Bookmarks \(4\).*Li{first} .*Li{third} .*Press 3 to rank it again")
    press("\r", rf"(?s)› Li{third} .*Score {later_scores[third]:,}\.")
    press("\x7f\x1b[B", "Press 3 to rank it again")
    press("u", r"Bookmarks \(3\)")
    press("\r", rf"(?s)› Li{second} .*Score {scores[second]:,}\.")
    press("5", rf"Foundations \({len(foundations):,}\)")
    for score in sorted(foundations.values(), reverse=True):
        press("\r", rf"Score {score:,}\. +Cited by")
        press("\x7f\x1b[B", "Title +Score")
    # This finds the classic as the most cited work that paper 1 cites, and marks it.
    press("/n1x\r\r\x1b[Br", rf"(?s)Foundations \({len(foundations) - 1:,}\).*✓ +\(no entry\) +doi:10.5555/classic")
    press("u", rf"Foundations \({len(foundations):,}\)")
    # This removes a mark that the file had at the start, and brings it back.
    press("/n3x\rr", "Cited by +Li3 2000")
    press("u", "✓ +Li3 2000")
    with open("marks.json") as file:
        assert marks[3] in json.load(file)["marks"]
    press("4", rf"(?s)Problems \({2 * PAPERS - len(read):,}\).*TODO")
    os.write(keyboard, b"q")
    try:
        while select.select([keyboard], [], [], 60)[0] and os.read(keyboard, 1 << 16):
            pass
    except OSError:
        pass  # On Linux, this is how a read says that the program has closed the terminal.
    assert program.wait(10) == 0
finally:
    program.kill()
