#!/usr/bin/env python3
"""Refits large boards with the built program, and checks them with a reader written from FORMAT.md."""
import heapq
import os
import random
import subprocess
import time
import zlib
from collections import Counter, deque

# A button is (words, symbol, page or None), a cell is (button, uses) or None, and a page is
# (name, rows, columns, cells).


def varint(n):
    return bytes([n]) if n < 128 else bytes([n & 127 | 128]) + varint(n >> 7)


def text(s):
    return varint(len(s.encode())) + s.encode()


def button_bytes(button):
    words, symbol, page = button
    return text(words) + text(symbol) + (b"\0" if page is None else b"\1" + varint(page))


def write(path, pins, pages):
    parts = [varint(len(pins)), *map(button_bytes, pins), varint(len(pages))]
    for name, rows, columns, cells in pages:
        parts.append(text(name) + bytes([rows, columns]))
        parts += [b"\1" + c[1].to_bytes(4, "big") + button_bytes(c[0]) if c else b"\0" for c in cells]
    body = b"".join(parts)
    with open(path, "wb") as file:
        file.write(b"TALK1" + zlib.crc32(body).to_bytes(4, "big") + body)


def read(path):
    with open(path, "rb") as file:
        def byte():
            return file.read(1)[0]

        def number():
            low = byte()
            return low if low < 128 else low - 128 + (number() << 7)

        def string():
            return file.read(number()).decode()

        def button():
            return string(), string(), number() if byte() else None

        def cell():
            if not byte():
                return None
            uses = int.from_bytes(file.read(4), "big")
            return button(), uses

        def page():
            name, rows, columns = string(), byte(), byte()
            return name, rows, columns, [cell() for _ in range(rows * columns)]

        assert file.read(9)[:5] == b"TALK1"
        return [button() for _ in range(number())], [page() for _ in range(number())]


def buttons(page):
    return [cell[0] for cell in page[3] if cell]


def presses(pages):
    fewest, seen, queue = {}, {0}, deque([(0, 1)])
    while queue:
        index, count = queue.popleft()
        for words, symbol, target in buttons(pages[index]):
            if target is None:
                fewest.setdefault(f"{symbol} {words}", count)
            elif target not in seen:
                seen.add(target)
                queue.append((target, count + 1))
    return fewest


def uses(pages):
    totals = Counter()
    for page in pages:
        for button, count in filter(None, page[3]):
            totals[button] += count
    return +totals


def make_board(page_count, rows, columns):
    """Each page is full, has the same three pins, and links to four more pages."""
    rng = random.Random(1)
    pins = [(words, "pin", None) for words in ("yes", "no", "help")]
    pages = []
    for index in range(page_count):
        links = [(f"p{to}", "link", to) for to in range(4 * index + 1, 4 * index + 5) if to < page_count]
        found = pins + links
        found += [(f"w{index}-{n}", "é", None) for n in range(rows * columns - len(found))]
        rng.shuffle(found)
        pages.append((f"p{index}", rows, columns, [(b, 10**6 // rng.randint(1, 10**4)) for b in found]))
    return pins, pages


def pressed(pages, route):
    """Returns the phrase that a route such as ["r2c3", "r1c1"] says."""
    target = 0
    for press in route:
        _, rows, columns, cells = pages[target]
        row, column = map(int, press[1:].split("c"))
        assert 1 <= row <= rows and 1 <= column <= columns
        words, symbol, target = cells[(row - 1) * columns + column - 1][0]
    assert target is None
    return f"{symbol} {words}"


def least_total(weights, first_room, added_room):
    """Returns the least total of weight times level, by Huffman's method."""
    heap, total = sorted(weights + [0] * ((first_room - len(weights)) % (added_room - 1))), 0
    while len(heap) > first_room:
        link = sum(heapq.heappop(heap) for _ in range(added_room))
        heapq.heappush(heap, link)
        total += link
    return total


def check_levels(pins, was, now):
    """Each page of these boards is opened by one link, on an earlier page, and none leads home."""
    said = [0] * len(was)
    for index, page in reversed(list(enumerate(was))):
        said[index] = sum(count if button[2] is None else said[button[2]] for button, count in page[3])
        weights = {b: max(count, said[b[2]] if b[2] else 0) for b, count in page[3] if b not in pins}
        total, rooms, queue = 0, {}, deque([(index, 0)])
        while queue:
            at, level = queue.popleft()
            found = buttons(now[at])
            rooms[level] = len(now[at][3]) - sum(button in pins or button[2] == 0 for button in found)
            total += level * sum(weights.get(button, 0) for button in found)
            queue += [(button[2], level + 1) for button in found if button[1] == "⏩"]
        assert total == least_total(list(weights.values()), rooms[0], rooms[1])


def check(page_count, old_grid, new_grid, *options):
    pins, was = make_board(page_count, *old_grid)
    write("old", pins, was)
    start = time.monotonic()
    command = [os.environ["PROGRAM"], "refit", "old", "new", "--grid", "%dx%d" % new_grid, *options]
    report = subprocess.run(command, check=True, stdout=subprocess.PIPE, encoding="utf-8").stdout
    print(f"{page_count} pages, {old_grid} to {new_grid}: {time.monotonic() - start:.1f} s", *options)
    new_pins, now = read("new")
    os.remove("new")

    before, after = presses(was), presses(now)
    assert before.keys() == after.keys()
    rows = [line.split() for line in report.split("\n\n")[0].splitlines()[1:]]
    shown = {f"{row[0]} {row[1]}": (int(row[3]), int(row[4])) for row in rows}
    assert shown == {phrase: (before[phrase], after[phrase]) for phrase in before}
    if "--branch" in options:
        check_levels(pins, was, now)
        for row in rows:
            route = [word for word in row[5:] if word.startswith("r")]
            assert (pressed(now, route), len(route)) == (f"{row[0]} {row[1]}", int(row[4]))

    assert uses(now) == uses(was)
    said = {f"{symbol} {words}": count for (words, symbol, page), count in uses(was).items() if page is None}
    assert [int(row[2]) for row in rows] == [said[f"{row[0]} {row[1]}"] for row in rows]
    assert [int(row[2]) for row in rows] == sorted(said.values(), reverse=True)
    averages = tuple(sum(said[p] * fewest[p] for p in said) / sum(said.values()) for fewest in (before, after))
    assert report.split("\n\n")[1].splitlines() == [
        f"Pages: {len(was)} before, {len(now)} after.",
        "Average presses, weighted by use: %.2f before, %.2f after." % averages,
    ]

    assert new_pins == pins
    assert all(page[1:3] == new_grid for page in now)
    assert all(any(button[2] == 0 for button in buttons(page)) for page in now[1:])
    assert len({(at, cell[0]) for page in now for at, cell in enumerate(page[3]) if cell and cell[0][2] == 0}) == 1
    for pin in pins:
        assert all(pin in buttons(page) for page in now[:page_count])
        assert len({at for page in now for at, cell in enumerate(page[3]) if cell and cell[0] == pin}) == 1


def check_back_and_speech(page_count):
    """Each page has a pinned Back to its parent in some cell, and home has a speech of a megabyte."""
    pins, was = make_board(page_count, 7, 12)
    backs = [("Back", "", (index - 1) // 4) for index in range(1, page_count)]
    speech = ("please wait\n" * 90_000, "é", None)
    for page, button in zip(was, [speech] + backs):
        at = next(at for at, cell in enumerate(page[3]) if cell[0][1] == "é")
        page[3][at] = (button, 5)
    write("old", pins + sorted(set(backs)), was)
    command = [os.environ["PROGRAM"], "refit", "old", "new", "--grid", "3x4"]
    report = subprocess.run(command, check=True, stdout=subprocess.PIPE, encoding="utf-8").stdout
    _, now = read("new")
    os.remove("new")

    assert uses(now) == uses(was) and speech in uses(now)
    assert all(back in buttons(page) for page, back in zip(now[1:], backs))
    assert len({at for page in now for at, cell in enumerate(page[3]) if cell and cell[0][0] == "Back"}) == 1
    assert report.count("…") == 1 and max(map(len, report.splitlines())) < 80


def check_tangle(decoys, message):
    """Three pins that can't share two cells come after pages of others that have a choice of them."""
    groups = 3 * decoys + [["a", "b"], ["b", "c"], ["a", "c"]]
    pages = [("p", 1, len(group), [((words, "", None), 0) for words in group]) for group in [["hi"]] + groups]
    write("old", sorted({(words, "", None) for group in groups for words in group}), pages)
    command = [os.environ["PROGRAM"], "refit", "old", "new", "--grid", "1x3"]
    run = subprocess.run(command, capture_output=True, encoding="utf-8", timeout=60)
    assert (run.returncode, run.stdout) == (1, "") and not os.path.exists("new")
    assert run.stderr.startswith(f"talkboard: {message} on a 1x3 grid.")


check_tangle([[f"free {n}"] for n in range(30)], "the pins and the home button can't each keep one position")

# In a ring, each pin meets as many others as those three do, so the search can't tell them apart.
rings = [[f"{ring}-{n}", f"{ring}-{(n + 1) % 4}"] for ring in range(30) for n in range(4)]
check_tangle(rings, "gave up looking for a position for each pin")
for options in [], ["--branch"]:
    check(2000, (7, 12), (3, 4), *options)
    check(20, (32, 32), (2, 3), *options)
    check(3, (32, 32), (31, 31), *options)
check_back_and_speech(2000)

# The file that's replaced is longer than the new board.
with open("new", "wb") as earlier:
    earlier.truncate(100_000_000)
check(2000, (7, 12), (3, 4), "--replace")
