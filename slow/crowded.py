#!/usr/bin/env python3
"""Saves large combinations in large projects, while a designer keeps submitting to another project.
Each has to be saved, and the designer mustn't be kept waiting.

It takes about two minutes. It needs what a script in test/ gets: PROGRAM, PORT, URL and DATABASE_URL.
"""
import contextlib
import itertools
import os
import sys
import threading
import time
from concurrent.futures import ThreadPoolExecutor

sys.path.insert(0, os.path.join(os.path.dirname(os.path.realpath(__file__)), "..", "test"))
from studio import POSITIONS, borrowing, call, open_project, with_server


def car(colors, positions=POSITIONS):
    """Each part has 20 surfaces, which take the finishes in turn."""
    names = itertools.cycle(colors)
    parts = [
        {
            "position": position,
            "name": "Part",
            "model": position,
            "surfaces": [{"name": f"s{n:02}", "material": "steel", "finish": next(names)} for n in range(20)],
        }
        for position in positions
    ]
    finishes = [{"name": name, "color": color, "texture": "gloss"} for name, color in colors.items()]
    return {"title": "Car", "finishes": finishes, "parts": parts}


@contextlib.contextmanager
def submitting(designer, project, pause):
    is_done = threading.Event()

    def submit():
        waits = []
        while not is_done.is_set():
            began = time.time()
            call(designer, f"{project}/proposals", car({"Body": "#000080"}, POSITIONS[:2]))
            waits.append(time.time() - began)
            is_done.wait(pause)
        return max(waits)

    with ThreadPoolExecutor(1) as pool:
        longest_wait = pool.submit(submit)
        try:
            yield
        finally:
            is_done.set()
        print(f"a submission took up to {longest_wait.result():.2f} s")
        assert longest_wait.result() < 1


def save_at_once(director, project, requests):
    began = time.time()
    with ThreadPoolExecutor(len(requests)) as pool:
        made = list(pool.map(lambda request: call(director, f"{project}/combinations", request), requests))
    print(f"saved {len(made)} at once in {time.time() - began:.1f} s")
    return [tuple(part["revision"] for part in each["parts"]) for each in made]


def repaint_among_many(director, designer, other):
    project = f"/projects/{open_project(director)}"
    base, *lenders = [
        call(designer, f"{project}/proposals", car({f"f{n}": f"#{rival:03}{n:03}" for n in range(20)}))["id"]
        for rival in range(23)
    ]
    repaints = [borrowing(base, {"f18": a, "f19": b}) for a, b in itertools.product(lenders, lenders)]
    for request in repaints[:400]:
        call(director, f"{project}/combinations", request)

    with submitting(designer, other, 1):
        save_at_once(director, project, repaints[400:401])
        assert len(set(save_at_once(director, project, repaints[401:409]))) == 8
        assert len(set(save_at_once(director, project, repaints[409:410] * 8))) == 1


def borrow_from_many(director, designer, other):
    project = f"/projects/{open_project(director)}"
    names = [f"{n:03}".rjust(100, "ж") for n in range(1000)]
    base, *lenders = [
        call(designer, f"{project}/proposals", car({name: f"#{rival:03}{name[-3:]}" for name in names}))["id"]
        for rival in range(401)
    ]
    request = borrowing(base, dict(zip(names, lenders)))
    with submitting(designer, other, 2):
        save_at_once(director, project, [request])


def main(director, designer, _engineer):
    other = f"/projects/{open_project(director)}"
    repaint_among_many(director, designer, other)
    borrow_from_many(director, designer, other)


if __name__ == "__main__":
    with_server(main)
