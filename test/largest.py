#!/usr/bin/env python3
"""Runs the built server on the largest car that it allows, and then with many people at once."""
import time
from concurrent.futures import ThreadPoolExecutor

from studio import JOINS, POSITIONS, borrowing, call, finish_name, hire, largest_proposal, longest
from studio import open_project, with_server


def preview_and_save(director, project, request):
    """For a request whose parts all become new revisions."""
    began = time.time()
    preview = call(director, f"{project}/combinations/preview", request, status=200)
    print(f"previewed {len(request['finish_choices'])} borrowed finishes in {time.time() - began:.2f} s")
    saved = call(director, f"{project}/combinations", request)
    for field in ("id", "author_id", "created_at"):
        del saved[field]
    for part in saved["parts"]:
        del part["revision"]
    assert preview == saved
    return saved


def combine_fifty_rivals(director, designer, engineer):
    project = f"/projects/{open_project(director)}"
    rivals = [call(designer, f"{project}/proposals", largest_proposal(n))["id"] for n in range(50)]
    for rival, position in zip(rivals, POSITIONS):
        call(engineer, f"/proposals/{rival}/approvals", {"about": [position]})
    everything = {"about": JOINS[0], "depends_on": POSITIONS[2:]}
    call(engineer, f"/proposals/{rivals[0]}/approvals", everything)
    call(engineer, f"/proposals/{rivals[0]}/comments", {"about": JOINS[0][:1], "text": longest("", 2000)})

    picks = [{"position": p, "proposal_id": rival} for rival, p in zip(rivals, POSITIONS)]
    request = {"title": "All fifty", "picks": picks}
    refused = call(director, f"{project}/combinations", request, status=409)
    assert len(refused["details"]["clashes"]) == 1000

    request["finish_choices"] = [
        {"proposal_id": rival, "name": finish_name(None, n), "action": {"rename_to": finish_name(at, n)}}
        for at, rival in enumerate(rivals)
        for n in range(20)
    ]
    began = time.time()
    made = call(director, f"{project}/combinations", request)
    print(f"combined 50 rivals in {time.time() - began:.2f} s")
    assert len(made["finishes"]) == 1000 and len(made["unchecked_joins"]) == 200
    assert len(made["approvals"]) == 50 and len(made["open_comments"]) == 1
    assert [len(lost["changed"]) for lost in made["dropped_approvals"]] == [49]

    # This is the largest submission: the same car again, with its 1,000 finishes.
    fields = ["position", "name", "model", "surfaces"]
    parts = [{field: part[field] for field in fields} for part in made["parts"]]
    again = {"title": "Again", "based_on": made["id"], "finishes": made["finishes"], "parts": parts}
    for escaped in (False, True):
        version = call(designer, f"{project}/proposals", again, escaped=escaped)
        assert version["approvals"] == made["approvals"]

    # Each of that car's 1,000 finishes is borrowed, from a proposal that supplies no part.
    white = [{**finish, "color": "#ffffff"} for finish in made["finishes"]]
    lender = call(designer, f"{project}/proposals", {**again, "finishes": white})["id"]
    request = borrowing(made["id"], {finish["name"]: lender for finish in white})
    varied = preview_and_save(director, project, request)
    assert varied["finishes"] == white and varied["changed_positions"] == POSITIONS
    assert varied["approvals"] == [] and len(varied["dropped_approvals"]) == 50

    # The same repaint again has the same 50 revisions.
    began = time.time()
    repeated = call(director, f"{project}/combinations", request)
    print(f"repeated that repaint in {time.time() - began:.2f} s")
    assert repeated["parts"] == call(director, f"/proposals/{repeated['id'] - 1}")["parts"]
    return project, rivals[0]


def work_at_once(director, project, rival):
    engineers = [hire("engineer") for _ in range(16)]
    picks = [{"position": position, "proposal_id": rival} for position in POSITIONS]

    def work(n):
        engineer = engineers[n % len(engineers)]
        call(engineer, f"/proposals/{rival}/approvals", {"about": JOINS[n]})
        call(engineer, f"/proposals/{rival}/comments", {"about": JOINS[n], "text": "Mind the gap."})
        if n % 5 == 1:
            preview = call(engineer, f"{project}/combinations/preview", {"based_on": rival}, status=200)
            assert dict(zip(("first", "second"), JOINS[n])) not in preview["unchecked_joins"]
        if n % 5 == 0:
            return call(director, f"{project}/combinations", {"title": "Copy", "picks": picks})["id"]

    began = time.time()
    with ThreadPoolExecutor(len(engineers)) as pool:
        made = [id for id in pool.map(work, range(len(JOINS))) if id]
    print(f"440 writes and 40 previews, 16 at a time, took {time.time() - began:.2f} s")
    assert len(set(made)) == 40
    shown = call(director, f"/proposals/{made[0]}")
    assert shown["unchecked_joins"] == [] and len(shown["open_comments"]) == 201


def repaint_at_once(director, project, rival):
    request = borrowing(rival, {finish_name(None, 0): rival + 1})
    with ThreadPoolExecutor(8) as pool:
        made = list(pool.map(lambda _: call(director, f"{project}/combinations", request), range(8)))
    assert all(car["parts"] == made[0]["parts"] and car["changed_positions"] == POSITIONS for car in made)


def main(director, designer, engineer):
    project, rival = combine_fifty_rivals(director, designer, engineer)
    work_at_once(director, project, rival)
    repaint_at_once(director, project, rival)


if __name__ == "__main__":
    with_server(main)
