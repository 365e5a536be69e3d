#!/usr/bin/env python3
"""Fills a project of the largest cars up to its quotas, and then combines its newest 50 proposals.
It does that once as they are, and once in finishes that are borrowed from all the others.

It takes some minutes. It needs psql, and what a script in test/ gets: PROGRAM, PORT, URL and
DATABASE_URL.
"""
import os
import sys
import time

sys.path.insert(0, os.path.join(os.path.dirname(os.path.realpath(__file__)), "..", "test"))
from studio import JOINS, POSITIONS, call, finish_name, hire, largest_proposal, longest
from studio import open_project, run_sql, use_from, with_server

# Copies one engineer's reviews until the quotas are full, which is much quicker than sending them.
MULTIPLY = """
alter table approval disable trigger user;
alter table comment disable trigger user;
insert into approval (project_id, proposal_id, engineer_id, about, depends_on)
select project_id, proposal_id, account.id, about, depends_on
from approval join account on role = 'engineer' and account.id <> engineer_id;
insert into comment (project_id, proposal_id, author_id, about, text)
select project_id, proposal_id, author_id, about, text from comment, generate_series(1, 24);
"""


def main(director, designer, engineer):
    project = f"/projects/{open_project(director)}"
    versions = []
    designers = [designer, hire("designer")]  # Each can only add half of the proposals.
    began = time.time()
    for n in range(998):
        proposal = largest_proposal(0)
        for part in proposal["parts"]:
            part["model"] = longest(str(n), 500)
        proposal["based_on"] = versions[-1] if versions else None
        versions.append(call(designers[n % 2], f"{project}/proposals", proposal)["id"])
    print(f"saved 998 versions in {time.time() - began:.0f} s")

    for join in JOINS:
        others = [position for position in POSITIONS if position not in join]
        call(engineer, f"/proposals/{versions[-1]}/approvals", {"about": join, "depends_on": others})
        call(engineer, f"/proposals/{versions[900]}/comments", {"about": join, "text": longest("", 2000)})
    for _ in range(49):
        hire("engineer")
    run_sql(MULTIPLY)

    began = time.time()
    assert len(call(director, f"/proposals/{versions[-1]}")["approvals"]) == 10_000
    print(f"showed 10,000 approvals and 5,000 comments in {time.time() - began:.1f} s")

    began = time.time()
    picks = [{"position": p, "proposal_id": id} for p, id in zip(POSITIONS, reversed(versions))]
    made = call(director, f"{project}/combinations", {"title": "Last", "picks": picks})
    print(f"combined 50 of them in {time.time() - began:.1f} s")
    assert len(made["open_comments"]) == 5000 and len(made["unchecked_joins"]) == 200

    uses = [(pick["proposal_id"], finish_name(None, n)) for pick in picks for n in range(20)]
    choices = [use_from(id, name, versions[at % len(versions)]) for at, (id, name) in enumerate(uses)]
    request = {"title": "Borrowed", "based_on": versions[-1], "picks": picks[1:], "finish_choices": choices}
    began = time.time()
    saved = call(director, f"{project}/combinations", request)
    print(f"combined them with 998 lenders in {time.time() - began:.1f} s")

    began = time.time()
    call(director, f"{project}/combinations", request, status=409)
    preview = call(director, f"{project}/combinations/preview", request, status=200)
    print(f"was refused in the full project, and previewed instead, in {time.time() - began:.1f} s")
    assert preview == {name: saved[name] for name in saved.keys() - {"id", "author_id", "created_at"}}
    assert preview["changed_positions"] == POSITIONS[1:] and len(preview["open_comments"]) == 5000


with_server(main)
