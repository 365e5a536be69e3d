#!/usr/bin/env python3
"""Fills a project with repaints of the largest car that differ only in one finish, and indexes
them as the migration does. Then makes one more, and repeats it.

It needs psql, and what a script in test/ gets: PROGRAM, PORT, URL and DATABASE_URL.
"""
import os
import sys
import time

sys.path.insert(0, os.path.join(os.path.dirname(os.path.realpath(__file__)), "..", "test"))
from studio import borrowing, call, finish_name, largest_proposal, open_project, run_sql, with_server

# Copies the repaint that's proposal 4, each time with new revisions and another last color. That's
# much quicker than sending them.
MULTIPLY = """
insert into proposal (project_id, title, author_id, based_on, finish_choices)
select project_id, title, 1, based_on, finish_choices from proposal, generate_series(1, 994) where id = 4;
create temporary table copied as
select proposal.id, position, source_id, revision_id, nextval('revision_id_seq') as new_id
from proposal join part on proposal_id = 4 where proposal.id > 4 order by 1;
insert into revision
select new_id, copied.position, name, model, earlier, designers from copied join revision on revision.id = revision_id;
insert into part select id, position, new_id, source_id from copied;
insert into finish
select id, name, case when color = '#001009' then '#a' || lpad(id::text, 5, '0') else color end, texture
from proposal join finish on proposal_id = 4 where id > 4;
insert into surface
select id, position, name, material, finish_name from proposal join surface on proposal_id = 4 where id > 4 order by id;
select count(index_repaints(id)) from proposal where id > 4;
"""


def set_rules(action):
    return ";".join(f"alter table {table} {action} trigger user" for table in ("proposal", "part", "finish", "surface"))


def main(director, designer, _engineer):
    project = f"/projects/{open_project(director)}"
    for rival in range(3):
        call(designer, f"{project}/proposals", largest_proposal(rival))

    def repaint(lender, route="combinations", status=201):
        # Surface 9 is the last, in order of their names.
        request = borrowing(1, {finish_name(None, 9): lender})
        began = time.time()
        reply = call(director, f"{project}/{route}", request, status=status)
        print(f"{route} with lender {lender} took {time.time() - began:.1f} s")
        return reply["parts"]

    oldest = repaint(2)
    for statements in (set_rules("disable"), MULTIPLY, set_rules("enable")):
        run_sql(statements)
    assert repaint(2, "combinations/preview", 200) == oldest
    assert not any("revision" in part for part in repaint(3, "combinations/preview", 200))

    # Postgres may plan its statements differently once it has counted the rows.
    run_sql("analyze proposal, part, revision, finish, surface")
    assert repaint(3) == repaint(3) != oldest


with_server(main)
