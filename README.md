# Combining car design proposals
A design studio's HTTP service, on Postgres. Designers submit rival proposals for a car, engineers approve their parts and the joins between them, and a director combines the parts that they like into a new proposal. The reply says which approvals and open comments still apply, who is credited, and which joins have yet to be checked. NOTES.md has the rules, and the questions that the brief left open.

## Running it
Postgres 14 or later has to be installed. This builds the server, and runs it on a development database:

    export ADMIN_TOKEN=$(openssl rand -hex 16)
    stet run

It listens on `HOST` and `PORT` (127.0.0.1:8080). To use a database of your own, set `DATABASE_URL`, and list the server's public names in `HOSTS`.

## An example
Run this in a shell that has the same `ADMIN_TOKEN`, on an empty database.

```sh
post() { curl -s "127.0.0.1:8080$2" -H "Authorization: Bearer $1" --json "$3"; echo; }
hire() {  # Adds an account, and prints its token.
  id=$(post "$ADMIN_TOKEN" /accounts "{\"name\": \"$1\", \"role\": \"$2\"}" | tr -dc 0-9)
  post "$ADMIN_TOKEN" "/accounts/$id/token" '' | cut -d '"' -f 4
}
dee=$(hire Dee director) ann=$(hire Ann designer) bo=$(hire Bo designer) eve=$(hire Eve engineer)

post "$dee" /projects '{"name": "Coupe", "required": ["front", "roof"], "optional": ["spoiler"],
  "joins": [{"first": "front", "second": "roof"}, {"first": "roof", "second": "spoiler"}]}'

propose() {  # Takes a token, a title, and the color that this designer calls Midnight.
  post "$1" /projects/1/proposals '{"title": "'$2'",
    "finishes": [{"name": "Midnight", "color": "'$3'", "texture": "gloss"}],
    "parts": [
      {"position": "front", "name": "Nose", "model": "'$2'-nose-v1",
       "surfaces": [{"name": "hood", "material": "steel", "finish": "Midnight"}]},
      {"position": "roof", "name": "Roof", "model": "'$2'-roof-v1",
       "surfaces": [{"name": "panel", "material": "carbon", "finish": "Midnight"}]}]}'
}
propose "$ann" Arrow '#000080'
propose "$bo" Bolt '#000000'

post "$eve" /proposals/2/approvals '{"about": ["roof"]}'
post "$eve" /proposals/2/approvals '{"about": ["front", "roof"]}'
post "$eve" /proposals/2/comments '{"about": ["roof"], "text": "Check the headroom."}'

# This gets 409, since the two Midnights differ.
picks='"picks": [{"position": "front", "proposal_id": 1}, {"position": "roof", "proposal_id": 2}]'
post "$dee" /projects/1/combinations '{"title": "Best of both", '"$picks"'}'

# This keeps the roof's approval and its comment, and lists the join as unchecked.
post "$dee" /projects/1/combinations '{"title": "Best of both", '"$picks"',
  "finish_choices": [{"proposal_id": 2, "name": "Midnight", "action": {"rename_to": "Ink"}}]}'
```

With `"action": {"use_from": 1}` the roof would get Arrow's Midnight. It would then be a new revision, and need approving again.

## Routes
Each needs a bearer token. A write that's repeated with the same `Idempotency-Key` header is done once, apart from getting a token. Lists take `limit` and `after`.

| Route | Who | What it does |
|-|-|-|
| `POST /accounts`, `POST /accounts/:id/token` | admin | Adds a `designer`, `engineer`, `director` or `admin`, and replaces their token |
| `POST /projects` | director | Sets a car's positions and joins |
| `POST /projects/:id/proposals` | designer | Adds a proposal. With `"based_on": ID` it's a new version of that one, whose unchanged parts keep their revisions |
| `POST /projects/:id/combinations` | director | Adds a proposal that's made of others' parts |
| `POST /proposals/:id/approvals` | engineer | Approves a part or a join. `depends_on` may list other positions that it relies on |
| `DELETE /approvals/:id` | its engineer, or a director | Withdraws it from every proposal |
| `POST /proposals/:id/comments` | anyone | Comments on a part or a join |
| `POST /proposals/:id/comments/:comment_id/resolve` | its author, or a director | Resolves it for that proposal's revisions, and later ones |
| `GET /accounts`, `/projects`, `/projects/:id`, `/projects/:id/proposals`, `/proposals/:id` | anyone | Reads them |

A proposal is shown with its `parts`, `finishes`, `credits`, `missing_positions`, `approvals`, `unchecked_parts`, `unchecked_joins` and `open_comments`. `dropped_approvals` and `dropped_comments` have what its parts lost on the way from their sources, with the positions that `changed`.

A request that's malformed gets 400. One that breaks the studio's rules gets 422, or 409 for a clash of finishes, with a `code` and `details` (src/refusals.stet lists the codes).

## What's proved, and what's tested
These are proved of the functions that decide, for any proposals and reviews that they're given:
- Picks are accepted exactly when they fill every required position, name no position twice, and name only positions and parts that exist. Each part of the result is the one that was picked.
- No name stands for two finishes in a combination. A finish is only renamed or replaced as the director chose, and nothing else about a part changes. With no choices, combining the picked parts is refused only for a clash.
- A part keeps its revision exactly when nothing about it has changed but the names of its finishes.
- An approval stands exactly when it isn't withdrawn and the proposal has every revision that it names. A part or a join is listed as unchecked exactly when no standing approval is about that very revision, or those two.
- A comment is open exactly when the proposal has its revisions or later ones, and hasn't reached those of a resolution.
- A part keeps its designers, and gains only a designer who changes it. The credits have exactly the designers of the proposal's parts, each with their positions.

The database refuses two parts in one position, two finishes under one name, an incomplete combination, an update to a saved proposal, and anything over a quota.

The rest is only tested: reading requests, including a designer's submission and the spelling of finishes' names; saving and loading; putting replies together; the lists of what was dropped; and the roles. The tests run the real server against a plain model of the spec, with callers at the same time, and with crashes and lost replies during a combination. test/largest.py runs the largest car, and slow/full_project.py a project at its quotas.
