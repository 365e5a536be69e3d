# Combining car design proposals
This is an HTTP service for a car design studio, which keeps its data in Postgres. Designers submit rival proposals for a car, and engineers approve their parts and the joins between neighboring parts. A director then combines the parts that they like into a new proposal. The reply says which approvals and open comments still apply, who is credited, and what the engineers have yet to check. Anyone with an account can preview a combination without saving it.

These terms are used throughout:
- A **project** is one car. It has positions, such as the front and the roof, and each proposal has at most one part in each.
- A **finish** is a color and a texture. Each proposal has its own names for its finishes, and a **clash** is two different finishes under one name.
- A **revision** is one exact state of a part, and has a number. Changing the part's name, `model`, surfaces, materials or finishes makes a new revision, but renaming a finish doesn't. An approval is tied to the revisions that the engineer saw, so it stands in every proposal that has them.
- A **repaint** is a part whose finish a director replaces in a combination. The new finish comes from a **lender**, which is any proposal of the project. A repaint is a new revision, so it has to be approved. If a later combination repeats it, the part gets that revision again, along with its approvals.

NOTES.md has the rules in full.

## Running it
Postgres 14 or later has to be installed. This builds the server, and runs it on a development database:

```sh
export ADMIN_TOKEN=a-token-just-for-this-example
stet run
```

`ADMIN_TOKEN` is the first admin's token, so a real studio needs a secret one, such as `openssl rand -hex 16` prints. The server listens on `HOST` and `PORT`, which are 127.0.0.1 and 8080 by default. To use a database of your own, set `DATABASE_URL`, and list the server's public names in `HOSTS`.

Any number of copies can share a database, but **stop every copy of an older build before you start a new one.** Nothing enforces that. An older copy doesn't know all of a repeated repaint's history, so a combination that it bases on such a car can lose a part's comments and credit for good. It may also give one repaint two revisions, or let an account pass its share of a quota. The first start on an older database indexes its repaints, which takes about 10 s for a project that's full of the largest.

## An example
A director takes Ann's car, and gives it the approved roof of Bo's. Run this in a second shell, while the server's database is still empty. It needs curl 7.82 or later.

```sh
ADMIN_TOKEN=a-token-just-for-this-example
post() { curl -s "127.0.0.1:8080$2" -H "Authorization: Bearer $1" --json "$3"; echo; }
hire() {  # Adds an account, and prints its token.
  id=$(post "$ADMIN_TOKEN" /accounts "{\"name\": \"$1\", \"role\": \"$2\"}" | tr -dc 0-9)
  post "$ADMIN_TOKEN" "/accounts/$id/token" '' | cut -d '"' -f 4
}
dee=$(hire Dee director) ann=$(hire Ann designer) bo=$(hire Bo designer) eve=$(hire Eve engineer)

post "$dee" /projects '{"name": "Coupe", "required": ["front", "roof"], "optional": ["spoiler"],
  "joins": [{"first": "front", "second": "roof"}, {"first": "roof", "second": "spoiler"}]}'

propose() {  # Takes a token, a title, and the color that this designer calls Midnight.
  post "$1" /projects/1/proposals '{"title": "'$2'",
    "finishes": [{"name": "Midnight", "color": "'$3'", "texture": "gloss"}],
    "parts": [
      {"position": "front", "name": "Nose", "model": "'$2'-nose-v1",
       "surfaces": [{"name": "hood", "material": "steel", "finish": "Midnight"}]},
      {"position": "roof", "name": "Roof", "model": "'$2'-roof-v1",
       "surfaces": [{"name": "panel", "material": "carbon", "finish": "Midnight"}]}]}'
}
propose "$ann" Arrow '#000080'  # This is proposal 1.
propose "$bo" Bolt '#000000'    # This is proposal 2.

post "$eve" /proposals/2/approvals '{"about": ["roof"]}'
post "$eve" /proposals/2/approvals '{"about": ["front", "roof"]}'
post "$eve" /proposals/2/comments '{"about": ["roof"], "text": "Check the headroom."}'

# Dee previews Arrow with Bolt's roof. This gets 409, since the two Midnights differ.
request='"based_on": 1, "picks": [{"position": "roof", "proposal_id": 2}]'
post "$dee" /projects/1/combinations/preview '{'"$request"'}'

# She renames Bolt's Midnight, and saves the combination.
choice='{"proposal_id": 2, "name": "Midnight", "action": {"rename_to": "Ink"}}'
post "$dee" /projects/1/combinations \
  '{"title": "Best of both", '"$request"', "finish_choices": ['"$choice"']}'
```

The last reply is the new proposal. This is the part of it that a director acts on:

```json
{
  "credits": [
    {"designer_id": 3, "name": "Ann", "positions": ["front"]},
    {"designer_id": 4, "name": "Bo", "positions": ["roof"]}
  ],
  "unchecked_parts": ["front"],
  "unchecked_joins": [{"first": "front", "second": "roof"}],
  "open_comments": [
    {"id": 1, "author_id": 5, "proposal_id": 2, "about": [{"position": "roof", "revision": 4}],
     "text": "Check the headroom.", "is_outdated": false}
  ],
  "dropped_approvals": [
    {"id": 2, "about": [{"position": "front", "revision": 3}, {"position": "roof", "revision": 4}],
     "changed": ["front"]}
  ]
}
```

The roof came along unchanged, so it keeps its approval and its open comment. The join's approval is dropped, because Eve gave it for Bolt's front. So Dee has to ask an engineer to check the front and the join.

With `"action": {"use_from": 1}`, the roof would be repainted in Arrow's Midnight instead. It would then be listed as unchecked too, and its comment would be marked as outdated.

## Routes
Each route needs a bearer token. A write that's repeated with the same `Idempotency-Key` header is done once, apart from getting a token. So if a write gets a 500 or no reply, send it again with its key, since it may have been saved. Lists take `limit` and `after`.

| Route | Who | What it does |
|-|-|-|
| `POST /accounts`, `POST /accounts/:id/token` | admin | Adds a `designer`, `engineer`, `director` or `admin`, and replaces their token. For the first admin, change `ADMIN_TOKEN` instead |
| `POST /projects` | director | Sets a car's positions and joins |
| `POST /projects/:id/proposals` | designer | Adds a proposal. With `"based_on": ID` it's a new version of that one, whose unchanged parts keep their revisions |
| `POST /projects/:id/combinations` | director | Adds a proposal that's made of others' parts. With `"based_on": ID` it has that one's parts, except at the positions in `picks` and `leave_out` |
| `POST /projects/:id/combinations/preview` | anyone | Shows what saving the same request would, and saves nothing. `title` is optional |
| `POST /proposals/:id/approvals` | engineer | Approves a part or a join. `depends_on` may list other positions that it relies on |
| `DELETE /approvals/:id` | its engineer, or a director | Withdraws it from every proposal |
| `POST /proposals/:id/comments` | anyone | Comments on a part or a join |
| `POST /proposals/:id/comments/:comment_id/resolve` | its author, or a director | Resolves it for that proposal's revisions, and later ones |
| `GET /accounts`, `/projects`, `/projects/:id`, `/projects/:id/proposals`, `/proposals/:id` | anyone | Reads them |

`GET /healthz` needs no token. It says that the server is up, even if the database isn't.

A project or a proposal never changes, and is never deleted. A proposal is shown with its `parts`, `finishes`, `credits`, `missing_positions`, `approvals`, `unchecked_parts`, `unchecked_joins` and `open_comments`. `dropped_approvals` and `dropped_comments` have what its parts lost on the way from their sources, with the positions that `changed`. Only a combination that has a base is also shown with `based_on` and `changed_positions`, which are the positions where the two cars differ in revision, or where only one has a part.

A preview has no `id`, `author_id` or `created_at`, and a part that would become a new revision has no `revision`, though one that repeats a repaint does. It counts toward no quota.

A request that's malformed, or has blank text, gets 400. One that breaks the studio's rules gets 422, or 409 for a clash, with a `code` and `details`. The table in src/refusals.stet gives the status, the `code` and the message of each such refusal.

## Limits to know about
- **An admin can act in anyone's name.** An admin who replaces an engineer's token is given the new one, and can approve in her name. Her only sign is that her old token gets 401. Any token that an admin handed out works until it's replaced, even if that admin has been shut out.
- **A designer can shed a part's comments and take its credit, with no warning.** A part is only followed through `based_on` and picks. So a copy that's sent afresh, or a part that's taken out and put back in a later version, has only its new designer and no comments, not even dropped ones. It does need approving again.
- **Two accounts can fill a project for good.** Each may add half of a quota, and nothing frees the room. Previews still work in a full project.
- **Some names that look alike don't clash.** Hyphens, and different letters that resemble each other, make different names. So "Deep Blue" can be in one car with "Deep-Blue", with "DeepBlue" or with a spelling that has a Cyrillic "е". Their finishes are kept apart.
- **A contrived history could make one car too slow to show.** Deciding whether a comment on a join is open takes a search. It's quick in every history that was tried, but hundreds of chosen repaints and resolutions could make it slow. Resolving the comment on that car ends that.
- **The largest combinations take seconds.** Borrowing from nearly 1,000 lenders that have 1,000 finishes each has taken up to 17 s.

## What's proved, and what's tested
### Proved
These are proved of the functions that decide, for any proposals and reviews that they're given. The numbers are those of the rules in NOTES.md.

These are proved about parts:
- A director's picks are accepted exactly when they fill every required position, name no position twice, and name only positions and parts that exist. Each part of the result is the one that was picked (1).
- Starting from a base picks each of its parts, except where the director picked another or left it out (12). That's refused exactly when `picks` and `leave_out` between them repeat a position, or name one that the project lacks.
- `changed_positions` lists, in order, exactly the positions where the car and its base differ in revision.
- A designer's submission is accepted exactly when its positions exist, it lists each finish that it uses, and it repeats no position, finish or surface of a part. Each part is then as it was sent.
- A part keeps its revision exactly when nothing about it has changed but the names of its finishes. If a designer changes it or adds it, it's a new revision. A changed part remembers the revisions that it had, so its comments can follow it (2, 3, 5).
- A part keeps its designers, and gains only a designer who changes it. A new part has only its own. The designers to credit are exactly those of the proposal's parts, each with their positions (6).

These are proved about finishes:
- No name stands for two finishes in a new proposal, however the names were spelled when they were saved (4).
- In a combination, a finish is only renamed or replaced as the director chose, and nothing else about a part changes (13).
- `use_from` gives the finish that has that name in the parts that were picked from the lender. If they have none, it gives the lender's only other finish of that name (13). Looking up the lender's finishes is only tested.
- A director's choices about finishes are accepted exactly when each is about a different finish of the picked parts, each `use_from` means exactly one finish, and no clash is left. If the parts from one proposal clash with each other, no choice can settle it.

The rest are about approvals and comments. The proofs about comments assume that the search which decides whether one is open comes to an end. That isn't proved, and nor is how long it takes.
- An approval or a comment can be about one of the proposal's parts, or two that are neighbors, and nothing else. It's tied to just those parts' revisions, and an approval also to those in `depends_on` (3, 5).
- An approval stands exactly when it isn't withdrawn and the proposal has every revision that it's tied to. A part, or a join that has both of its parts, is listed as unchecked exactly when no standing approval is about that very revision, or those two (2, 3).
- A comment is open in a proposal exactly when some way leads from its revision to the proposal's part, and no resolution was made on that way. A way is a run of revisions that led to a part. It goes through the parts that were picked, and at a repeated repaint it may go through the part that first had that revision instead. It starts from the last time that the part had the comment's revision. Each side of a join takes a way of its own, and a resolution only counts if it's on both (5).
- A repeated repaint has every comment that's open on that part in the combination that first made it, or on a join whose sides both repeat it (15). That takes the first part's history as given. Loading it is only tested.
- An approval is listed as dropped exactly when it stands in a proposal that supplied a position that it's about, and doesn't stand here. A comment is listed exactly when it's open in such a proposal, and one of its parts didn't come along. `changed` has exactly the positions that are the cause. So a part that's left out, or swapped for a rival's, doesn't have its own approvals and comments listed.
- The check for withdrawing an approval or resolving a comment passes exactly its author and the directors.

The proofs stop at those functions:
- They don't cover what a route passes to one or does with its answer, or any SQL, and they don't rule out a panic.
- They don't cover which revision a repaint gets. An index in the database decides that afterwards, and the saved part takes its name, `model` and approvals from the revision that's found. So it's only tested that a repeated repaint gets its approvals back (14), and that a repaint never gets those of a different design (2, 3). The database checks some of that, as below.
- They take it as given which spellings are one finish's name.

### Checked by the database at each commit
Whichever program writes to it, the database refuses:
- Two parts in one position, two finishes under one name in the very same spelling, or an incomplete combination (1, 4).
- Updating or deleting any row of a project or a proposal, or adding a part, a finish or a surface to a proposal that's already saved (7). That goes by the proposal's `created_at`, so an import that keeps old dates has to turn off the three `_comes_with_proposal` rules.
- A proposal that shares a revision with another, unless it has the same surfaces, materials, colors and textures for it as an older one (8). That has to be the one that it took the part from. Or, if it's a combination, it may be the combination that first had that revision, as long as both picked the same part. The database doesn't check that this revision has the picked part's name and `model`. Proposals from before this check was added weren't checked again.
- Deleting or changing an approval, a comment or a resolution, apart from withdrawing an approval once (3, 5).
- Anything over one of a project's quotas.
- A stored token for the first admin.

### Only tested
Everything else is only tested:
- Requests are read as they should be, which includes the spelling of finishes' names, what counts as blank, and a new project's layout.
- Only a valid token signs in, and only the right role may use each route.
- Proposals and reviews are saved and loaded, and each resolution is recorded once.
- A repeated repaint is found, and the part takes its revision and nothing else (14).
- Replies are put together correctly. That includes whether a designer's proposal is complete, a refusal's message and details, and which refusal a request with several faults gets.
- A preview shows what saving would, and changes nothing (11).
- No account passes its share of a quota (9).
- Work in one project doesn't fail or hold up another's (16).
- What an older build saved still opens (10).

### How it's tested
`stet prove` proves the claims, and `stet test --scripts` runs the tests.

src/model.tests runs the real server against a plain model of the spec. Its generated reviews have optional parts, incomplete proposals, parts with one or two finishes, names in several spellings, and bases. They have up to four finish choices, which may meet each other or borrow from any proposal. Others keep repainting and reshaping the same parts, among approvals, comments and resolutions. Each combination is previewed first, and the two replies are compared byte for byte, apart from what a preview leaves out.

The other tests try these:
- Each Unicode character is put in a finish's name, and in capitals and small letters, including Turkish ones.
- Several callers work at the same time, in one project and in two.
- The server crashes, and replies are lost, during a combination.
- A search looks for any request that gets a 500.
- A comment is decided in a history that has 2^200 ways to each side of its join.

Four scripts run the built server at its limits. The tests only run the one in test/, so to run another, copy it there.

| Script | What it runs | About how long it takes |
|-|-|-|
| test/largest.py | The largest car, with many callers at once | 15 seconds |
| slow/full_project.py | A project at its quotas | 3 minutes |
| slow/many_repaints.py | A project that's full of repaints | 1 minute |
| slow/crowded.py | Large combinations, while another project is busy | 2 minutes |
