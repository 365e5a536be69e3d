# Combining car design proposals
A design studio's HTTP service, on Postgres. Designers submit rival proposals for a car, engineers approve their parts and the joins between them, and a director combines the parts that they like into a new proposal. The reply says which approvals and open comments still apply, who is credited, and which joins have yet to be checked. Anyone can preview that without saving it. NOTES.md has the rules.

## Running it
Postgres 14 or later has to be installed. This builds the server, and runs it on a development database:

    export ADMIN_TOKEN=$(openssl rand -hex 16)
    stet run

It listens on `HOST` and `PORT` (127.0.0.1:8080). To use a database of your own, set `DATABASE_URL`, and list the server's public names in `HOSTS`.

Any number of copies can share a database. But stop those of an older build before you start a new one, since they may not take turns with it, and could then give one repaint two revisions or pass a share. The first start on an older database indexes its repaints, which takes about 10 s for a project that's full of the largest.

## An example
Run this in a shell that has the same `ADMIN_TOKEN`, on an empty database.

```sh
post() { curl -s "127.0.0.1:8080$2" -H "Authorization: Bearer $1" --json "$3"; echo; }
hire() {  # Adds an account, and prints its token.
  id=$(post "$ADMIN_TOKEN" /accounts "{\"name\": \"$1\", \"role\": \"$2\"}" | tr -dc 0-9)
  post "$ADMIN_TOKEN" "/accounts/$id/token" '' | cut -d '"' -f 4
}
dee=$(hire Dee director) ann=$(hire Ann designer) bo=$(hire Bo designer) eve=$(hire Eve engineer)

post "$dee" /projects '{"name": "Coupe", "required": ["front", "roof"], "optional": ["spoiler"],
  "joins": [{"first": "front", "second": "roof"}, {"first": "roof", "second": "spoiler"}]}'

propose() {  # Takes a token, a title, and the color that this designer calls Midnight.
  post "$1" /projects/1/proposals '{"title": "'$2'",
    "finishes": [{"name": "Midnight", "color": "'$3'", "texture": "gloss"}],
    "parts": [
      {"position": "front", "name": "Nose", "model": "'$2'-nose-v1",
       "surfaces": [{"name": "hood", "material": "steel", "finish": "Midnight"}]},
      {"position": "roof", "name": "Roof", "model": "'$2'-roof-v1",
       "surfaces": [{"name": "panel", "material": "carbon", "finish": "Midnight"}]}]}'
}
propose "$ann" Arrow '#000080'
propose "$bo" Bolt '#000000'

post "$eve" /proposals/2/approvals '{"about": ["roof"]}'
post "$eve" /proposals/2/approvals '{"about": ["front", "roof"]}'
post "$eve" /proposals/2/comments '{"about": ["roof"], "text": "Check the headroom."}'

# Arrow, with Bolt's roof. This gets 409, since the two Midnights differ.
mix='"based_on": 1, "picks": [{"position": "roof", "proposal_id": 2}]'
post "$dee" /projects/1/combinations/preview '{'"$mix"'}'

# This would keep the roof's approval and its comment, and leave the join unchecked. Nothing is saved.
mix=$mix', "finish_choices": [{"proposal_id": 2, "name": "Midnight", "action": {"rename_to": "Ink"}}]'
post "$dee" /projects/1/combinations/preview '{'"$mix"'}'

# This saves it.
post "$dee" /projects/1/combinations '{"title": "Best of both", '"$mix"'}'
```

With `"action": {"use_from": 1}` the roof would get Arrow's Midnight. It would then be a new revision, and need approving again. Any proposal of the project can lend a finish in that way, even if it supplies no part. If an earlier combination recolored that roof to the same result, it takes that one's revision instead, and its approvals stand. It then has the open comments of both the roof that was picked and the roof in that first combination, including any that come later. The first combination doesn't follow later ones, so it can have the same revisions and list fewer comments.

## Routes
Each needs a bearer token. A write that's repeated with the same `Idempotency-Key` header is done once, apart from getting a token. Lists take `limit` and `after`.

| Route | Who | What it does |
|-|-|-|
| `POST /accounts`, `POST /accounts/:id/token` | admin | Adds a `designer`, `engineer`, `director` or `admin`, and replaces their token. For the first admin, change `ADMIN_TOKEN` instead |
| `POST /projects` | director | Sets a car's positions and joins |
| `POST /projects/:id/proposals` | designer | Adds a proposal. With `"based_on": ID` it's a new version of that one, whose unchanged parts keep their revisions |
| `POST /projects/:id/combinations` | director | Adds a proposal that's made of others' parts. With `"based_on": ID` it has that one's parts, except at the positions in `picks` and `leave_out` |
| `POST /projects/:id/combinations/preview` | anyone | Shows what saving the same request would, and saves nothing. `title` is optional |
| `POST /proposals/:id/approvals` | engineer | Approves a part or a join. `depends_on` may list other positions that it relies on |
| `DELETE /approvals/:id` | its engineer, or a director | Withdraws it from every proposal |
| `POST /proposals/:id/comments` | anyone | Comments on a part or a join |
| `POST /proposals/:id/comments/:comment_id/resolve` | its author, or a director | Resolves it for that proposal's revisions, and later ones |
| `GET /accounts`, `/projects`, `/projects/:id`, `/projects/:id/proposals`, `/proposals/:id` | anyone | Reads them |

`GET /healthz` needs no token. It says that the server is up, even if the database isn't.

A proposal is shown with its `parts`, `finishes`, `credits`, `missing_positions`, `approvals`, `unchecked_parts`, `unchecked_joins` and `open_comments`. `dropped_approvals` and `dropped_comments` have what its parts lost on the way from their sources, with the positions that `changed`. A combination that has a base also has `based_on` and `changed_positions`.

A preview has no `id`, `author_id` or `created_at`, and a part that would become a new revision has no `revision`, though one that repeats a repaint does. It counts toward no quota.

A request that's malformed, or has blank text, gets 400. One that breaks the studio's rules gets 422, or 409 for a clash of finishes, with a `code` and `details` (src/refusals.stet lists the codes). An `unused_finish` has the proposal that lacks the finish as `details.proposal_id`.

Finishes' names are one name if they differ only in case, in invisible characters, or in the kind or number of spaces around their words. That includes Turkish case, so "KIRMIZI" and "Kırmızı" are both "kirmizi". Hyphens, and different letters that resemble each other, still make different names. So "Deep Blue" doesn't clash with "Deep-Blue", with "DeepBlue" or with a spelling that has a Cyrillic "е".

A project has quotas for proposals, approvals, comments and resolutions, and one account can add at most half of each. Past its share, a write gets 409 `share_reached`. Several accounts together can still fill a project, and nothing frees the room.

## What's proved, and what's tested
### Proved
These are proved of the functions that decide, for any proposals and reviews that they're given. The numbers are those of the rules in NOTES.md.

Parts:
- A director's picks are accepted exactly when they fill every required position, name no position twice, and name only positions and parts that exist. Each part of the result is the one that was picked (1).
- Starting from a base picks each of its parts, except where the director picked another or left it out (12). That's refused exactly when `picks` and `leave_out` between them repeat a position, or name one that the project lacks.
- `changed_positions` lists, in order, exactly the positions where the car and its base differ in revision.
- A designer's submission is accepted exactly when its positions exist, it lists each finish that it uses, and it repeats no position, finish or surface of a part. Each part is then as it was sent.
- A part keeps its revision exactly when nothing about it has changed but the names of its finishes. If a designer changes it or adds it, it's a new revision. A changed part remembers the revisions that it had, so its comments can follow it (2, 3, 5).
- A part keeps its designers, and gains only a designer who changes it. A new part has only its own. The designers to credit are exactly those of the proposal's parts, each with their positions (6).

Finishes:
- No name stands for two finishes in a new proposal, however the names were spelled when they were saved (4).
- In a combination, a finish is only renamed or replaced as the director chose, and nothing else about a part changes (4, 13).
- `use_from` gives the finish that has that name in the parts that were picked from the lender. If they have none, it gives the lender's only other finish of that name (13). Looking up the lender's finishes is only tested.
- A director's choices are accepted exactly when each is about a different finish of the picked parts, each `use_from` means exactly one finish, and no clash is left. If the parts from one proposal clash with each other, no choice can settle it.

Approvals and comments:
- An approval or a comment can be about one of the proposal's parts, or two that are neighbors, and nothing else. It's tied to just those parts' revisions, and an approval also to those in `depends_on` (3, 5).
- An approval stands exactly when it isn't withdrawn and the proposal has every revision that it's tied to. A part, or a join that has both of its parts, is listed as unchecked exactly when no standing approval is about that very revision, or those two (2, 3).
- A comment is open in a proposal exactly when some way leads from its revision to the proposal's part, and no resolution was made on that way. A way goes through the parts that were picked, and at a repeated repaint it may go through the first instead. It starts from the last time that the part had the comment's revision. Each side of a join takes a way of its own, and a resolution only counts if it's on both (5).
- A repeated repaint has every comment that's open on that part in the combination that first made it, or on a join whose sides both repeat it (15). That takes the first part's history as given. Loading it is only tested.
- An approval is listed as dropped exactly when it stands in a proposal that supplied a position that it's about, and doesn't stand here. A comment is listed exactly when it's open in such a proposal, and one of its parts didn't come along. `changed` has exactly the positions that are the cause. So a part that's left out, or swapped for a rival's, doesn't have its own approvals and comments listed.
- The check for withdrawing an approval or resolving a comment passes exactly its author and the directors.

The proofs stop at those functions:
- They don't cover what a route passes to one or does with its answer, or any SQL, and they don't rule out a panic.
- They don't cover which revision a recolored part gets. An index in the database decides that afterwards, and the saved part takes its name, `model` and approvals from the revision that's found. So it's only tested that a repeated repaint gets its approvals back (14), and that a recolored part never gets those of a different design (2, 3). The database checks some of that, as below.
- They don't say how long it takes to decide whether a comment on a join is open. It's a search, which is quick in every history that was tried, including one with 2^200 ways to each side. But someone could contrive hundreds of repaints and resolutions that make one car too slow to show. Resolving the comment on that car ends that.
- They take it as given which spellings are one finish's name.
- They follow a part only through `based_on` and picks. A copy that's sent afresh, or a part that's taken out and put back in a later version, has none of its comments or credit.

### Checked by the database at each commit
Whichever program writes to it, the database refuses:
- Two parts in one position, two finishes under one name in the very same spelling, or an incomplete combination (1, 4).
- Updating or deleting any row of a project or a proposal, or adding a part, a finish or a surface to a proposal that's already saved (7). That goes by the proposal's `created_at`, so an import that keeps old dates has to turn off the three `_comes_with_proposal` rules.
- A proposal that shares a revision with another, unless it has the same surfaces, materials, colors and textures for it as an older one (8). That has to be the one that it took the part from. Or, if it's a combination, it may be the combination that first had that revision, as long as both picked the same part. The database doesn't check that this revision has the picked part's name and `model`. Proposals from before this check was added weren't checked again.
- Deleting or changing an approval, a comment or a resolution, apart from withdrawing an approval once (3, 5).
- Anything over one of a project's quotas.
- A stored token for the first admin.

### Only tested
The rest is only tested: reading requests, including the spelling of finishes' names and what counts as blank; checking a new project's layout; each account's share of the quotas (9), which the server counts in the project's turn; that work in one project doesn't fail or hold up another's (16); saving and loading; which resolutions are recorded; a refusal's message and details; finding an earlier repaint, and giving the part its revision and nothing else (14); putting replies together, including whether a designer's proposal is complete; that a preview shows what saving would, and changes nothing (11); tokens; and which role may use each route.

The tests run the real server against a plain model of the spec. Its generated reviews have optional parts, incomplete proposals, parts with one or two finishes, names in several spellings, bases, and up to four finish choices that may meet each other or borrow from any proposal. Others keep repainting and reshaping the same parts, among approvals, comments and resolutions. Each of its combinations is previewed first, and the two replies are compared byte for byte, apart from what a preview leaves out. Each Unicode character is tried in a finish's name, and in capitals and small letters, including Turkish ones. Other tests have callers at the same time, in one project and in two, crashes and lost replies during a combination, and a search for any request that gets a 500. test/largest.py runs the largest car. slow/full_project.py runs a project at its quotas, and takes about three minutes. slow/many_repaints.py runs a project that's full of repaints, and takes about one. slow/crowded.py saves large combinations while another project is busy, and takes about two. To run any of those, copy it into test/.
