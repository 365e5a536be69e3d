# Notes
README.md explains the terms, and gives the routes and the limits to know about.

## Rules that must always hold
1. A combined car has exactly one part in each required position, and it's the part that the director picked, by hand or by starting from a base.
2. A join is shown as approved only if an engineer approved these very two revisions together. Every other join is listed as unchecked.
3. An approval never stands for something that its engineer didn't see, and once it's withdrawn it stands nowhere.
4. Two different finishes never get into a new proposal under names that differ only in case, spacing between or around words, or invisible characters.
5. An open comment stays with its part or join, wherever that goes, until it's resolved for that revision, or for an earlier one on each way to it.
6. Whoever designed a part is credited wherever it's used, and nobody else is.
7. Making a new proposal never changes the ones that it draws on.
8. A revision has the same materials and finishes in every proposal that has it, whatever they're called there.
9. No account can add more than half of any of a project's quotas.
10. Every saved proposal still opens, with the revisions, approvals and comments that it had.
11. A preview shows just what saving the same request at that moment would, and changes nothing.
12. Starting from a base gives the same parts, finishes, credits, approvals and comments as picking each of those parts by hand.
13. A finish is renamed or replaced only where the director asked, and is replaced by the very finish that they named.
14. Making the same repaint again never asks an engineer to approve it again.
15. A repeated repaint never hides a comment that's open on that part in the combination that first made it.
16. Other people's work in another project never makes a combination fail.

## Other rules that a user would notice
### Accounts
- One server is one studio, so everyone with an account reads their rivals' proposals too.
- An account has one role, for good. To shut someone out, replace their token. Their approvals stand until they're withdrawn. Asking to replace the first admin's token gets 409.

### Parts and versions
- To revise a proposal, a designer sends all of it again with `based_on`. Any designer may build on any proposal of the project. A designer's proposal may be incomplete, and its parts can still be picked.
- A part is the same part, through all of its revisions, only when it was picked in a combination, or is in the same position of the proposal that a version is `based_on`. Rules 5, 6 and 14 hold in that sense.
- In a new version, whatever is in a position is the next revision of the base's part there, however different it is, so it has that part's designers and open comments. Going back to an earlier design is a new revision too, and doesn't reopen a comment that was resolved in between.
- A part's `model` is a reference to geometry that's kept elsewhere, and the service can't see if that changes. So it should name a fixed version.

### Combinations
- A combination has an optional part only if that's picked. `picks` and `leave_out` may each be omitted, with or without a base. Leaving out an optional position that's empty does nothing, and leaving out a required one gets 422 `missing_part`.
- A base may be any proposal of the project, and has to be in the project even if it supplies no part. Each part that it supplies counts as picked from it. So that part's `source_id` is the base, even if that's a combination, and a choice about its finish has to name the base.
- A preview has no `title` unless one was sent, and null counts as not sent.

### Finishes and their names
- Finishes' names are kept in lower case, without invisible characters, and with one plain space between words and none at their ends. So "Deep Blue" and "deep  blue " are one name. The invisible characters are Unicode's default ignorable ones, and control characters other than spaces and NUL. U+2800 is a space. I, i, İ, ı and an i with a combining dot above are all kept as "i", also under another accent, so "KIRMIZI" and "Kırmızı" are both "kirmizi".
- Textures are compared exactly. The same finish may have two names. A finish that no part uses isn't kept, so it can't clash.
- A choice covers every part that's picked from its proposal. If none of those has the finish, it gets 422 `unused_finish`, with that proposal as `details.proposal_id`.
- A lender needn't supply a part, but one from outside the project gets 422 `unknown_proposal`. If it has no finish of that name, that's 422 `unused_finish`, with a message that says so, and the lender as `details.proposal_id`. Lending earns no credit, and brings no approvals or comments.
- A name that an older build saved is shown in its own spelling, also in a combination or a clash, but is compared as any other is. A choice can name it as it's shown, even if it's now too long or blank. If a proposal has one finish under two such spellings, a choice covers both, and a designer's new version lists the name once.
- An older proposal may have two different finishes under what's now one name. Picking parts that have both, or borrowing that name when none of its picked parts has it, gets 409 `finish_clash`, which lists where they're used. No choice can settle that, so the message asks for a designer's new version that renames one. The proposal can still lend its other finishes.

### Repaints
- A repaint is repeated when an earlier combination recolored the same part to the same result: the same name, `model`, surfaces and materials, with the same color and texture on each surface. It doesn't matter who picked it from where, what color it was before, or what the finishes are called. So a green roof that's painted red and then green again has its green revision back.
- Only a combination's repaint is repeated, and only by a combination. So the first time that a director paints a part in a color that a designer once gave it, even its original one, that's a new revision.
- If an older build gave one repaint several revisions, a repeat takes the oldest combination's, even if only another was approved. That's decided part by part, so a car can get its revisions from several older ones, and need its parts and joins approving again.
- A repaint has the `source_id` and designers of the part that was picked, even if it's repeated. The director is the combination's author, and isn't credited as a designer.
- For comments, a repeated repaint follows both the part that was picked and the one in the combination that first made it, and so does whatever is made from it. That includes comments that come later. The first combination doesn't follow later ones, so two cars with the same revisions can differ in their comments, as well as in their credits.

### Approvals and comments
- Approvals and comments belong to revisions. One that's added later shows in every proposal that it applies to, or that dropped it, including older ones.
- A single part's surroundings are its own materials and finishes, and any other parts that the engineer lists in `depends_on`. A new neighbor alone doesn't end its approval, since the join's approval covers that, and an approval can't depend on a position staying empty.
- A join with an empty side isn't listed. Approving a join doesn't approve its parts, and approving both parts doesn't approve the join.
- One engineer's approval is enough, and each engineer can have one approval of the same thing with the same `depends_on`.
- An open comment outlives a change to its part, and is marked as outdated. It's open if it's open by any way, even if it was resolved along another, or if a repaint takes the part back to the comment's revision after a fix.
- A comment on a join is dropped if only one side comes along. `dropped_comments` goes only by the proposals that parts were picked from, and not by the combination that first made a repaint.
- A resolution counts for the revisions of the proposal that it's made on, whether or not the comment is open there. Another for the same revisions adds nothing, and uses no quota. It gets 404 on a car that the comment never reached, even if a later car with the same revisions lists it.

### Sizes and quotas
- A project has up to 50 positions and 200 joins, and a part has 1 to 20 surfaces. A name has up to 100 characters, a `model` 500 and a comment 2,000. A finish's name also has to fit as it's kept, in which "ß" is "ss".
- A name, title, material, texture, `model` or comment is blank if it has only spaces and invisible characters, and the 400 names its field. Text that's to be saved also gets 400 if it has a NUL. A part that an older build saved with blank text or a longer finish's name can be picked, but a designer's new version has to mend that.
- A project holds up to 1,000 proposals (counting combinations), 10,000 approvals (counting withdrawn ones), 5,000 comments and 20,000 resolutions, and past that a write gets 409. Past its half, an account's write gets 409 `share_reached`, even if the project is full too. A resolution counts against whoever made it. An account that's at or over its share can still preview, and withdraw its approvals.
- A project's writes take turns. Each copy of the server works on up to four of a project's submissions at once, and as many of its combinations and of its previews. The rest wait, and get 503 if their 30 s run out.
