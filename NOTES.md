# Notes

## Rules that must always hold
1. A combined car has exactly one part in each required position, and it's the part that I picked, by hand or by starting from a base.
2. A join is shown as approved only if an engineer approved these very two revisions together. Every other join is listed as unchecked.
3. My approval never stands for something that I didn't see, and once it's withdrawn it stands nowhere.
4. Two different finishes never get into a new proposal under names that differ only in case, spacing between or around words, or invisible characters. No finish is renamed or replaced unless the director said so.
5. My open comment stays with its part or join, wherever that goes, until it's resolved for that revision, or for an earlier one on each way to it.
6. Whoever designed a part is credited wherever it's used, and nobody else is.
7. Making a new proposal never changes the ones that it draws on.
8. A revision has the same materials and finishes in every proposal that has it, whatever they're called there.
9. No account can add more than half of any of a project's quotas.
10. Every saved proposal still opens, with the revisions, approvals and comments that it had.
11. A preview tells me just what saving the same request at that moment would, and changes nothing.
12. Starting from a base gives the same parts, finishes, credits, approvals and comments as picking each of those parts by hand.
13. A part's finish is replaced only where I asked, and by the very finish that I named.
14. Making the same repaint again never asks an engineer to approve it again.
15. A repeated repaint never hides a comment that's open on that part in the combination that first made it.
16. Other people's work in another project never makes my combination fail.

## Other rules that a user would notice
- A project or a proposal never changes and is never deleted. To revise a proposal, send all of it again with `based_on`. Any designer may build on any proposal of the project.
- One server is one studio, and everyone with an account reads everything, including their rivals' proposals.
- A part is the same part only when it was picked in a combination, or is in the same position of the proposal that a version is `based_on`. That covers all of its revisions, so a green roof that's painted red and then green again has its green revision back. Rules 5, 6 and 14 hold in that sense. So a designer who sends a copy without `based_on`, or takes a part out and puts it back in a later version, gets its only credit and sheds its open comments, though it needs approving again.
- In a new version, whatever is in a position is the next revision of the base's part there, however different it is, so it has that part's designers and open comments. Going back to an earlier design is a new revision too.
- A part's `model` is a reference to geometry that's kept elsewhere, and the service can't see if that changes. So it should name a fixed version.
- A designer's proposal may be incomplete, and still lend its parts. A combination has to be complete, and has an optional part only if that's picked.
- A combination may be `based_on` any proposal of the project. Each part of that base counts as picked from it, unless its position is in `picks` or `leave_out`. So its `source_id` is the base, even if that's a combination, and a choice about its finish has to name the base.
- `picks` and `leave_out` may each be omitted, with or without a base. Between them they name a position at most once, and only the project's. Leaving out an optional position that's empty does nothing, and leaving out a required one gets 422 `missing_part`. The base has to be in the project even if it supplies no part.
- A combination that has a base is shown with `based_on` and `changed_positions`, which lists, sorted, each position whose revision isn't the base's, or that only one of the two fills. So a renamed finish changes no position. A designer's version is shown with neither.
- A new finish makes a new revision, so the part and its joins have to be approved again, unless it's a repeated repaint. A new name for the same finish doesn't.
- A repaint is repeated when a combination recolors a part, and an earlier combination recolored the same part to the same result: the same name, `model`, surfaces and materials, with the same color and texture on each surface. The part then takes the revision that it got there, whoever picked it from wherever, and whatever the finishes are called. If an older build gave that repaint several revisions, it takes the oldest combination's, even if only another was approved.
- Only a combination's repaint is repeated, and only by a combination. So the first time that a director paints a part in a color that a designer once gave it, even its original one, that's a new revision.
- A repeated repaint has the `source_id` and designers of the part that was picked, as any repaint does. For comments it follows both that part and the one in the combination that first made the repaint, and so does whatever is made from it. A comment is open if it's open by either way, even if it was resolved along the other.
- Each side of a join may go either way. So a comment on a join that was resolved along both can still be open, if no one resolution lies on both the way that one side takes and the way that the other does.
- A single part's surroundings are its own materials and finishes, and any other parts that the engineer lists in `depends_on`. A new neighbor alone doesn't end its approval, since the join's approval covers that, and an approval can't depend on a position staying empty.
- A join with an empty side isn't listed. Approving a join doesn't approve its parts, and approving both parts doesn't approve the join.
- One engineer's approval is enough, and each engineer can have one approval of the same thing with the same `depends_on`.
- Approvals and comments belong to revisions. One that's added later shows in every proposal that it applies to, or that dropped it, including older ones.
- An open comment outlives a change to its part, and is marked as outdated.
- If a repaint takes a part back to the revision that a comment was made on, a resolution for a revision in between no longer counts there. Likewise, a resolution for a revision that the part only had before the comment's doesn't count.
- A resolution counts for the revisions of the proposal that it's made on, whether or not the comment is open there. Another for the same revisions adds nothing, and uses no quota. It gets 404 on a car that the comment never reached, even if a later car with the same revisions lists it.
- A comment on a join is dropped if only one side comes along. It's listed as dropped only if it's open in a proposal that a part was picked from, and not if it's only open in the combination that first made a repaint.
- A finish is a color and a texture, and textures are compared exactly. Finishes' names are kept in lower case, without invisible characters (Unicode's default ignorable ones, and control characters that aren't spaces), and with one plain space between words and none at their ends. U+2800 is a space. I, i, İ, ı and an i with a combining dot above are all kept as "i", also under another accent. So "Deep Blue" and "deep  blue " are one name. The limit of 100 characters applies to that form too, in which "ß" is "ss". A longer name that's already saved can be sent in a director's choice, but a designer's new version has to shorten it, which keeps the revision.
- A name that an older build saved keeps its spelling, also in a combination that picks it, and a clash lists it that way. But it's compared as any other is, and a choice can name it as it's shown. If a proposal has one finish under two such spellings, a choice covers both, and a designer's new version lists the name once.
- If the parts that are picked from one saved proposal have two different finishes under what's now one name, the combination gets 409 `finish_clash`, which no choice can settle. Its message says that a designer's new version has to rename one, which keeps the revisions.
- The same finish may have two names. A finish that no part uses isn't kept, so it can't clash.
- A choice has to be about a finish of a picked part, and covers every part that's picked from that proposal. Otherwise it gets 422 `unused_finish`, with that proposal as `details.proposal_id`.
- `use_from` may name any proposal of the project, and gets 422 `unknown_proposal` for any other. It means the finish that the parts picked from that proposal have under that name, or else the one that its other parts were saved with. If there's none, that's 422 `unused_finish`, which says that the lender has no finish of that name, and has the lender as `details.proposal_id`. If an old proposal has two different ones there, that's 409 `finish_clash`, which lists where it uses them, and asks for a designer's new version. A clash under another of its names doesn't stop it lending.
- Lending a finish earns no credit, and brings no approvals or comments.
- Anyone with an account may preview a combination. The reply has no `id`, `author_id` or `created_at`, no `title` unless one was sent (null counts as not sent), and no `revision` for a part that would get a new one. A preview is refused for its content just as saving is, but counts toward no quota or share, and works when those are used up.
- A director who recolors a part isn't credited as its designer. They're the combination's author.
- An account has one role, for good. To shut someone out, replace their token. Their approvals stand until they're withdrawn, and any tokens that they handed out as an admin work until those are replaced.
- The first admin's only token is `ADMIN_TOKEN`, so asking the service to replace it gets 409.
- A project has up to 50 positions and 200 joins, and a part has 1 to 20 surfaces. A name has up to 100 characters, a model 500 and a comment 2,000.
- A name, title, material, texture, `model` or comment that has only spaces and invisible characters gets 400, which names the field. Those are the same characters as for a finish's name. NUL isn't one of them, and text that's to be saved gets 400 if it has one. Blank text that's already saved is still shown, and its part can be picked, but a designer's new version has to fill it in. A choice's name may be invisible only if that proposal has such a finish.
- A project holds up to 1,000 proposals, 10,000 approvals (counting withdrawn ones), 5,000 comments and 20,000 resolutions. Past that, a write gets 409.
- An account's share of a project is 500 proposals (counting combinations), 5,000 approvals (counting withdrawn ones), 2,500 comments and 10,000 resolutions (those that it made, of anyone's comments). Past that, its write gets 409 `share_reached`, even if the project is full too. An account that's over its share keeps what it saved, and can still withdraw its approvals.
- A project's writes take turns. Each copy of the server works on up to four of a project's submissions at once, and as many of its combinations and of its previews. The rest wait, and get 503 if their 30 s run out.
