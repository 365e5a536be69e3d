# Reviews

## 2027-01-09, at 0c1484a
I found no wrong answer, lost data or panic. There's one bug, which takes a very large project.

### Bug: a repaint that takes 3 s gets 503 after 30 s while proposals are saved in another project
**Input.** A project has 50 required positions. Its car A has 20 surfaces on each part, `s00` to `s19`, in the finishes `f0` to `f19`. About 900 combinations are `based_on` A, and differ only in the colors that they borrow for `f18` and `f19`. (I sent about 400, and copied 500 in SQL, as slow/many_repaints.py does.) One director saves one more, in a new pair of colors. Meanwhile one designer submits a four-part proposal every 2 s, to another project.

**Right answer.** 201, in seconds. The request is valid, the project is within every limit and quota, and the designer touches nothing in it. With nobody else writing it takes 2.5 to 4 s, and the build before the last ticket (5d559e7) takes 0.1 s on that data.

**What it did.** Six tries out of six got 503 "it can't be done now", after 26 to 30 s, before and after `analyze`. Nothing was saved. With a submission every 10 s, the saves succeed.

It also shows with no SQL copying. At about 400 repaints, a submission each second to another project takes a save from 1.5 s to 8 s. When eight new repaints are sent at a time, 2 of 16 got 503 at about 240 repaints, and 3 of 16 at about 370. With a four-part car, 32 at a time all succeeded within 1.1 s.

### For the owner to decide
README.md, NOTES.md or the last closing note names each of these gaps. I tried each, and it could hurt a user.
1. **A designer can shed open comments and take a part's credit, with no warning.** Ann's roof has an open comment. Bo sends a version without the roof, and then one with the very same roof. He's now its only designer, and the comment is in neither `open_comments` nor `dropped_comments`. A copy without `based_on` does the same for the whole car. The parts do need approving again.
2. **A repaint from before the last ticket can need approving again, despite rule 14.** If an older build saved G and H, and only H was approved, the green request lists three parts and three joins. It can happen even if G was approved, since "the oldest" is taken part by part. An older F had Ann's front and spoiler in that green, with Cy's roof. The green request then got F's front and spoiler with G's roof, and listed two parts and two joins that Eve had approved in G. That follows the ticket's words.
3. **A copy of the previous build loses comments and credit for good.** It still starts on the migrated database. Bo's white version, with a comment on its roof, was painted G's green by this build. The previous build showed that car without Bo or the open comment, and a combination that it based on the car lacks both in this build too. README.md doesn't say to stop old copies.
4. **Painting a part back to its designer's color needs approving again.** Ann's navy A was fully approved. G in A's navy lists three parts and three joins.
5. **A part that's approved with nothing beside it stays approved when a neighbor is added.** An engineer can't approve a roof only for a car with no spoiler (422 `empty_position`). The new join is listed as unchecked.
6. **A wholly different part in a new version credits the base's designer.** Bo replaced all four of Ann's parts, and she's credited for each.
7. **Two directors can fill a project for good.** After that, every proposal gets 409, and only previews work.
8. **Some names that look alike don't clash.** "Deep Blue" is accepted beside itself with a Cyrillic "е", with a Braille blank (U+2800) for its space, or with a control character (U+0001, U+007F) at its end. The finishes are kept apart. A title or a comment may be just U+2800 or U+0001.

### What I tried
- 150 random projects against a model of my own, with about 5,000 saved combinations and 5,000 repeated repaints of a part. They had versions, renames, lenders, approvals, withdrawals, comments and resolutions, and text such as `NULL`, quotes, braces and emoji. Each combination was previewed first. Everything agreed.
- By hand: green, red and green again, with comments on parts and joins that were resolved at each step.
- Strangers and wrong roles, another project's ids, ids out of range, NULs, and repeats with one `Idempotency-Key`, also 32 at once.
- Up to 32 callers at once on repaints, approvals, comments and resolutions. Four `kill -9`s during 300 retried repaints lost none and doubled none.
- Data from the first build and the previous one, including old names of finishes. It opens unchanged.
- The largest car, borrowing 1,000 finishes from 997 proposals that have 1,000 each. That takes about 6 s.

## 2027-01-09, a second review, at c6e8666
The code is as it was above. I found one new bug, which is in Turkish and Azerbaijani names, and a second way to reach the 503 above. I found no lost data or panic.

### Bug: two finishes whose Turkish names differ only in case get into one car
**Input.** A project requires front and roof. Ann's A has both in "KIRMIZI" (red), #ff0000. Bo's B has both in "Kırmızı", which is the same word, #800000. A director saves `based_on` A, with the roof picked from B, and no finish choices.

**Right answer.** 409 `finish_clash`, as "RED" and "Red" get. Rule 4 forbids two finishes "under names that differ only in case", and README.md says that such names are one name. Neither makes an exception for a language.

**What it did.** 201 with no warning, and the car has both reds, as "kirmizi" and "kırmızı". With "GRİ" and "Gri" (gray) it has "gri̇" and "gri", which differ by a combining dot (U+0307) on the i, and can look the same. The director can't match the two either: `use_from` A for B's "Kırmızı" gets 422 `unused_finish`. A submission that lists "KIRMIZI" and has a surface in "Kırmızı" gets 422 `unknown_finish`. No surface got a wrong color. If the owner doesn't want Turkish names covered, rule 4 and README.md should say so.

### The 503 above also happens in a project with few repaints
**Input.** A project has 980 proposals of the largest car, each with the same 1,000 finish names, of 100 Cyrillic characters. A combination is `based_on` one, and borrows 400 finishes from 400 of the others. The project has only about ten combinations. Meanwhile a designer submits a two-part proposal every 2 s, to another project.

**Right answer.** 201, which it gets in 4.5 s when nobody else is writing.

**What it did.** Three tries out of three got 503 after 30 s. With 100 lenders it takes 0.9 s alone, and succeeded each time. So try this input too when the first is mended.

### For the owner to decide
These go on from the list above. NOTES.md names each, and I tried each.

9. **A repeated repaint can bring a part's approvals without its open comment.** Bo's version of A changes the roof's `model`, and Eve comments "The weld cracks." It's painted green as G, and approved, with the comment still open. Cy sends the same change, also `based_on` A, and that's painted green as K. K has G's very revisions and nothing unchecked, but the comment is neither open nor dropped, and Cy is credited in place of Bo. Unlike in gap 1, no engineer has to look again. It needs no rival, either: comment on Ann's white version, and then paint that and her navy one green.
10. **Undoing a fix doesn't reopen its comment.** Eve comments on A's roof, and the comment is open in the approved green G too. Ann's version changes the `model`, and Eve resolves it there. Ann's next version goes back to the faulty `model`, and has no open comment. Painted green, it has G's revisions and approvals, nothing unchecked and no comment, while G still shows it. If the comment was made on G instead, it does reopen.
11. **An admin can approve in an engineer's name, even after being shut out.** A second admin replaced Eve's token and kept the new one. His own was then replaced. He could still approve a roof, which is shown as Eve's approval, despite rule 3. Her only sign is that her old token gets 401.

### What I tried
- Three copies of the server, started at once on an empty schema. Twelve callers spread 360 repaints, approvals and comments over them, and retried under their keys, while about 170 database connections were cut. Nothing was lost or doubled, and each of 30 colors had one set of revisions. Six replies were 500 after the save, and their retries got the saved car. A replaced token stopped at every copy.
- `pg_dump` and `pg_restore`. All 360 cars, the tokens, a stored key and a repeated repaint were as before, and deleting a comment was still refused.
- Misspelled, repeated and null fields, two actions in one choice, broken UTF-8, a million `leave_out`s, bad `limit` and `after`, and one key from two accounts. Also Greek, German, full-width and decomposed names, and README.md's example.
- 1,200 projects in a database with two million surfaces. A 12-part car's requests took up to 0.02 s, before and after `analyze`. A page of 100 of the largest layouts took 0.03 s.
- A history of 940 versions of 50 parts, with 9,800 approvals, 4,800 comments and 19,200 resolutions, most of the reviews copied in SQL. Showing a car took under 1 s. Sixteen readers, resolvers or commenters at once all succeeded, as did eight directors.
- Saving 12-part and 50-part cars while four callers submitted without a pause. Each took under 0.5 s. With nobody else writing, borrowing from 979 of the lenders above takes 11 to 17 s.
