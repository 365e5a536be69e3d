# Notes

## Open questions about the spec
- **What are a single part's "surroundings"?** Here, its own materials and finishes, and any other parts that the engineer lists in `depends_on`. A new neighbor alone doesn't end a part's approval, since the join's approval is what covers that.
- **Does a new finish make a new revision?** Here it does, so the part and its joins have to be approved again. A new name for the same finish doesn't.
- **Does an open comment outlive a change to its part?** Here it does, marked as outdated, since a change needn't have answered it.
- **May rivals see each other's proposals?** Here everyone with an account reads everything. One server is one studio.

## Rules that must always hold
1. A combined car has exactly one part in each required position, and it's the part that I picked.
2. A join is shown as approved only if an engineer approved these very two revisions together. Every other join is listed as unchecked.
3. My approval never stands for something that I didn't see, and once it's withdrawn it stands nowhere.
4. Two different finishes never share a name in one proposal, and no finish is renamed or replaced unless the director said so.
5. My open comment stays with its part or join, wherever that goes, until it's resolved for that revision or an earlier one.
6. Whoever designed a part is credited wherever it's used, and nobody else is.
7. Making a new proposal never changes the ones that it draws on.
