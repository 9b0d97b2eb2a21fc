# Notes

## Open questions about the spec
None.

## Decided questions
SPEC.md is a short brief. The owner has decided these twelve matters of town policy, and that
the cases in REVIEWS.md stand as they are, apart from case 6 (see question 9).

1. **May a phase that's larger than its reserve use it?** Yes, if what's left of the reserve covers
   at least half of the phase. The rest may come from any permits still free, including what the
   single lots left of their reserve.
2. **Who is eligible for a reserve?** The planner says so, for a whole application. A mixed-income
   project is either affordable or not. One builder may file several lots, but every builder's first
   is served before anyone's second.
3. **Is sewer capacity yearly?** Yes. A year's figure is the new flow that its awards may add.
   Neither unused flow nor unused permits carry over.
4. **Who may have a commitment?** Only a project that already has a phase granted. One that can't
   start this year gets waiting credit instead. Credit raises its rank but holds no room for it, so
   a large first phase can keep losing to commitments and reserves. With a cap of 20 and a share of
   50%, a project that starts with one home can renew 10 permits a year for as long as it has
   phases, if no builder limit stops it, and the best project's phase of 12 never fits.
5. **What if a limit is lowered below what was already promised?** If the promises exceed a year's
   cap or sewer capacity, the round is refused, since only the town can choose whose to break. If
   they only exceed the future share or a builder's limit, or cut into a reserve, they stand.
6. **May a worse project win over a better one of the same category?** Only if the better one's
   phase isn't within its builder's limit, or by way of a reserve. If the reserve can't serve the
   better one's phase, a smaller rival draws on it first, and that may leave too little for the
   better one. With a cap of 20, a phase of 15 beats a worse one of 6 if the reserve is 0 or 8, but
   loses to it if the reserve is 7.
7. **Does a reserve hold sewer too?** In a future year, yes. A commitment that needs sewer must
   leave free the other categories' unused reserves, times the year's sewer capacity, divided by its
   cap and rounded up. Promises that have already cut into that sewer stand. In the round's own
   year, single lots are served first, and then affordable projects.
8. **When is waiting credit spent?** Once every phase of the project has a year. Until then the
   project keeps it, and gains more only when it's passed over.
9. **Are the planner's slips in past years and in names caught?** An application whose phases are
   all granted for years before the round's is refused as already finished. Other past years are
   believed. Any run of white space inside a name counts as one space, and I, i, İ and ı count as
   one letter (rule 20). Other names that only look alike are different, for projects and builders.
10. **Who gets held sewer that an affordable commitment turns out not to need?** The projects below
    it in that pass, and then those that were refused, in a second pass by rank. So a general
    project that ranks below it can take the room ahead of a better one that was refused.
11. **May a postponed phase have room that no other commitment could?** No. Rules 3, 4, 12 and 15
    cover every commitment, so a move is refused if it goes beyond the new year's share or its
    builder's limit, or takes the permits or the sewer that are held for another category. `plan`
    would let such a promise stand, but question 5 allows that for limits that were lowered
    afterward.
12. **May a single lot be postponed to a year in which its builder already has one?** No. That
    year's other builders may not have applied yet, so it could take the room of their first lots
    (rule 17). So a builder can't move two lots to the same year.

## Rules that must always hold
1. No year's awards exceed its permit cap or its sewer capacity.
2. A phase is granted whole, and never for an earlier year than the phase it depends on.
3. Reserved permits open to other projects only after every eligible applicant has been considered.
   So a future year's reserves never open.
4. Neither a round nor a postponement commits a future year beyond the share that the town allows.
5. A promise is kept: a phase that has been granted keeps its year, unless the planner postpones it.
6. Nobody is left waiting while this year still has room for their next phase.
7. A project that's passed over keeps its application and gains waiting credit.
8. Each stage serves the projects in the order of their rank.
9. A project that has started gets the earliest future year that has room, and in which the phase is
   within its builder's limit. No other project gets one. Only postponing chooses a later year.
10. A plan shows each phase of this year or later, or still waiting, exactly once. The next round
    has each unfinished project exactly once, and no other.
11. A round is refused only for a mistake in it, or for promises that exceed a limit.
12. No commitment takes sewer that a future year holds for another category's reserve.
13. If a ready phase misses this year though its unused reserve covers at least half of it, it
    wouldn't have fitted even with this round's awards to general projects taken back.
14. A project never loses credit while one of its phases has no year.
15. No commitment takes a builder's general permits past that year's limit, unless it's the
    builder's only general phase there.
16. If a ready phase misses this year though it's within the limit, it wouldn't have fitted even
    with the leftover awards taken back.
17. No builder is awarded a second single lot while another builder's first, which would have fitted
    in its place, waits.
18. Postponing changes that one phase's year, and nothing else in the round.
19. A refused move prints no round.
20. Two names that differ only in case, in the four forms of i, in white space at either end, or in
    the length and kind of a run of white space inside, are the same name wherever names are
    compared.
21. `next` and `postpone` keep every name exactly as it was entered.

## Other rules
- A project is passed over if it has a phase waiting and no permits for this year or a later one.
- A project may get several phases in one year, even one that depends on another of them.
- A commitment is never moved up, even if an earlier year turns out to have room.
- An eligible project's permits count against its reserve first, including those promised earlier.
- An eligible phase that its reserve can't half cover competes by rank once the reserves are open.
- If promises leave a year too little for both reserves, single lots go first in that year's round.
  Until then, an affordable project's commitment has to spare all of the single lots' reserve.
- The future share rounds down, and counts the commitments of earlier rounds.
- A future year's free permits include its unused reserves and the part that may not be committed.
- A waiting phase's reason is about this year, and is the first that applies: its dependency, its
  size against the year's cap and sewer capacity, its builder's limit, the permits left, the sewer
  left. The builder's limit is judged with all of the year's awards, leftovers included.
- A project that names no builder is held to the builder limit too, and can wait for that reason.
- A builder's first single lot in a year is one that it was promised, or else the best that it gets.
- Waiting credit belongs to the project, and not to its builder.
- A single lot is one phase of one home.
- A dot above an i is ignored even if it's repeated, or the letter has a mark below, since İ is the
  same as I there too. A dot that follows another accent above the letter still counts.
- A builder has nothing to do with a project of the same name.
- A round is refused if a year's reserves exceed its cap, or if a promise is ahead of its dependency
  or beyond the last year that has limits. Years run from 1 to 9999.
- Limits are never made up, so the next round can't be planned until its year has some.
- A round that's refused can't be mended by postponing, even out of an overcommitted year.
- A PHASE or YEAR that isn't a whole number, or doesn't fit in 64 bits, is a wrong command line.
  Any other, such as 0 or 10000, is a refused move.
