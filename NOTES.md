# Notes

## Open questions about the spec
None. SPEC.md is a short brief, and its owner has decided the matters of town policy that it left
open. README.md gives most of those, and the rest are here.

## Rules that must always hold
1. No year's awards exceed its permit cap or its sewer capacity.
2. A phase is granted whole, and never for an earlier year than the phase it depends on.
3. A promise keeps its year unless the planner postpones it. That changes the one phase's year, and
   nothing else in the round.
4. Reserved permits open to other projects only after every eligible applicant has been considered.
   So a ready phase never loses this year's room to general projects while its unused reserve covers
   at least half of it.
5. Each stage serves the projects by rank. A better phase loses this year's room to a worse one of
   its category only if it isn't within its builder's limit, or its reserve can't half cover it.
6. A ready phase that's within its builder's limit never loses this year's room to the leftovers,
   and one builder's first single lot never loses it to another's second.
7. No phase is left waiting while this year has room for it and it's ready. A project that has
   started gets the earliest future year that has room on a commitment's terms, and no other project
   gets one. Only postponing chooses a later year.
8. Every commitment, whether a round makes it or the planner postpones a phase, keeps to the same
   terms. It leaves its year within the future share, takes neither the permits nor the sewer that
   are held for another category's reserve, and is within its builder's limit. So a future year's
   reserves never open.
9. A project that's passed over gains waiting credit, and no project loses credit while one of its
   phases has no year.
10. A plan shows each phase of this year or later, or still waiting, exactly once. The next round
    has each unfinished project exactly once, and no other.
11. A round is refused only for a mistake in it, or for promises that exceed a year's cap or sewer
    capacity. A refused move prints no round.
12. Names are compared by one rule everywhere, which README.md gives, and `next` and `postpone` keep
    each exactly as it was entered.

## Other rules
**Years and commitments**
- Neither unused permits nor unused sewer carry over to the next year.
- A project may get several phases in one year, even one that depends on another of them.
- The future share rounds down, and counts the commitments of earlier rounds. It goes by rank, so a
  general project can use it up ahead of an affordable one whose reserve is untouched.
- A commitment is never moved up, even if an earlier year turns out to have room. So listing more
  years of limits can make a project finish later.
- Held sewer that an affordable commitment doesn't need goes to the projects below it, and only then
  to those that were refused. So a worse general project can take it ahead of a better one.
- A future year's free permits include its unused reserves and the part that may not be committed.

**Reserves**
- A whole application is eligible or it isn't, even if it's for a mixed-income project.
- An eligible project's permits count against its reserve first, including those promised earlier.
- If promises leave a year too little for both reserves, single lots go first in that year's round.
  Until then, an affordable project's commitment has to spare all of the single lots' reserve.
- A single lot is one phase of one home. Its sewer figure is believed, even if it takes the year's.

**Credit**
- Credit raises a project's rank but saves no room for it, so a large first phase can keep losing to
  commitments and reserves. With a cap of 20 and a future share of 50%, a project that has started
  can renew 10 permits a year, if no builder limit stops it, and a better phase of 12 never fits.
- A phase that's too large ever to fit still earns its project credit, or lets it keep what it has.
- Credit belongs to the project, and not to its builder.

**Builders and names**
- A project that names no builder is subject to the builder limit too, and can wait for that reason.
- A builder's first single lot in a year is one that it was promised, or else the best that it gets.
- A builder has nothing to do with a project of the same name.
- A dot above an i is ignored even if it's repeated, or the letter has a mark below, since İ is the
  same as I there too. A dot that follows another accent above the letter still counts.

**Refusals**
- A round is refused if a year's reserves exceed its cap, or if a promise is ahead of its dependency
  or beyond the last year that has limits. Years run from 1 to 9999.
- A refusal names one mistake. The limits come first, then the applications in the order they were
  filed, and then the earliest year that's overcommitted.
- Limits are never made up, so the next round can't be planned until its year has some.
- A round that's refused can't be mended by postponing, even out of an overcommitted year.
- A move that lacks room names the first of these: permits, sewer, the future share, reserved
  permits, held sewer, its builder's limit.
- A PHASE or YEAR that isn't a whole number, or doesn't fit in 64 bits, is a wrong command line.
  Any other that can't be used, such as 0 or 10000, is a refused move.
