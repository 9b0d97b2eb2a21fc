# Reviews

## 2027-01-09, at b2d5d20
**No bug found.** I read the code and its claims, and tried the built program on:
- Some 19,000 random rounds, in runs of up to five years with moves between them, against a separate
  model written for this review. Every award, free capacity and next round agreed, and so did some
  31,000 moves, of which 1,246 were made.
- Files that were cut short, doubled, linked or not UTF-8, and repeated, misspelled, null or
  fractional fields. Names with accents, line breaks, control codes or a leading dash. The largest
  numbers, the year 9999, odd PHASEs and YEARs, a full disk, and each command piped into itself.
- 300,000 tied lots of one builder, a project of 300,000 phases, and 7,973 years of limits. Each
  command took under 2 s, and at most about 400 MB.
- README.md's examples, including the library's.

### For the owner to decide
None of these breaks a written rule, but each could hurt someone. Unless a case says otherwise, the
round is for 2027, each year has 20 permits and 6,000 of sewer, each home needs 100, and the future
share is 100%.

1. **Postponing can cost another project an award that a plan has already shown.** Mill is promised
   12 homes for 2027. Birch (score 50) asks for 15, and Cedar (40) for 8. `plan` grants Cedar. After
   Mill's phase is postponed to 2028, it grants Birch, and Cedar waits. Nothing warns of this, and
   `next` would drop Cedar's award too. Commitments can be lost as well, as Orchard Hill's is in
   README.md's example. Is a phase ever postponed after the plan is announced? If so, the announced
   years have to be entered as `granted` first.
2. **Some promises can't be postponed, even to an empty year.** With a share of 50%, Mill's 12 homes
   are refused for an empty 2028, as they would be for any year like it. A lot promised for 2027 is
   refused for 2028 if its builder has another there, though 3 of that year's 4 reserved permits are
   free. The ticket names neither refusal. These are the two open questions in NOTES.md.
3. **Postponing can't mend an overcommitted year.** Two promises of 12 for 2027 are refused, and so
   is moving one of them to an empty 2028. The ticket asks for this, but it leaves the planner
   editing by hand just when a cap has been lowered.
4. **`postpone round.json … > round.json` loses the round.** The shell empties the file, and the
   command then says that it's empty. README.md warns of it, but a command that edits a round
   invites it. Should it be able to write the file safely?
5. **A mistyped past year loses a promise without warning** (NOTES.md, question 9). Mill has 12
   homes granted for 2026, meant as 2027, and a phase waiting. Birch gets all 20 of 2027's permits.
6. **A doubled space gets around the builder limit.** With a limit of 10, projects of 10 homes from
   "Acme Homes" and "Acme  Homes" take the whole year, and a third builder waits. With one spelling,
   the third gets 10. Question 9 accepts such names for projects, but doesn't mention builders.
7. **The best project can wait for years behind the worst** (question 4). With a share of 50%, a
   project with a score of 1 renewed 10 permits a year. One with a score of 99 and a phase of 12
   waited from 2028 until 2032, when the other had run out of phases.
8. **A reserve's held sewer may be too little to use it** (question 7). 2028 reserves 10 affordable
   permits, and a general commitment takes 3,000 of its sewer. An affordable phase of 10 that needs
   3,200 then waits, and the reserve goes unused.
