# Reviews
Each review describes the program as it was then. The bug in Turkish names and case 6 have since
been fixed, and the owner has decided that the other fourteen cases stand. NOTES.md has today's
rules.

## 2027-01-09, at b2d5d20
**No bug found.** I read the code and its claims, and tried the built program on:
- Some 19,000 random rounds, in runs of up to five years with moves between them, against a separate
  model written for this review. Every award, free capacity and next round agreed, and so did some
  31,000 moves, of which 1,246 were made.
- Files that were cut short, doubled, linked or not UTF-8, and repeated, misspelled, null or
  fractional fields. Names with accents, line breaks, control codes or a leading dash. The largest
  numbers, the year 9999, odd PHASEs and YEARs, a full disk, and each command piped into itself.
- 300,000 tied lots of one builder, a project of 300,000 phases, and 7,973 years of limits. Each
  command took under 2 s, and at most about 400 MB.
- README.md's examples, including the library's.

### For the owner to decide
None of these breaks a written rule, but each could hurt someone. Unless a case says otherwise, the
round is for 2027, each year has 20 permits and 6,000 of sewer, each home needs 100, and the future
share is 100%.

1. **Postponing can cost another project an award that a plan has already shown.** Mill is promised
   12 homes for 2027. Birch (score 50) asks for 15, and Cedar (40) for 8. `plan` grants Cedar. After
   Mill's phase is postponed to 2028, it grants Birch, and Cedar waits. Nothing warns of this, and
   `next` would drop Cedar's award too. Commitments can be lost as well, as Orchard Hill's is in
   README.md's example. Is a phase ever postponed after the plan is announced? If so, the announced
   years have to be entered as `granted` first.
2. **Some promises can't be postponed, even to an empty year.** With a share of 50%, Mill's 12 homes
   are refused for an empty 2028, as they would be for any year like it. A lot promised for 2027 is
   refused for 2028 if its builder has another there, though 3 of that year's 4 reserved permits are
   free. The ticket names neither refusal. These are the two open questions in NOTES.md.
3. **Postponing can't mend an overcommitted year.** Two promises of 12 for 2027 are refused, and so
   is moving one of them to an empty 2028. The ticket asks for this, but it leaves the planner
   editing by hand just when a cap has been lowered.
4. **`postpone round.json … > round.json` loses the round.** The shell empties the file, and the
   command then says that it's empty. README.md warns of it, but a command that edits a round
   invites it. Should it be able to write the file safely?
5. **A mistyped past year loses a promise without warning** (NOTES.md, question 9). Mill has 12
   homes granted for 2026, meant as 2027, and a phase waiting. Birch gets all 20 of 2027's permits.
6. **A doubled space gets around the builder limit.** With a limit of 10, projects of 10 homes from
   "Acme Homes" and "Acme  Homes" take the whole year, and a third builder waits. With one spelling,
   the third gets 10. Question 9 accepts such names for projects, but doesn't mention builders.
7. **The best project can wait for years behind the worst** (question 4). With a share of 50%, a
   project with a score of 1 renewed 10 permits a year. One with a score of 99 and a phase of 12
   waited from 2028 until 2032, when the other had run out of phases.
8. **A reserve's held sewer may be too little to use it** (question 7). 2028 reserves 10 affordable
   permits, and a general commitment takes 3,000 of its sewer. An affordable phase of 10 that needs
   3,200 then waits, and the reserve goes unused.

## 2027-01-09, at 7713e36
**One small bug, in comparing names.** This review looked where the one above didn't. I read the
code and the claims on awards, postponing and the next round, and tried the built program on:
- The plans in the 15 cases of the two earlier tickets, on reserves and on builders.
- 3,000 random rounds, each against altered copies of itself. No award changed when untied projects
  were shuffled, sewer was in a far smaller unit, a project that can't fit was added, or the plan's
  years were entered as promises. With those entered, none of 1,879 moves cost another phase its
  year, so that's a sound way around case 1 above. In 953, two moves gave the same round as one.
- Every cell of those rounds' text tables, against the JSON.
- Capitals and spaces in other alphabets, wide and right-to-left names, and projects named `help`,
  `-` or `--json`. Files with a byte-order mark, CRLF, UTF-16 or very deep nesting. Named pipes,
  input that stalls, closed streams and a limit on file size.
- 50,000 projects over 100 years, and names that are very long or full of accents. Each command took
  under a second.

In the cases below, unless one says otherwise, the round is for 2027, each year has 20 permits and
6,000 of sewer, each home needs 100, the future share is 100% and the waiting credit is 5.

### Bug: a Turkish name in capitals counts as a different name
**Input.** Save this as round.json, and run `tmp/main plan round.json`. The first builder has a
dotless ı (U+0131), whose capital is I.

    {"year": 2027, "future_percent": 100, "waiting_credit": 5,
     "limits": [{"year": 2027, "permits": 20, "sewer": 6000, "builder_limit": 10}],
     "applications": [
      {"name": "North", "builder": "Yılmaz Homes", "score": 90, "phases": [{"homes": 10, "sewer": 1000}]},
      {"name": "South", "builder": "YILMAZ HOMES", "score": 80, "phases": [{"homes": 10, "sewer": 1000}]},
      {"name": "Birch", "score": 50, "phases": [{"homes": 10, "sewer": 1000}]}]}

**The right answer.** North and Birch are granted, and South waits because its builder has its
share. NOTES.md says that names which differ only in case are the same name, for builders too. That
is the answer for "Yilmaz Homes" with a dotted i, and "Großmann" matches "GROSSMANN".

**What it did.** It listed two builders, granted North and South, and left Birch waiting, with no
warning. "İpek" and "ipek" are two builders as well. Likewise, a round may have both "Yılmaz Court"
and "YILMAZ COURT" as projects, and if it has only the first, `postpone` can't find it by the second.

Only the Turkish ı and İ did this among the letters that I tried, though Greek capitals that drop an
accent ("Οδός", "ΟΔΟΣ") don't match either. If the owner accepts it, NOTES.md should give the
exception.

### More for the owner to decide
Each follows a written rule, but could hurt someone. The numbers go on from the list above.

9. **Listing more years of limits can set the best project back**, since a commitment is never moved
   up. The share is 50%. Hill (score 90) has phases of 20, 10, 10 and 10, and Low (10) asks for 10.
   If each round lists two years, Hill gets all of 2028 and finishes in 2029. If each lists four,
   Hill is held to 10 a year until 2030, and Low gets the rest of 2028. Without Low, those 10
   permits go unused while Hill's next phase is ready.
10. **A phase that can never fit earns credit, and keeps it** (question 8). Giant (40) asks for 21
    homes for five years, and gains 25 points. If it's then cut to 20 and the planner leaves its
    credit, it beats a new project that scored 60. And a project with 30 points of credit, whose
    phases all get years, keeps the 30 if it also lists a last phase of 21.
11. **A reserve can go unused or to the worst applicant because it's slightly too small** (questions
    1 and 6). With an affordable reserve of 7, Depot (affordable, 50) waits with 15 homes while a
    general project (90) takes all 20. An affordable phase of 15 (score 90) loses to one of 6 (score
    10), and 14 permits go unused. It wins if the reserve is 0 or 8.
12. **A general commitment can shut an affordable project out of its own future reserve.** The share
    is 50%, 2027 has 2 permits, and 2028 reserves 10 for affordable homes. Hill (90) and Depot
    (affordable, 50) each have phases of 1 and 10. Hill's takes the whole share, so Depot gets no
    commitment and no credit, though the reserve is untouched. It has to apply for it in 2028.
13. **The worst project can get a commitment that the best was just refused** (question 10). 2027 has
    3 permits, and 2028 reserves 10 for affordable homes. Best (90), Depot (affordable, 50) and Low
    (10) each have phases of 1 and 10, and the second phases need 4,000, 1,000 and 4,000 of sewer.
    Depot and Low get 2028, and Best waits, though its phase is the same as Low's.
14. **One single lot can take a whole year's sewer.** With a single-lot reserve of 4, a lot entered
    with 6,000 in place of 600 is granted first. Every other project waits, whatever its score, and
    19 permits go unused. Nothing questions the figure.
15. **A move to the wrong year can't be taken back by the command.** After `Mill 1 2030`, meant as
    2028, `Mill 1 2028` is refused as not later, as the ticket asks. The planner needs the old file,
    or has to edit by hand.
