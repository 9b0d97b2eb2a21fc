# Yearly housing permit cap

A library, with a small command, that awards a town's limited yearly housing permits among scored
projects. It grants whole phases, serves reserves for affordable homes and single lots, shares the
permits among builders, commits a limited part of future years, and adds waiting credit to projects
that are passed over. A promised phase can be postponed to a later year.

## Running it

    stet build
    tmp/main plan demo/2027.json                  # awards, schedule, free capacity, who waits
    tmp/main plan demo/2027.json --json           # the same, as JSON
    tmp/main next demo/2027.json > tmp/2028.json  # the start of next year's round
    tmp/main plan - < tmp/2028.json

[test/2027.out](test/2027.out) shows what the first `plan` prints. `next` carries over promises and
credit, and drops finished projects and the year that's over. Add the new applications and another
year's limits to what it prints.

A plan also shows each named builder's permits, year by year, promises included. In JSON that's each
year's `builders`. In the text it's a table after Capacity, which is left out if it has no rows. The
order and the spelling follow the first application that names each builder.

The command changes no file. It exits with 1 for a mistake in the round or a refused move, with 2
for a wrong command line or a file that can't be read, and with 3 if output was lost.

## Postponing a phase
`postpone FILE PROJECT PHASE YEAR` prints the same round, with that phase promised for YEAR. Nothing
is awarded, no credit changes and no project is dropped. `plan` then treats the phase as an earlier
promise for its new year, and offers its old permits to others.

    tmp/main postpone demo/2027.json "Mill Pond" 2 2029 > tmp/postponed.json
    tmp/main plan tmp/postponed.json

**If a plan has been announced, enter its years as `granted` before postponing in that round.** An
award that isn't entered can go to another project once the move frees some room, and nothing warns
of it.

Send the output to a new file, since the shell would empty FILE before it's read. PROJECT is matched
as "Names" below says, and if it starts with a dash, put `--` before it. Phases are numbered from 1.
A phase of any category may be postponed, and more than once.

A round that `plan` refuses is refused here in the same way. Otherwise a move is refused, with the
project and the reason, unless all of these hold:
- The round has the project and the phase, with a promise entered for its year or a later one.
- YEAR is later than that promise, and has limits.
- No phase that depends on it is promised for a year before YEAR. Postpone that one first.
- YEAR has room for it on the same terms as any commitment (stage 6 below): within the cap, the
  sewer capacity, `future_percent` and its builder's limit, and without another category's reserve
  or the sewer that's held for it. So a single lot can't join another of its builder's.

Only the promises that are entered count against that room. So the phase may take room that `plan`
would otherwise have committed to another project in this round, as Mill Pond does to Orchard Hill's
third phase above.

## A round
[demo/2027.json](demo/2027.json) is a whole one. Numbers are whole and never negative. Sewer figures
may be in any one unit, such as gallons a day. An unknown field is refused.

| In | Field | Meaning |
|-|-|-|
| the round | `year` | The year being awarded |
| | `future_percent` | How much of a future year's permits and sewer may be committed |
| | `waiting_credit` | The points that a project gains each time it's passed over |
| | `limits` | One entry for `year`, and one for each following year that may be committed |
| | `applications` | In the order they were filed |
| limits | `year`, `permits`, `sewer` | The year's cap, and the new flow that it may add |
| | `affordable_reserve`, `single_lot_reserve` | Permits reserved within the cap. 0 by default |
| | `builder_limit` | One builder's share of the year, in general permits. None by default |
| an application | `name`, `score` | Each needs a name of its own |
| | `builder` | Who is behind it. Without one, it's a builder of its own |
| | `category` | `general` (the default), `affordable` or `single_lot` |
| | `credit` | Waiting credit from earlier rounds. 0 by default |
| | `phases` | Its smallest workable phases, numbered from 1 |
| a phase | `homes`, `sewer` | What the whole phase needs, at one permit for each home |
| | `after` | The earlier phase it depends on, or 0 for none. By default, the one before it |
| | `granted` | The year that an earlier round gave it, if any |

An application whose phases are all granted for years before the round's is refused, since it's
already finished. Other past years are believed, so check them.

## Names
The planner decides which firms are one builder, by giving their applications the same `builder`.
The program only compares those names, and refuses a blank one. One rule serves for builders, for
repeated projects and for the project that `postpone` is given. Two names are the same if they
differ only in:
- Case, so "Großmann" is "GROSSMANN".
- The forms of i. A name doesn't tell its language, so I, i, İ and ı all count as one letter, and
  "Yılmaz" is both "YILMAZ" and "Yilmaz".
- White space at either end, or the length and kind of a run of it inside. That includes tabs, line
  breaks and no-break spaces. A space still differs from no space.
- Whether an accented letter, such as é or İ, is typed as one character or two.

Nothing else is guessed, so check the plan's builders for one that's listed twice. Other accents,
punctuation and invisible marks, such as a zero-width space, make names different. So do Greek
capitals that drop an accent: "Οδός" isn't "ΟΔΟΣ".

`next` and `postpone` keep every name exactly as it was entered.

## How permits are awarded
Earlier promises are counted first. Applications are ranked by score plus credit, and a tie goes to
the one with more credit and then to the one filed first. Each stage goes down that ranking. A phase
that doesn't fit is skipped, and a smaller one further down may take the room.

1. **Single lots within the limit** draw on their reserve, and so have first call on the permits and
   the sewer.
2. **The other single lots** draw on what's left of it.
3. **Affordable projects** draw on theirs. What's left of it has to cover at least half of a phase.
   Any permits still free may make up the rest, including what the single lots left of their
   reserve.
4. **Everyone within the limit.** What's left of this year, including unused reserves, is open to
   all phases within the limit.
5. **Leftovers.** What's still left is open to all phases, whatever the limit.
6. **Future years.** A project that has a phase granted gets its other phases committed, each to the
   earliest year where it's within the limit and has room within `future_percent`. It can't use
   another category's reserve there, or the sewer that's held for it. Each year is offered twice,
   since an affordable project may need less sewer than was held for it, which makes room for a
   project that was refused.

Whether a phase is **within the limit** is judged year by year, and promises count. They stand even
if they exceed it.
- A general phase is, if its builder's general permits come to no more than `builder_limit` with it,
  or its builder has none yet, or the year has no `builder_limit`.
- A single lot is, if its builder has no single lot yet, with or without a `builder_limit`.
- An affordable phase always is, and counts toward neither.

A waiting phase that isn't within this year's limit, given all of the year's awards, has the reason
`builder_limit`, or "builder has its share", unless its dependency or its size already rules it out.

A future year's unused reserves hold their share of its sewer: the reserved permits times the year's
sewer capacity, divided by its cap and rounded up. This is an average share, which may be less than
an applicant needs. The sewer that's held still shows as free.

[NOTES.md](NOTES.md) has the town's decisions on what the brief left open, and the smaller rules.

## The library
It's in src/, and does no input or output. `plans.plan` returns the awards, the schedule and the
free capacity, `carryover.next_round` returns the next round, and `awards.award` returns just the
year of each phase. `postponements.postpone(round, "Mill Pond", 2, 2029)` returns the round with
that move made, or fails with a `Refusal`, which has the project and the reason. Each takes a
`Round`, and fails with a `Problem` if that has a mistake. From a file beside them:

```stet
import ./plans
import ./rounds { Application, Limits, Phase, Round }

fn main() {
  phases: List<Phase> = [Phase { homes: 16, sewer: 4800 }, Phase { homes: 10, sewer: 3000 }]
  plan = plans.plan(Round {
    year: 2027,
    future_percent: 50,
    waiting_credit: 5,
    limits: [
      Limits { year: 2027, permits: 20, sewer: 6000 },
      Limits { year: 2028, permits: 20, sewer: 6000 },
    ],
    applications: [Application { name: "Orchard Hill", score: 88, phases }],
  })

  for year in plan.schedule { Console.print("{year.limits.year}: {year.free_permits} free") }
}
```

## What's proved
These hold for every round that the library answers. The claims are on `award`, `plan`,
`next_round`, `postpone` and `Round.validate`, in terms that the files in
src/rules/ define.

Here a **promise** is a year that's already entered for a phase, and a **commitment** is a future
year that this round gives it. A phase is **ready** for a year if it has no promise, and the phase
it depends on, if any, is granted for that year or earlier. **Room** means both permits and sewer.
A phase **loses its room** to some awards if it misses this year, but would have fitted without
them.

**Caps and promises**
- No year in `limits` gives out more than its permit cap or its sewer capacity, promises included.
- A phase is granted whole, and never for an earlier year than the phase it depends on.
- Awarding a round never changes a promise's year.

**Who gets this year's room**
- The ranking lists each application once, in the order described above.
- The awards follow the six stages above exactly. In each, a project gets every ready phase that
  fits on that stage's terms in what the better projects have left, and no other.
- A ready phase misses this year only if the year ends up with too little room for it.
- A ready phase never loses its room to this round's awards to worse projects of its category. There
  are two exceptions, both judged without those awards: the phase isn't within its builder's limit,
  or its category began the round with some reserve, and what's left covers less than half of the
  phase (NOTES.md, question 6).
- A reserve opens to others only after every ready phase that's eligible has been tried against it.
- If a reserve ends the round with enough unused to cover half of a ready, eligible phase, that
  phase didn't lose its room to this round's awards to general projects. It may have lost to a
  promise, or to an affordable project or a single lot.
- If the single lots' reserve isn't used up, no lot lost its room to this round's awards to the
  other two categories.

**Builders**
- No commitment takes a builder's general permits past that year's limit, unless it's the builder's
  only general phase there. This year's awards can go past it, as leftovers (stage 5).
- A ready phase never loses its room to the leftovers, if it's still within its builder's limit once
  all of this year's awards are counted.
- A builder with no single lot this year never loses a lot's room to the second lots that this round
  awards. A second lot is one whose builder has a promised or a better one for the year.

**Future years**
- A commitment leaves its year within `future_percent` of both its cap and its sewer capacity.
- A commitment takes neither the permits nor the sewer that its year holds for another category's
  reserve. Promises may already have taken some. A phase that needs no sewer is never refused for
  the sewer that's held.
- A project gets a commitment only if it starts this year, or already had a phase granted.
- Such a project's phase is never left waiting, or given a later year, if it's ready for a future
  year that still has room on those terms, within its builder's limit.

**The plan**
- Every application is in the plan, as waiting or in one of its years.
- Each year lists just the phases that have its permits, best project first, with the right project,
  category, number, homes and sewer, and whether this round granted them. The rest is shown as free.
- Each year lists just the named builders that have its permits, with the right count for each
  category, as the round first orders and spells them.
- The waiting list has just the phases with no year, best project first. Each has the first reason
  that applies, and each project has its points and the credit that it takes into the next round.

**The next round**
- It has just the projects with a phase that's waiting or still to come, each once and in the order
  they were filed. Each is as this round decided it, apart from its credit.
- A project gains the waiting credit if it's passed over: it has a phase waiting, and no permits for
  this year or a later one. No other project gains any.
- A project keeps its credit until every phase has a year. Then its credit is 0.
- The year moves on by one, and the limits of the year that's over are dropped. The other limits,
  `future_percent` and `waiting_credit` stay. Each later year starts with just its promises and this
  round's commitments.

**Postponing**
- A move is made if `plan` accepts the round and the four conditions under "Postponing a phase"
  hold, and never otherwise. It fails with a `Problem` only for a round that `plan` refuses, and
  always for one.
- A move changes that one phase's year, and nothing else in the round. The round's *plan* can still
  change for others: a project can lose an award for this year, or a commitment, that isn't entered
  as a promise.
- `plan` accepts the round that comes of a move. So no year exceeds its cap or its sewer capacity,
  and no phase is ahead of the phase it depends on.
- The moved phase keeps to `future_percent`, the other categories' reserves, the sewer that's held
  for them and its builder's limit, just as a commitment does.

**Refusals**
- The input checks refuse a round for just the mistakes that `is_sound` in src/rules/input_rules.stet lists,
  such as a repeated name or a promise that's ahead of its dependency. They can't catch every typo.
- `award` and `plan` refuse any other round if its promises already exceed a year's cap or sewer
  capacity, and never otherwise. So does `next_round`, which also refuses the year 9999.

## Where the proofs stop
The proofs are about calls that end with an answer or a refusal. That every call does so is only
tested. Array indexes and arithmetic that the compiler can't show to be safe are checked at run
time. `plan`, `next_round`, `postpone` and `award` check their input. The helpers beside them, such
as `ranking`, don't, and can panic on a score and credit that are too large to add up.

These are only tested too:
- Which names count as blank or the same, for projects and for builders. The claims share
  src/names.stet with the code. A test types generated names in different ways, and tries them
  wherever names are compared. Others try every character as white space, in either case and after
  each form of i.
- Which project, mistake or reason a refusal names, and its words.
- The command: its arguments, reading and writing JSON, the tables, the exit codes, and that a
  refused move prints no round.

A slow model also judges the awards, the whole plan and the next round, over years of generated
rounds. Those lower caps, sewer capacity and the share, and raise reserves, after promises were
made, and a test counts that they do. They have builders and builder limits too, and another counts
that those make a difference. The model also judges a small future year under every split of its
reserves. It judges the postponing of every phase of generated rounds to every year, and a test
counts that each limit refuses some. Another test moves each project's years, and looks for it in
the plan or the refusal. A script runs a round of 50,000 applications and some 25,000 builders over
20 years through each command, and plans it again with the builders' names typed in other ways.
