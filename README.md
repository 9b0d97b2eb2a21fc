# Yearly housing permit cap

This program is for the planner of a small town that limits how many new homes it approves each
year, because its sewer plant is nearly full. It awards that year's permits among scored projects,
keeps reserves for affordable homes and single lots, and stops one builder from crowding out the
others. It's a library, with a small command that drives it.

## Running a yearly round
A **round** is one year's decision. You enter the town's limits and the applications in a JSON file,
such as [demo/2027.json](demo/2027.json). Each project is split into **phases**, which are granted
whole or not at all. A phase that an earlier round has `granted` a year is a **promise**.

```json
{
  "year": 2027,
  "future_percent": 50,
  "waiting_credit": 5,
  "limits": [
    {"year": 2027, "permits": 40, "sewer": 11000, "affordable_reserve": 10, "single_lot_reserve": 4},
    {"year": 2028, "permits": 40, "sewer": 11000, "affordable_reserve": 10, "single_lot_reserve": 4},
    {"year": 2029, "permits": 30, "sewer": 9000, "affordable_reserve": 8, "single_lot_reserve": 4}
  ],
  "applications": [
    {"name": "Mill Pond", "score": 71, "phases": [
      {"homes": 8, "sewer": 2400, "granted": 2026},
      {"homes": 6, "sewer": 1800, "granted": 2027}
    ]},
    {"name": "Orchard Hill", "score": 88, "phases": [
      {"homes": 16, "sewer": 4800},
      {"homes": 14, "sewer": 4200},
      {"homes": 12, "sewer": 3600}
    ]},
    {"name": "Quarry Ridge", "score": 74, "credit": 5, "phases": [{"homes": 18, "sewer": 5400}]},
    {"name": "Depot Commons", "category": "affordable", "score": 65, "phases": [
      {"homes": 12, "sewer": 2600}
    ]},
    {"name": "14 Elm Street", "category": "single_lot", "score": 40, "phases": [
      {"homes": 1, "sewer": 300}
    ]}
  ]
}
```

Build the command with the Stet toolchain, and ask it for the round's plan:

```sh
stet build
tmp/main plan demo/2027.json
```

```text
Awards for 2027
  Project        Category    Phase  Homes  Sewer  Decided
  Orchard Hill   general         1     16  4,800  this round
  Mill Pond      general         2      6  1,800  earlier
  Depot Commons  affordable      1     12  2,600  this round
  14 Elm Street  single lot      1      1    300  this round

Commitments for 2028
  Project       Category  Phase  Homes  Sewer  Decided
  Orchard Hill  general       2     14  4,200  this round

Commitments for 2029
  Project       Category  Phase  Homes  Sewer  Decided
  Orchard Hill  general       3     12  3,600  this round

Capacity
  Year  Permits  Free   Sewer   Free
  2027       40     5  11,000  1,500
  2028       40    26  11,000  6,800
  2029       30    18   9,000  5,400

Waiting
  Project       Points  Next credit  Phase  Homes  Sewer  Why not this year
  Quarry Ridge      79           10      1     18  5,400  too few permits left
```

Mill Pond keeps its promise, and Depot Commons and 14 Elm Street draw on their reserves. Orchard
Hill has the best score, so it starts now, and its later phases get **commitments** for future
years. That leaves too few permits for Quarry Ridge, which waits and gains 5 points of credit.

Add `--json` to get the plan as JSON. When the year is decided, `next` prints the start of the
following round:

```sh
tmp/main next demo/2027.json > tmp/2028.json
tmp/main plan tmp/2028.json
```

It enters this round's awards and commitments as promises, carries over credit, and drops finished
projects and the year that's over. Add the new applications and another year's limits to that file
before you plan it.

The command changes no file, and reads standard input if the file is `-`. Send its output to a new
file, since the shell would empty the old one before it's read. It exits with 1 for a mistake in the
round or a refused move, with 2 for a wrong command line or a file that can't be read, and with 3 if
output was lost.

## What goes in a round
Numbers are whole and never negative. Sewer figures may be in any one unit, such as gallons a day.
An unknown field is refused.

| In | Field | Meaning |
|-|-|-|
| the round | `year` | The year being awarded |
| | `future_percent` | The future share: how much of a later year's permits and sewer may be committed |
| | `waiting_credit` | The points that a project gains each time it's passed over |
| | `limits` | One entry for `year`, and one for each following year that may be committed |
| | `applications` | In the order they were filed |
| limits | `year`, `permits`, `sewer` | The year's cap, and the new flow that it may add |
| | `affordable_reserve`, `single_lot_reserve` | Permits reserved within the cap. 0 by default |
| | `builder_limit` | The limit on one builder's general permits. None by default |
| an application | `name`, `score` | Each needs a name of its own |
| | `builder` | Who is behind it. Without one, it's a builder of its own |
| | `category` | `general` (the default), `affordable` or `single_lot` |
| | `credit` | Waiting credit from earlier rounds. 0 by default |
| | `phases` | Its smallest workable phases, numbered from 1 |
| a phase | `homes`, `sewer` | What the whole phase needs, at one permit for each home |
| | `after` | The earlier phase it depends on, or 0 for none. By default, the one before it |
| | `granted` | The year that an earlier round gave it, if any |

The checks can't catch every typo. An application whose phases are all granted for years before the
round's is refused, since it's already finished. **Other past years are believed, so check them.**

If you lower a year's cap or sewer capacity below its promises, the round is refused, since only the
town can choose whose to break. Promises that only exceed the future share or a builder's limit, or
cut into a reserve or its sewer, stand.

### Names
You decide which firms are one builder, by giving their applications the same `builder`. The
program only compares those names, and refuses a blank one. One rule serves for builders, for
repeated projects and for the project that `postpone` is given. Two names are the same if they
differ only in:
- Case, so "Großmann" is "GROSSMANN".
- The forms of i. A name doesn't tell its language, so I, i, İ and ı all count as one letter, and
  "Yılmaz" is both "YILMAZ" and "Yilmaz".
- White space at either end, or the length and kind of a run of it inside. That includes tabs, line
  breaks and no-break spaces. A space still differs from no space.
- Whether an accented letter, such as é or İ, is typed as one character or two.

Nothing else is guessed, so check the plan's builders for one that's listed twice. Other accents,
punctuation and invisible marks, such as a zero-width space, make names different. So do Greek
capitals that drop an accent: "Οδός" isn't "ΟΔΟΣ".

`next` and `postpone` keep every name exactly as it was entered.

## How permits are awarded
Promises are counted first. Applications are ranked by score plus credit, and a tie goes to the one
with more credit and then to the one filed first. A phase with no promise is **ready** for a year
once the phase it depends on, if any, has that year or an earlier one. It's **eligible** for the
reserve of its application's `category`.

Six stages then go down the ranking. Each grants the ready phases that have **room** on its terms,
in both permits and sewer. A phase that doesn't fit is skipped, and a smaller one further down may
take the room.

1. **Single lots within the limit** draw on their reserve, and so have first call on the permits and
   the sewer.
2. **The other single lots** draw on what's left of it.
3. **Affordable projects** draw on theirs. What's left of it has to cover at least half of a phase.
   Any permits still free may make up the rest, including what the single lots left of their
   reserve.
4. **Everyone within the limit.** What's left of this year, including unused reserves, is open to
   all phases within the limit.
5. **Leftovers.** What's still left is open to all phases, whatever the limit.
6. **Future years.** A project that has a phase granted gets its other phases committed, each to the
   earliest year where it's within the limit and has room within the future share. It can't use
   another category's reserve there, or the sewer that's held for it. Each year is offered twice,
   since an affordable project may need less sewer than was held for it, which makes room for a
   project that was refused.

Whether a phase is **within the limit** depends on what its builder has in that year, promises
included.
- A general phase is, if its builder's general permits come to no more than `builder_limit` with it,
  or its builder has none yet, or the year has no `builder_limit`.
- A single lot is, if its builder has no single lot yet, with or without a `builder_limit`.
- An affordable phase always is, and counts toward neither.

A future year's unused reserves **hold** part of its sewer: the reserved permits times the year's
sewer capacity, divided by its cap and rounded up. That's an average, which may be less than an
applicant needs. The sewer that's held still shows as free. A phase that needs no sewer is never
refused for it.

A project is **passed over** if it has a phase waiting, and no permits for this year or a later one.
It then gains the waiting credit. It keeps its credit until every phase has a year, and then that
goes to 0.

Each waiting phase shows why it missed this year. That's the first reason that applies: its
dependency, its size against the year's cap or sewer capacity, its builder's limit, the permits
left, or the sewer left. The builder's limit is judged with all of the year's awards, leftovers
included, and shows as "builder has its share", or as `builder_limit` in JSON.

A plan also shows each named builder's permits, year by year, promises included. That's each year's
`builders` in JSON, and a table after Capacity in the text, which is left out if it has no rows. The
order and the spelling follow the first application that names each builder.

[NOTES.md](NOTES.md) lists the rules that must always hold, and the smaller ones that aren't here.

## Postponing a phase
`postpone FILE PROJECT PHASE YEAR` prints the same round, with that phase promised for YEAR. Nothing
is awarded, no credit changes and no project is dropped. `plan` then treats the phase as a promise
for its new year, and offers its old permits to others.

```sh
tmp/main postpone demo/2027.json "Mill Pond" 2 2029 > tmp/postponed.json
tmp/main plan tmp/postponed.json
```

**If a plan has been announced, enter its years as `granted` before postponing in that round.** Only
the promises that are entered count, and nothing warns of the rest. An award that isn't entered can
go to another project once the move frees some room. The moved phase can also take the room of a
commitment, as Mill Pond does to Orchard Hill's third phase here.

Phases are numbered from 1. If PROJECT starts with a dash, put `--` before it. A phase of any
category may be postponed, and more than once.

A round that `plan` refuses is refused here in the same way. Otherwise a move is refused, with the
project and the reason, unless all of these hold:
- The round has the project and the phase, with a promise entered for its year or a later one.
- YEAR is later than that promise, and has limits.
- No phase that depends on it is promised for a year before YEAR. Postpone that one first.
- YEAR has room for it on the same terms as any commitment (stage 6 above): within the cap, the
  sewer capacity, the future share and its builder's limit, and without another category's reserve
  or the sewer that's held for it. So a single lot can't join another of its builder's.

## The library
The library is in src/, and does no input or output. `plans.plan` returns the awards, the schedule
and the free capacity, `carryover.next_round` returns the next round, and `awards.award` returns
just the year of each phase. `postponements.postpone(round, "Mill Pond", 2, 2029)` returns the round
with that move made, or fails with a `Refusal`, which has the project and the reason. Each takes a
`Round`, and fails with a `Problem` if that has a mistake. This example runs from a file in src/:

```stet
import ./plans
import ./rounds { Application, Limits, Phase, Round }

fn main() {
  phases: List<Phase> = [Phase { homes: 16, sewer: 4800 }, Phase { homes: 10, sewer: 3000 }]
  plan = plans.plan(Round {
    year: 2027,
    future_percent: 50,
    waiting_credit: 5,
    limits: [
      Limits { year: 2027, permits: 20, sewer: 6000 },
      Limits { year: 2028, permits: 20, sewer: 6000 },
    ],
    applications: [Application { name: "Orchard Hill", score: 88, phases }],
  })

  for year in plan.schedule { Console.print("{year.limits.year}: {year.free_permits} free") }
}
```

## What's proved
The compiler proves the following of the library, for every call that ends with an answer or a
refusal. The exact statements are the claims on `award`, `plan`, `next_round`, `postpone`,
`Round.validate` and `stages.run`, in terms that src/rules/ defines.

- **The town's limits are kept.** No year in `limits` gives out more than its permits or its sewer,
  promises included. A phase is granted whole, and never for an earlier year than the phase it
  depends on. Awarding a round never changes a promise.
- **The awards follow the ranking and the six stages exactly.** A reserve opens only after every
  ready, eligible phase has been tried against it. A ready phase misses this year only if the year
  ends up with too little room for it.
- **Commitments keep to stage 6.** They go only to projects that have started, and meet all of that
  stage's terms. Such a project's ready phase is never left waiting, or given a later year, if a
  future year still has room for it on those terms.
- **The plan shows just what was decided.** It has every application, and each phase that's waiting
  or has a year in `limits`, with the right figures, builders, reasons and order.
- **The next round has just the unfinished projects,** each with its years and the credit that's
  due, and with the town's limits and terms for the years to come.
- **A move is made just when the conditions above allow it.** It changes that one phase's year and
  nothing else, and `plan` accepts the result. The plan itself can still change for others.
- **A round is refused for just two causes.** It has a mistake that `is_sound` in
  src/rules/input_rules.stet lists, or its promises exceed a year's permits or sewer. `next_round`
  also refuses the year 9999.

It also proves who can't take this year's room from a ready phase. If the phase in the first column
misses this year, it wouldn't have fitted even without this round's awards in the second.

| The phase | Never loses its room to |
|-|-|
| Any phase, with the two exceptions below | Worse projects of its own category |
| An eligible phase, if its reserve ends with enough unused to cover half of it | General projects |
| A single lot, if its reserve isn't used up | The other two categories |
| A phase that's within the limit once all of this year's awards are counted | The leftovers of stage 5 |
| A single lot whose builder gets none this year | Lots whose builder has a promised or a better one |

A better phase can lose to a worse one if it isn't within its builder's limit, or if its category
began the round with some reserve and what's left covers less than half of it. Both are judged
without the worse projects' awards. So with a cap of 20, an affordable phase of 15 beats a worse one
of 6 if the reserve is 0 or 8, but loses to it if the reserve is 7.

## What's only tested
- That every call ends with an answer or a refusal. Indexes and arithmetic that the compiler can't
  show to be safe are checked at run time. `plan`, `next_round`, `postpone` and `award` check their
  input. Helpers such as `ranking` don't, and can panic on a score and credit that are too large to
  add up.
- Which names count as blank or the same, since the claims share src/names.stet with the code. The
  tests type generated names in different ways, and try every Unicode character.
- Which project, mistake or reason a refusal names, and its words.
- The command: its arguments, reading and writing JSON, the tables, the exit codes, and that a
  refused move prints no round.

The tests also compare awards, plans, next rounds and moves with a slow model in src/model/, over
years of generated rounds. A script runs a round of 50,000 applications over 20 years through each
command. To check everything, run `stet prove --thorough` and `stet test --thorough --scripts`.
