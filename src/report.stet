// Writes a plan as text for people to read.
import unicode
import ./plans { Grant, Plan, Waiting, YearPlan }
import ./rounds { Category }

table label(category: Category) -> Str {
  :general    => "general"
  :affordable => "affordable"
  :single_lot => "single lot"
}

pub fn text(plan: Plan) -> Text {
  var sections = plan.schedule.map(year => {
    kind = if year.limits.year == plan.year { "Awards" } else { "Commitments" }
    "{kind} for {year.limits.year}\n{grants_table(year.grants)}"
  })

  sections.push("Capacity\n{capacity_table(plan.schedule)}")
  if plan.schedule.any(year => not year.builders.is_empty()) {
    sections.push("Builders\n{builders_table(plan.schedule)}")
  }

  sections.push("Waiting\n{waiting_table(plan.waiting)}")
  sections.join("\n\n")
}

fn grants_table(grants: [Grant]) -> Text {
  rows: List<List<Text>> = grants.map(grant => [
    grant.project,
    label(grant.category),
    "{grant.phase}",
    grant.homes.with_commas(),
    grant.sewer.with_commas(),
    if grant.is_new { "this round" } else { "earlier" },
  ])

  indented_table(
    ["Project", "Category", "Phase", "Homes", "Sewer", "Decided"],
    [:left, :left, :right, :right, :right, :left],
    rows,
  )
}

fn capacity_table(schedule: [YearPlan]) -> Text {
  rows: List<List<Text>> = schedule.map(year => [
    "{year.limits.year}",
    year.limits.permits.with_commas(),
    year.free_permits.with_commas(),
    year.limits.sewer.with_commas(),
    year.free_sewer.with_commas(),
  ])

  indented_table(
    ["Year", "Permits", "Free", "Sewer", "Free"],
    [:left, :right, :right, :right, :right],
    rows,
  )
}

fn builders_table(schedule: [YearPlan]) -> Text {
  var rows = List<List<Text>>()
  for year in schedule {
    for permits in year.builders {
      rows.push([
        "{year.limits.year}",
        permits.builder,
        permits.general.with_commas(),
        permits.affordable.with_commas(),
        permits.single_lot.with_commas(),
      ])
    }
  }

  indented_table(
    ["Year", "Builder", "General", "Affordable", "Single lots"],
    [:left, :left, :right, :right, :right],
    rows,
  )
}

fn waiting_table(projects: [Waiting]) -> Text {
  var rows = List<List<Text>>()
  for waiting in projects {
    for phase in waiting.phases {
      rows.push([
        waiting.project,
        "{waiting.points}",
        "{waiting.next_credit}",
        "{phase.phase}",
        phase.homes.with_commas(),
        phase.sewer.with_commas(),
        phase.reason.text,
      ])
    }
  }

  indented_table(
    ["Project", "Points", "Next credit", "Phase", "Homes", "Sewer", "Why not this year"],
    [:left, :right, :right, :right, :right, :right, :left],
    rows,
  )
}

fn indented_table(
  take header: List<Text>,
  alignments: [unicode.Align],
  rows: [List<Text>],
) -> Text {
  if rows.is_empty() { return "  none" }
  var all_rows: List<List<Text>> = [header]
  all_rows.extend(rows)
  unicode.format_table(all_rows, alignments).lines().map(line => "  {line}").join("\n")
}
