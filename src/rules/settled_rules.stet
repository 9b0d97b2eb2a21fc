// When a stage has nothing more to give, and so when the next one may begin.
import ../ledgers { Ledger }
import ../rounds { Application }
import ../stages { Stage }
import ./phase_rules { has_a_grant, may_follow }
import ./stage_rules { allows }

// Whether the stage has nothing more to give to this application.
pub spec fn is_settled(
  stage: Stage,
  ledger: Ledger,
  project: Int,
  application: Application,
) -> Bool {
  builder_has = ledger.by_builder.homes(project, application.category)
  (stage is :future(_) and not has_a_grant(application)) or every at, phase in application.phases {
    if phase.granted is none and may_follow(application.phases, at, ledger.limits.year) {
      not allows(stage, ledger.limits, ledger.used(), builder_has, application.category, phase)
    }
  }
}

pub spec fn are_settled(stage: Stage, ledger: Ledger, applications: [Application]) -> Bool {
  every project, application in applications { is_settled(stage, ledger, project, application) }
}

pub spec fn are_eligible_settled(
  stage: Stage,
  ledger: Ledger,
  applications: [Application],
) -> Bool {
  every project, application in applications {
    application.category is :general or is_settled(stage, ledger, project, application)
  }
}

// Whether neither reserve has anything more to give to its applicants.
pub spec fn are_reserves_settled(ledger: Ledger, applications: [Application]) -> Bool {
  every project, application in applications {
    is_settled(:reserved(application.category), ledger, project, application)
  }
}

// Whether every eligible phase has been tried against each reserve that this stage opens. The
// affordable projects may top up from the single lots' reserve, so their stage opens that one.
pub spec fn may_open_reserves(stage: Stage, ledger: Ledger, applications: [Application]) -> Bool {
  lots_are_tried = are_settled(:reserved(:single_lot), ledger, applications)
  match stage {
    :reserved(:affordable) => lots_are_tried
    :open | :leftovers =>
      lots_are_tried and are_settled(:reserved(:affordable), ledger, applications)
    :first_lots | :reserved(_) | :future(_) => true
  }
}
