// How an application's stage is shown.
import ../../src/applications { Side, Stage }

pub table stage_label(stage: Stage, side: Side) -> Str {
  :open      | :agent     => "With the household"
  :open      | :household => "In progress"
  :submitted | :agent     => "To review"
  :submitted | :household => "With the agent"
  :returned  | _          => "Returned"
  :accepted  | _          => "Accepted"
  :withdrawn | _          => "Withdrawn"
}

table tone(stage: Stage) -> Literal {
  :submitted          => "primary"
  :returned           => "warning"
  :accepted           => "success"
  :open or :withdrawn => ""
}

pub view StageBadge(stage: Stage, side: Side) {
  <span class="badge {tone(stage)}">{stage_label(stage, side)}</span>
}

// It doesn't say whether she was disabled or demoted, which is the agency's business.
pub view AgentUnavailable(agent: Str) {
  <p class="alert warning">
    "{agent} isn't available, so nobody can answer this application. Please contact the agency."
  </p>
}
