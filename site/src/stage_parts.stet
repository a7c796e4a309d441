// How a shipment's stage is named and drawn.
import extra/data_table
import ../../src/stages { Stage }

table stage_name(stage: Stage) -> Str {
  :to_weigh          => "To weigh"
  :awaiting_approval => "Awaiting approval"
  :ready_to_finalize => "Ready to finalize"
  :final             => "Final"
  :called_off        => "Called off"
}

table stage_tone(stage: Stage) -> Literal {
  :to_weigh or :ready_to_finalize => "primary"
  :awaiting_approval              => "warning"
  :final                          => "success"
  :called_off                     => "danger"
}

pub view StageBadge(stage: Stage) {
  <span class="badge stage {stage_tone(stage)}">{stage_name(stage)}</span>
}

pub fn stage_column(field: Str) -> data_table.Column {
  options = Stage.all.map(it => data_table.FilterOption { value: it.name, label: stage_name(it) })
  data_table.column(field, "Stage", filter: true, options: options)
}
