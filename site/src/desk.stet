// An agent's list of her applications.
import fields
import icons { Icon }
import extra/data_table { DataTable }
import widgets/relative_time { RelativeTime }
import ../../src/applications { Overview, Stage }
import ./stages { stage_label, StageBadge }

data Row {
  id: Text,
  property: Text,
  household: Text,
  finished: Text,
  stage: Stage,
  status: Text,
  since: Moment,
}

Row is fields.Fields

fn Row.new(overview: Overview) -> Row {
  Row {
    id: overview.id,
    property: overview.terms.property,
    household: overview.adults.map(adult => adult.name).join(", "),
    finished: "{overview.adults.count(adult => adult.has_finished)} of {overview.adults.size}",
    stage: overview.stage,
    status: stage_label(overview.stage, :agent),
    since: overview.stage_since,
  }
}

const counted_stages: List<Stage> = [:submitted, :open, :returned, :accepted]

pub view Desk(managed: List<Overview>) {
  <header>
    <h1>"Applications"</h1>
    <a class="button primary" href="/new"><Icon name={icons.plus}/>"New application"</a>
  </header>
  if managed.is_empty() {
    <p class="empty">"Open an application for a household, and each adult is invited by email."</p>
  } else {
    <dl class="stats">
      for stage in counted_stages key stage {
        <div>
          <dt>{stage_label(stage, :agent)}</dt>
          <dd>{managed.count(overview => overview.stage == stage)}</dd>
        </div>
      }
    </dl>
    <ApplicationTable rows={managed.map(overview => Row(overview))}/>
  }
}

view ApplicationTable(rows: List<Row>) {
  live columns = [
    data_table.column("property", "Property", cell_class: "wrap"),
    data_table.column("household", "Household", cell_class: "wrap"),
    data_table.column("finished", "Finished", sortable: false, searchable: false),
    data_table.column("status", "Status", filter: true),
    data_table.column("since", "Since"),
  ]
  live table = data_table.table(rows, row => row.id, @columns, default_sort: "-since")

  <DataTable table={@table} label="Applications">
    view cell(row, field) {
      match field {
        "property" => <a class="row-link" href="/review/{row.id}">{row.property}</a>
        "status" => <StageBadge stage={row.stage} side={:agent}/>
        "since" => <RelativeTime at={row.since} is_past={true}/>
        else => "{@table.cell_text(row, field)}"
      }
    }
  </DataTable>
}
