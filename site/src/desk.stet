// An agent's list of her applications.
import calls
import fields
import icons { Icon }
import extra/data_table { DataTable, Query }
import widgets/relative_time { RelativeTime }
import ../../src/applications { Overview, Stage }
import ../../src/search { Found }
import ./stages { stage_label, StageBadge }

data Row {
  id: Text,
  property: Text,
  household: Text,
  finished: Text,
  stage: Stage,
  status: Text,
  since: Moment,

  // The words that were typed, if one home has them all, so that the table finds the row. Given the
  // homes' own text, it would add up words from several.
  home_words: Text = "",
}

Row is fields.Fields

fn Row.new(overview: Overview) -> Row {
  Row {
    id: overview.id,
    property: overview.terms.property,
    household: overview.adults.map(adult => adult.name).join(", "),
    finished: "{overview.adults.count(adult => adult.has_finished)} of {overview.adults.size}",
    stage: overview.stage,
    status: stage_label(overview.stage, :agent),
    since: overview.stage_since,
  }
}

const counted_stages: List<Stage> = [:submitted, :open, :returned, :accepted]

pub view Desk(managed: List<Overview>) {
  <header>
    <h1>"Applications"</h1>
    <a class="button primary" href="/new"><Icon name={icons.plus}/>"New application"</a>
  </header>
  if managed.is_empty() {
    <p class="empty">"Open an application for a household, and each adult is invited by email."</p>
  } else {
    <dl class="stats">
      for stage in counted_stages key stage {
        <div>
          <dt>{stage_label(stage, :agent)}</dt>
          <dd>{managed.count(overview => overview.stage == stage)}</dd>
        </div>
      }
    </dl>
    <ApplicationTable rows={managed.map(overview => Row(overview))}/>
  }
}

// `found` has the applications with a matching home, by id. While it waits, those are the last
// search's, or their rows would blink at each key.
helper home_search(typed: Text) {
  live answer = Server.search.homes(typed)
  live kept = calls.keep_previous(@answer)
  pub live has_failed = not typed.is_blank() and @answer.failure is not none
  pub live is_waiting = not typed.is_blank() and @answer is none and not @has_failed
  pub live found = Map.of(if @has_failed { [] } else { @kept.value else [] }, it => (it.id, it))
}

view ApplicationTable(rows: List<Row>) {
  var query = Query {}
  live columns = [
    data_table.column("property", "Property", cell_class: "wrap"),
    data_table.column("household", "Household", cell_class: "wrap", also_shows: ["home_words"]),
    data_table.column("finished", "Finished", sortable: false, searchable: false),
    data_table.column("status", "Status", filter: true),
    data_table.column("since", "Since"),
  ]
  live typed = @query.search
  live homes = home_search(@typed)
  live table = data_table.table(
    rows.map(row => Row { ..row, home_words: if @homes.found.has(row.id) { @typed } else { "" } }),
    row => row.id,
    @columns,
    @query,
    default_sort: "-since",
    is_loading: @homes.is_waiting,
    on.query: @query = value,
  )

  // This one isn't drawn. It says which rows would be found anyway, and those list no homes.
  live without_homes = data_table.table(rows, row => row.id, @columns, Query { search: @typed })
  live found_anyway = Set.of(@without_homes.matching_rows().map(row => row.id))

  if @homes.has_failed {
    <p class="alert warning" role="status">
      "Homes couldn't be searched, so some applications may be missing."
    </p>
  }
  <DataTable table={@table} label="Applications">
    view cell(row, field) {
      match field {
        "property" => <a class="row-link" href="/review/{row.id}">{row.property}</a>
        "household" => {
          <div>
            {row.household}
            if @homes.found.get(row.id) is some(found) and not @found_anyway.has(row.id) {
              <FoundHomes found={found}/>
            }
          </div>
        }
        "status" => <StageBadge stage={row.stage} side={:agent}/>
        "since" => <RelativeTime at={row.since} is_past={true}/>
        else => "{@table.cell_text(row, field)}"
      }
    }
  </DataTable>
}

view FoundHomes(found: Found) {
  <ul class="found-homes muted">
    for i, home in found.listed key i { <li>"{home.adult}: {home.street}"</li> }
    if found.more > 0 { <li>"and {found.more} more"</li> }
  </ul>
}
