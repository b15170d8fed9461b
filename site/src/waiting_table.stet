// The conversations that are waiting for a correction, and whose lists they're on.
import extra/data_table { DataTable, Query }
import widgets/relative_time { RelativeTime }
import ../../src/progress { Corrector, Teammate, Waiting }
import ./reference { short_name }

pub view WaitingTable(waiting: List<Waiting>, team: [Teammate]) {
  var query = Query {}
  live only_needy = @query.filter_value("needs") != ""
  live person_id = @query.filter_value("person")
  live rows = waiting.filter(row => {
    (row.needs_someone or not @only_needy)
      and (@person_id == "" or row.correctors.any(it => it.person.id == @person_id))
  })

  live listed_ids = Set.of(waiting.flat_map(row => row.correctors.map(it => copy it.person.id)))
  live columns = [
    data_table.column("reference", "Conversation", cell_class: "wraps"),
    data_table.column("helpers", "Helpers", cell_class: "wraps"),
    data_table.column("since", "Listed", searchable: false),
  ]
  live table = data_table.table(
    @rows,
    row => row.conversation_id,
    @columns,
    @query,
    default_sort: "since",
    own_filters: ["needs", "person"],
    on.query: @query = value,
  )

  <DataTable
    table={@table}
    label="Conversations to correct"
    empty="Nobody is waiting for a correction."
  >
    view filters() {
      <select
        aria-label="Whose list"
        value={@person_id}
        on.change={@table.show(@query.with_filter_value("person", value))}
      >
        <option value="">"Everyone's lists"</option>
        for person in team if @listed_ids.has(person.id) or person.id == @person_id {
          <option value={person.id}>{person.name}</option>
        }
      </select>
      <label>
        <input
          type="checkbox"
          checked={@only_needy}
          on.change={@table.show(
            @query.with_filter_value("needs", if checked { "someone" } else { "" })
          )}
        />
        "Only those that need someone"
      </label>
    }
    view cell(row, field) {
      match field {
        "reference" => <div class="row">
          <a class="row-link" href="/conversations/{row.conversation_id}">
            {short_name(row.reference)}
          </a>
          if row.needs_someone { <span class="badge danger">"Needs someone"</span> }
        </div>
        "since" => <RelativeTime at={row.since} is_past={true}/>
        else => <Correctors correctors={row.correctors}/>
      }
    }
  </DataTable>
}

view Correctors(correctors: [Corrector]) {
  <ul class="correctors">
    for corrector in correctors key corrector.person.id {
      <li>
        "{corrector.person.name} "
        if not corrector.person.is_active { <span class="badge warning">"Not active"</span> }
        if corrector.request is some(reason) {
          <small class="muted">"Asked for cover: {reason}"</small>
        }
      </li>
    }
  </ul>
}
