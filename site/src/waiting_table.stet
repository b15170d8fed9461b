// The conversations that are waiting for a correction, whose lists they're on, and handing them
// over.
import extra/data_table { Query }
import widgets/relative_time { RelativeTime }
import widgets/toasts
import ../../src/handovers
import ../../src/progress { Corrector, Waiting }
import ./reference { short_name }
import ../../src/team { Teammate }

pub view WaitingTable(waiting: List<Waiting>, team: [Teammate]) {
  var query = Query {}

  // The selected rows as they were when he chose them. They stay in the table even if they've left
  // the list, so that his save is refused and doesn't quietly do less than he chose.
  var chosen = List<Waiting>()
  live chosen_by_id = Map.of(@chosen, row => (copy row.conversation_id, copy row))
  live waiting_ids = Set.of(waiting.map(row => copy row.conversation_id))
  live only_needy = @query.filter_value("needs") != ""
  live person_id = @query.filter_value("person")
  live narrowed = waiting.filter_map(row => match @chosen_by_id.get(row.conversation_id) {
    // The search goes by these two fields, and would unselect a row that stopped matching.
    some(was) => some(Waiting { ..row, reference: was.reference, helpers: was.helpers })
    none => if fits(row, @only_needy, @person_id) { some(copy row) } else { none }
  })

  live rows = @narrowed + @chosen.filter(row => not @waiting_ids.has(row.conversation_id))
  live listed_ids = Set.of(waiting.flat_map(row => row.correctors.map(it => copy it.person.id)))
  live columns = [
    data_table.column("reference", "Conversation", cell_class: "wraps"),
    data_table.column("helpers", "Helpers", cell_class: "wraps"),
    data_table.column("since", "Listed", searchable: false),
  ]
  live table = data_table.table(
    @rows,
    row => row.conversation_id,
    @columns,
    @query,
    default_sort: "since",
    selectable: true,
    own_filters: ["needs", "person"],
    on.query: @query = value,
  )

  task follow_selection {
    restart on @table.selected

    @chosen = @table.rows_when_selected()
  }

  fn hand_over(taker_id: Text) {
    choices = @table.rows_when_selected().map(row => copy row.choice)
    await Server.handovers.hand_over(choices, taker_id) catch e {
      if e.code != "out_of_date" { fail e }
      @table.clear_selection()
      toasts.show(e.message, kind: :error, duration: 0s)
      return
    }

    @table.clear_selection()
    toasts.show(
      "Handed over {choices.size.with_noun("conversation", "conversations")}.",
      kind: :success,
    )
  }

  <data_table.Toolbar table={@table}>
    view filters() {
      <select
        aria-label="Whose list"
        value={@person_id}
        on.change={@table.show(@query.with_filter_value("person", value))}
      >
        <option value="">"Everyone's lists"</option>
        for person in team if @listed_ids.has(person.id) or person.id == @person_id {
          <option value={person.id}>{person.name}</option>
        }
      </select>
      <label>
        <input
          type="checkbox"
          checked={@only_needy}
          on.change={@table.show(
            @query.with_filter_value("needs", if checked { "someone" } else { "" })
          )}
        />
        "Only those that need someone"
      </label>
    }
  </data_table.Toolbar>
  if not waiting.is_empty() or not @chosen.is_empty() {
    <form class="row" on.submit={await hand_over(form)}>
      <button type="button" on.click={@table.select_all()}>
        "Choose all {@table.total else 0}"
      </button>
      <select name="taker_id" aria-label="Taker" required>
        <option value="">"Choose a taker"</option>
        for person in team if person.is_active { <option value={person.id}>{person.name}</option> }
      </select>
      <button class="primary" disabled={@chosen.is_empty()}>
        "Hand over {@chosen.size.with_noun("conversation", "conversations")}"
      </button>
    </form>
  }
  <data_table.Table
    table={@table}
    label="Conversations to correct"
    empty="Nobody is waiting for a correction."
  >
    view cell(row, field) {
      match field {
        "reference" => <div class="row">
          <a class="row-link" href="/conversations/{row.conversation_id}">
            {short_name(row.reference)}
          </a>
          if not @waiting_ids.has(row.conversation_id) {
            <span class="badge">"No longer waiting"</span>
          } else if row.needs_someone {
            <span class="badge danger">"Needs someone"</span>
          }
        </div>
        "since" => <RelativeTime at={row.since} is_past={true}/>
        else => <Correctors correctors={row.correctors}/>
      }
    }
  </data_table.Table>
  <data_table.Footer table={@table}/>
}

fn fits(row: Waiting, only_needy: Bool, person_id: Str) -> Bool {
  (row.needs_someone or not only_needy)
    and (person_id == "" or row.correctors.any(it => it.person.id == person_id))
}

view Correctors(correctors: [Corrector]) {
  <ul class="correctors">
    for corrector in correctors key corrector.person.id {
      <li>
        "{corrector.person.name} "
        if not corrector.person.is_active { <span class="badge warning">"Not active"</span> }
        if corrector.request is some(reason) {
          <small class="muted">"Asked for cover: {reason}"</small>
        }
      </li>
    }
  </ul>
}
