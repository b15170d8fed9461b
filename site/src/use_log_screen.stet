// A table of where answers were sent. A helper gets her own uses, and a maintainer everyone's.
import extra/data_table { DataTable, FilterOption, Query }
import widgets/relative_time { RelativeTime }
import ../../src/account
import ../../src/conversations { Status }
import ../../src/use_log { Entry }
import ./reference { short_name }
import ./shell { Shell }
import ./status_badge { StatusBadge, status_label }

view UseLogScreen(
  answer: Text? = none,
  edit search: Text = "",
  edit filter: Text = "",
  edit sort: Text = "",
  edit page: Int = 1,
  edit page_size: Int = 25,
) at "/conversations" in Shell {
  live me = await Server.account.me()
  live query = Query {
    search: @search,
    filter: @filter,
    sort: @sort,
    page: @page,
    page_size: @page_size,
  }

  // This can't pass `@query`, since an awaited query's arguments may only use the view's
  // parameters.
  live found = await Server.use_log.entries(answer, Query {
    search: @search,
    filter: @filter,
    sort: @sort,
    page: @page,
    page_size: @page_size,
  })

  live columns = columns_for(@me.is_maintainer)
  live table = data_table.table(
    @found.rows,
    entry => entry.id,
    @columns,
    @query,
    default_sort: "-at",
    server_total: @found.total,
    is_loading: @found.query != @query,
    on.query: (@search, @filter, @sort, @page, @page_size) = value.parts(),
  )

  <title>"Conversations"</title>
  <header>
    <hgroup>
      <h1>"Conversations"</h1>
      <p>
        if @me.is_maintainer {
          "Everywhere that the team has sent "
        } else {
          "Everywhere that you've sent "
        }
        if answer is none { "an answer." } else { "this answer." }
      </p>
    </hgroup>
    if answer is not none {
      <a class="button" href="/conversations">"Show every answer"</a>
    }
  </header>
  <DataTable table={@table} label="Conversations" empty="Nothing has been recorded yet.">
    view cell(entry, field) { <Cell entry={entry} field={field}/> }
  </DataTable>
}

fn columns_for(is_maintainer: Bool) -> List<data_table.Column> {
  statuses =
    Status.all.map(status => FilterOption { value: status.name, label: status_label(status) })
  [
    data_table.column("reference", "Conversation", cell_class: "wraps"),
    data_table.column("title", "Answer", cell_class: "wraps"),
    data_table.column("sender", "Helper", hidden: not is_maintainer),
    data_table.column("at", "Sent"),
    data_table.column("status", "Status", filter: true, options: statuses),
  ]
}

view Cell(entry: Entry, field: Str) {
  match field {
    "reference" => <a class="row-link" href="/conversations/{entry.conversation_id}">
      {short_name(entry.reference)}
    </a>
    "title" => <span>"{entry.title} " <small class="muted">"Version {entry.number}"</small></span>
    "sender" => "{entry.sender}"
    "at" => <RelativeTime at={entry.at} is_past={true}/>
    else => <StatusBadge status={entry.status}/>
  }
}
