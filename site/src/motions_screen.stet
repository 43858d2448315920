// The record of every motion.
import icons { Icon }
import locale
import extra/data_table
import extra/data_table { FilterOption, Query }
import ../../src/account
import ../../src/motions
import ./layout { Shell }
import ./motion_parts { OutcomeBadge, TallyBar }

view MotionsScreen(
  edit search: Text = "",
  edit filter: Text = "",
  edit sort: Text = "",
  edit page: Int = 1,
  edit page_size: Int = 25,
) at "/motions" in Shell {
  live rows = await Server.motions.list()
  live me = await Server.account.me()
  live query = Query {
    search: @search,
    filter: @filter,
    sort: @sort,
    page: @page,
    page_size: @page_size,
  }

  live columns = motion_columns()
  live table = data_table.table(
    @rows,
    motion => "{motion.number}",
    @columns,
    @query,
    on.query: (@search, @filter, @sort, @page, @page_size) = value.parts(),
  )

  <title>"Motions"</title>
  <header>
    <hgroup>
      <h1>"Motions"</h1>
      <p>"A motion passes only with a yes from more than half of its seats."</p>
    </hgroup>
    if @me.lab is not none { <ProposeLink/> }
  </header>
  <data_table.DataTable table={@table} label="Motions" empty="No motions have been proposed yet.">
    view cell(motion, field) {
      match field {
        "title" => <a class="row-link two-lines" href="/motions/{motion.number}">
          <strong>{motion.title}</strong>
          <small>
            "Motion {motion.number}"
            if motion.comments > 0 { " · {motion.comments.with_noun("comment", "comments")}" }
          </small>
        </a>
        "lab" => "{motion.lab}"
        "opened_on" => "{locale.date(motion.opened_on)}"
        "votes" => <TallyBar tally={motion.tally}/>
        else => <OutcomeBadge outcome={motion.outcome}/>
      }
    }
  </data_table.DataTable>
}

pub view ProposeLink() {
  <a class="button primary" href="/propose"><Icon name={icons.plus}/>"Propose a motion"</a>
}

fn motion_columns() -> List<data_table.Column> {
  [
    data_table.column("title", "Motion", cell_class: "wrap"),
    data_table.column("lab", "Proposed by", filter: true),
    data_table.column("opened_on", "Opened"),
    data_table.column("votes", "Votes", has_data: false),
    data_table.column("outcome", "Result", filter: true, cell_class: "card-top"),
  ]
}
