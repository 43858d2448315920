// The calendar's tables, with a row for each lab and a column for each month.
import icons { Icon }
import locale
import time { YearMonth }
import extra/data_table
import ../../src/calendar { Calendar, GroupCalendar, Place }
import ./words

const on_one_page = data_table.Query { page_size: 1_000_000 }

pub view SeatTables(calendar: Calendar) {
  for group in calendar.groups {
    <GroupTable group={group} months={calendar.months} this_month={calendar.this_month}/>
  }
}

view GroupTable(group: GroupCalendar, months: List<YearMonth>, this_month: YearMonth) {
  live name = words.group_name(group.group)
  live columns = columns_for(months, this_month)
  live table = data_table.table(group.labs, lab => lab.id, @columns, on_one_page)

  <div class="stack seat-table {group.group.name}-users">
    <hgroup>
      <h2 class="group-name">"{@name}"</h2>
      for index, sharing in group.sharings key index {
        <p>
          if index > 0 {
            <strong>"From {words.month_and_year(sharing.since)}: "</strong>
          }
          {words.describe_sharing(sharing)}
        </p>
      }
    </hgroup>
    <data_table.Table table={@table} label={@name} cards={false} class="pin-first">
      view cell(lab, field) {
        if months.find_where(month => "{month}" == field) is some(index) {
          <Mark place={lab.places.get(index) else :not_in_group}/>
        } else if field == "name" {
          <span class.mine={lab.is_mine}>{lab.name}</span>
        } else {
          "{lab.turns}"
        }
      }
    </data_table.Table>
  </div>
}

fn columns_for(months: [YearMonth], this_month: YearMonth) -> List<data_table.Column> {
  var columns: List<data_table.Column> = [
    data_table.column("name", "Lab", sortable: false, cell_class: "wrap"),
  ]
  for month in months {
    name = locale.date(month.first_day(), :short_month)
    label = if month.month == 1 { "{name} ’{(month.year % 100).zero_pad(2)}" } else { name }
    cell_class: HtmlName = if month == this_month { "month this-month" } else { "month" }
    columns.push(data_table.column("{month}", label, cell_class: cell_class, has_data: false))
  }

  columns.push(data_table.column("turns", "Turns", sortable: false))
  columns
}

view Mark(place: Place) {
  match place {
    :seated => <span class="mark seated" role="img" aria-label="Seated">
      <Icon name={icons.armchair}/>
    </span>
    :waiting => <span class="mark waiting" role="img" aria-label="Not seated"></span>
    :not_in_group => <span class="mark absent" role="img" aria-label="Not in this group"></span>
  }
}
