// Every reply, with the outings on which its member has a seat.
import fields
import extra/data_table { DataTable, column }
import ../reach { Member, Metres, Pounds }
import ../state
import ../words
import ./portrait { Portrait }

data ReplyRow {
  name: Text,
  interests: Text,
  free_days: Text,
  budget: Pounds,
  longest_walk: Metres,
  status: Text,
  outings: Text,
}

ReplyRow is fields.Fields

fn row_for(member: Member) -> ReplyRow {
  outings = state.trips.get(member.name) else []
  ReplyRow {
    name: member.name,
    interests: member.interests.map(interest => interest.label).join(", "),
    free_days: member.free_days.map(day => day.short).join(", "),
    budget: member.budget,
    longest_walk: member.longest_walk,
    status: if outings.is_empty() { "Left out" } else { "Has an outing" },
    outings: outings.map(outing => outing.name).join(", "),
  }
}

pub view RepliesTable() {
  live columns = [
    column("name", "Name"),
    column("interests", "Interests", sortable: false, cell_class: "wrap"),
    column("free_days", "Free days", sortable: false),
    column("budget", "Budget"),
    column("longest_walk", "Longest walk"),
    column("status", "This season", filter: true),
    column("outings", "Can go on", sortable: false, cell_class: "wrap"),
  ]
  live rows = state.members.map(member => row_for(member))
  live table = data_table.table(@rows, row => row.name, @columns, default_sort: "name")

  <DataTable table={@table} label="Replies">
    view cell(row, field) {
      is_left_out = row.outings.is_empty()
      match field {
        "name" => <span class="member">
          <span>
            <Portrait name={row.name} mood={if is_left_out { :left_out } else { :going }}/>
          </span>
          {row.name}
        </span>
        "budget" => "{words.money(row.budget)}"
        "longest_walk" => "{words.distance(row.longest_walk)}"
        "status" => <span class="badge" class.success={not is_left_out}>{row.status}</span>
        else => "{@table.cell_text(row, field)}"
      }
    }
  </DataTable>
}
