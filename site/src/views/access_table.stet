// The apartments that the open jobs need to get into, and whether each tenant has agreed.
import fields
import extra/data_table
import ../rules/wording { job_number }
import ../state
import ../times

// The table sorts by these fields. `position` is the visit's place in the desk's list.
data AccessRow { position: Size, home: Text, job: Int, why: Text, due: Moment, is_agreed: Bool }
pub AccessRow is fields.Fields

pub view AccessTable() {
  live columns = [
    data_table.column("home", "Home", width: 72),
    data_table.column("job", "Job", width: 64),
    data_table.column("why", "Why", width: 220),
    data_table.column("due", "Needed by", width: 170),
    data_table.column("is_agreed", "Agreed", width: 80),
  ]
  live table =
    data_table.table(access_rows(), row => "{row.home} {row.job}", @columns, is_paged: false)

  <data_table.Table
    table={@table}
    label="Apartments needing access"
    empty="No open job needs anyone let in."
  >
    view cell(row, field) {
      visit = state.visits.get(row.position) else return
      match field {
        "home" => <strong>{row.home}</strong>
        "due" => <span class.overdue={row.due < state.now}>{times.label(row.due)}</span>
        "is_agreed" => <input
          type="checkbox"
          aria-label="Access to {row.home} agreed for job {row.job}"
          checked={row.is_agreed}
          on.change={state.apply(:set_access(visit, checked))}
        />
        "job" => "{row.job}"
        else => "{row.why}"
      }
    }
  </data_table.Table>
}

fn access_rows() -> List<AccessRow> {
  List.filled_by(state.visits.size, position => {
    visit = state.visits[position]
    AccessRow {
      position,
      home: visit.home.label(),
      job: job_number(visit.terms.job),
      why: visit.need.label,
      due: visit.terms.due,
      is_agreed: state.office.contacts.has_access(visit),
    }
  })
}
