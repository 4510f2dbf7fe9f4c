// The apartments that the open jobs need to get into, and what each tenant has said.
import fields
import extra/data_table
import ../rules/wording { job_number }
import ../state
import ../times
import ./parts { AnswerField, VisitTime }

// The table sorts by these fields. `position` is the row's place in the desk's access list.
data AccessRow { position: Size, home: Text, job: Int, why: Text, due: Moment, is_agreed: Bool }
pub AccessRow is fields.Fields

pub view AccessTable() {
  live columns = [
    data_table.column("home", "Home", width: 72),
    data_table.column("job", "Job", width: 64),
    data_table.column("why", "Why", width: 208),
    data_table.column("due", "Needed by", width: 236, cell_class: "wrap"),
    data_table.column("is_agreed", "Agreed", width: 132),
  ]
  live table =
    data_table.table(access_rows(), row => "{row.home} {row.job}", @columns, is_paged: false)

  <data_table.Table
    table={@table}
    label="Apartments needing access"
    empty="No open job needs anyone let in."
  >
    view cell(row, field) {
      access = state.access_list.get(row.position) else return
      ask = state.contacts.ask_for(access)
      match field {
        "home" => <strong>{row.home}</strong>
        "due" => <div>
          <span class.overdue={row.due < state.now}>{times.label(row.due)}</span>
          if ask is some(it) {
            <div><strong>"Visit "</strong><VisitTime visit={it.visit} due={row.due}/></div>
          }
        </div>
        "is_agreed" if ask is some(it) => <AnswerField ask={it}/>
        "is_agreed" => <input
          type="checkbox"
          aria-label="Access to {row.home} agreed for job {row.job}"
          checked={row.is_agreed}
          on.change={state.apply(:set_access(access, checked))}
        />
        "job" => "{row.job}"
        else => "{row.why}"
      }
    }
  </data_table.Table>
}

fn access_rows() -> List<AccessRow> {
  List.filled_by(state.access_list.size, position => {
    access = state.access_list[position]
    AccessRow {
      position,
      home: access.home.label(),
      job: job_number(access.terms.job),
      why: access.need.label,
      due: access.terms.due,
      is_agreed: state.contacts.counts_as_agreed(access),
    }
  })
}
