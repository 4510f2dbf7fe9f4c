// A home's waiting reports, and the open jobs that it's part of. Other services' are faint.
import icons { Icon }
import ../rules/building { Address, Service }
import ../rules/wording
import ../state
import ./geometry
import ./parts

pub view Markers(address: Address, service: Service) {
  live reports =
    state.waiting.map(id => state.desk.entries[id].report).filter(report => report.home == address)
  live jobs = state.open_jobs.filter(job => job.involves(state.desk, address))

  at = geometry.corner(state.building, address)

  <g class="markers" data-home={address.label()} transform="translate({at.x} {at.y})">
    for i, report in @reports[..min(3, @reports.size)] key i {
      <g
        class="report"
        class.faint={report.symptom.fault.service is some(its) and its != service}
        data-service={report.symptom.fault.service}
        transform="translate({88 - i * 18} 21)"
      >
        <circle r="14"/>
        <Icon name={parts.symptom_icon(report.symptom)} x="-9" y="-9" width="18" height="18"/>
      </g>
    }
    if @jobs.first() is some(job) {
      more = if @jobs.size > 1 { " +{@jobs.size - 1}" } else { "" }
      <g
        class="job"
        class.faint={job.job.fault.service is some(its) and its != service}
        transform="translate(10 52)"
      >
        <rect width={if @jobs.size > 1 { 62 } else { 50 }} height="19" rx="4"/>
        <text x="5" y="13.5">"Job {wording.job_number(job.id)}{more}"</text>
      </g>
    }
  </g>
}
