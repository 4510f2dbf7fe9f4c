import ./suggest
import ./summary

test "Monday's messages show each kind of suggestion" {
  office = monday()
  best = summary.waiting(office.desk).map(id => {
    first = suggest.suggestions(office.building, office.desk, id).first()
    "{office.desk.entries[id].report.home.label()} {first?.kind.name else "none"}"
  })

  expect best == [
    "2B shared_fault", "4D shared_fault", "3B known_fault", "5C shared_fault",
    "2D failed_fix", "3D separate", "1A duplicate", "5A none",
  ]
  now = office.practice_time else panic("the sample has a clock of its own")
  expect calls.owed(office.building, office.desk, office.contacts, now) == []
}
