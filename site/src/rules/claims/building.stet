// What a change may do to the model of the building.
part of office

pub proof fn the_model_stays_as_set(before: Office, change: Change, now: Moment, after: Office) {
  require becomes(before, change, now, after)

  // The model only changes where the clerk corrects it, and the sample stays the sample.
  claim if change is :set_home(address, home) {
    every other: Address {
      after.building.homes.get(other)
        == if other == address { home } else { before.building.homes.get(other) }
    }
  } else {
    identical(after.building, before.building)
  }

  claim after.is_practice() == before.is_practice()
  claim if before.is_whole() { after.is_whole() }
}

spec fn is_renamed(before: Building, after: Building, home: Address) -> Bool {
  after.homes.get(home)?.tenant != before.homes.get(home)?.tenant
}
