// The sample and the clerk's own building. One is in use, and the other is put away.
import json { Json }
import ./office { Office }

pub data Shelf is Json { current: Office, put_away: Office? = none }

// Puts an office in use. It replaces the one of its own kind, and never the other.
pub fn Shelf.open(edit self, take office: Office) {
  claim @current == office
  claim @put_away
    == if office.is_practice() == old @current.is_practice() { old @put_away } else { old @current }

  if office.is_practice() != @current.is_practice() { @put_away = @current }
  @current = office
}

pub fn Shelf.own(self) -> read Office? {
  if @current.is_practice() { @put_away } else { @current }
}
