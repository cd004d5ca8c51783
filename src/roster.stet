// Which members may use a register, and as which of its people.
import error
import server/store
import ./words { Key }

pub type Role = administrator | trustee

// Ties one of the register's people to the member who logs in as them.
pub data Seat { member: Text, role: Role }

pub type Roster { pub readonly seats: Map<Key, Seat> }  // by person
  // A register that nobody can administer would be stranded itself.
  claim any _, seat in @seats { seat.role is :administrator }

pub Roster is store.Row
pub Roster is Equal

pub fn Roster.new(person: Key, member: Str) -> Roster {
  var seats = Map<Key, Seat>()
  seats[person] = Seat { member, role: :administrator }
  Roster { seats }
}

pub fn Roster.is_administrator(self, member: Str) -> Bool {
  @seats.any((_, seat) => seat.member == member and seat.role is :administrator)
}

// The person that this member logs in as, and their role.
pub fn Roster.seat_of(self, member: Str) -> (Key, Role)? {
  claim if result is some((person, role)) { @seats.get(person) == Seat { member, role } }

  for person, seat in @seats {
    if seat.member == member { return (person, seat.role) }
  }

  none
}

// Takes away this person's seat, if they have one.
pub fn Roster.remove(edit self, person: Key) {
  @check_has_other_administrator(person)
  @seats.retain((other, _) => other != person)
}

fn Roster.check_has_other_administrator(self, person: Key) {
  if not @seats.any((other, seat) => other != person and seat.role is :administrator) {
    fail error.conflict("Appoint another administrator first.", code: "last_administrator")
  }
}
