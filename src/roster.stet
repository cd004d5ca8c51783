// Which members may use a register, and as which of its people.
import error
import server/store
import ./words { Key }

pub const invitation_lifetime = 24h * 7

pub type Role = administrator | trustee

// Ties one of the register's people to the member who logs in as them.
pub data Seat { member: Text, role: Role }

pub type CodeHash = [u8; 32]

// Offers a person's seat to whoever has the code.
pub data Invitation { code_hash: CodeHash, invited_by: Key, expires: Moment }

// Both maps are by person.
pub type Roster {
  pub readonly seats: Map<Key, Seat>,
  pub readonly invitations: Map<Key, Invitation> = Map(),
}
  // A register that nobody can administer would be stranded itself.
  claim any _, seat in @seats { seat.role is :administrator }

  // One member in two seats could confirm for two people.
  // allow(slow-guard): a register has at most 500 people.
  claim every person, seat in @seats {
    every other, other_seat in @seats { other == person or other_seat.member != seat.member }
  }

  // An invitation is for a free seat, and ends when its sender stops being an administrator.
  claim every person, invitation in @invitations {
    not @seats.has(person) and @seats.get(invitation.invited_by)?.role == :administrator
  }

pub Roster is store.Row
pub Roster is Equal

pub fn Roster.new(person: Key, member: Str) -> Roster {
  var seats = Map<Key, Seat>()
  seats[person] = Seat { member, role: :administrator }
  Roster { seats }
}

pub fn Roster.is_administrator(self, member: Str) -> Bool {
  claim result == any person: Key { @seats.get(person) == Seat { member, role: :administrator } }

  @seats.any((_, seat) => seat.member == member and seat.role is :administrator)
}

// The person that this member logs in as, and their role.
pub fn Roster.seat_of(self, member: Str) -> (Key, Role)? {
  claim if result is some((person, role)) { @seats.get(person) == Seat { member, role } }
  claim every person, seat in @seats { seat.member != member or result == (person, seat.role) }

  for person, seat in @seats {
    if seat.member == member { return (person, seat.role) }
  }

  none
}

// Replaces any earlier invitation for this person.
pub fn Roster.invite(edit self, person: Key, invitation: Invitation) {
  require @seats.get(invitation.invited_by)?.role == :administrator

  if @seats.has(person) {
    fail error.conflict("They already have a seat.", code: "already_seated")
  }

  @invitations[person] = invitation
}

pub fn Roster.has_invitation_from(self, sender: Key) -> Bool {
  @invitations.any((_, invitation) => invitation.invited_by == sender)
}

pub fn Roster.end_invitations_from(edit self, sender: Key) {
  @invitations.retain((_, invitation) => invitation.invited_by != sender)
}

// A member may take a trustee's seat that was offered, or give up their own.
pub spec fn is_own_seat_change(member: Str, before: Roster, after: Roster) -> Bool {
  every person: Key {
    (was, seat) = (before.seats.get(person), after.seats.get(person))
    is_taken = before.invitations.has(person) and seat == Seat { member, role: :trustee }
    is_given_up = was?.member == member and seat is none
    (seat == was or is_taken or is_given_up)
      and after.invitations.get(person)
        == if is_taken { none } else { before.invitations.get(person) }
  }
}

// Seats the member as a trustee, so that a code that goes astray doesn't show the whole register.
pub fn Roster.accept(edit self, code_hash: CodeHash, member: Str, now: Moment) {
  claim succeeds
    == old ((every _, seat in @seats { seat.member != member })
      and any _, invitation in @invitations {
        invitation.code_hash == code_hash and now < invitation.expires
      })

  // The only seat that changes is the one that the code is for.
  claim is_own_seat_change(member, old self, self)
  claim every person: Key {
    @seats.get(person) == (old @seats).get(person)
      or ((old @invitations).get(person) is some(invitation)
        and invitation.code_hash == code_hash
        and now < invitation.expires
        and @seats.get(person) == Seat { member, role: :trustee })
  }

  person = error.found(@invitations.keys().first_where(invited => {
    @invitations[invited].code_hash == code_hash and now < @invitations[invited].expires
  }))

  if @seat_of(member) is not none {
    fail error.conflict("You already have a seat in this register.", code: "already_seated")
  }

  @invitations.retain((other, _) => other != person)
  @seats[person] = Seat { member, role: :trustee }
}

pub fn Roster.set_role(edit self, person: Key, role: Role) {
  claim if succeeds { @seats.get(person)?.role == role }
  claim every other: Key {
    other == person or @seats.get(other) == (old @seats).get(other)
  }

  seat = error.found(@seats.get(person))
  if role is :trustee {
    @check_has_other_administrator(person)
    @end_invitations_from(person)
  }

  @seats[person] = Seat { ..seat, role }
}

pub spec fn Roster.has_other_administrator(self, person: Key) -> Bool {
  any other, seat in @seats { other != person and seat.role is :administrator }
}

// The person's seat has gone, with each invitation to or from them, and the rest are as they were.
pub spec fn Roster.lacks_just(self, before: Roster, gone: Key) -> Bool {
  every person: Key {
    invitation = before.invitations.get(person)
    is_ended = person == gone or invitation?.invited_by == gone
    @seats.get(person) == (if person == gone { none } else { before.seats.get(person) })
      and @invitations.get(person) == if is_ended { none } else { invitation }
  }
}

// Takes away this person's seat or invitation, if they have one.
pub fn Roster.remove(edit self, person: Key) {
  claim succeeds == (old self).has_other_administrator(person)
  claim if succeeds { @lacks_just(old self, person) } else { identical(self, old self) }

  @check_has_other_administrator(person)
  @invitations.retain((other, invitation) => other != person and invitation.invited_by != person)
  @seats.retain((other, _) => other != person)
}

fn Roster.check_has_other_administrator(self, person: Key) {
  if not @seats.any((other, seat) => other != person and seat.role is :administrator) {
    fail error.conflict("Appoint another administrator first.", code: "last_administrator")
  }
}
