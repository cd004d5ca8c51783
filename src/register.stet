// All that's recorded for one organization.
import ./roster { Roster }
import ./words { Key, Name }

pub type ConfirmationDays = Int where 1 <= it <= 3_650

pub data Register {
  name: Name,
  confirmation_days: ConfirmationDays,  // How long a new confirmation counts.
  roster: Roster,
}

// A new register, whose administrator is the member who made it.
pub fn Register.new(
  name: Name,
  confirmation_days: ConfirmationDays,
  person: Key,
  member: Str,
) -> Register {
  Register { name, confirmation_days, roster: Roster(person, member) }
}
