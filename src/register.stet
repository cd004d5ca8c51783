// All that's recorded for one organization.
import error
import ./inventory { Entry, Inventory, Withdrawal }
import ./places { has_no_loop }
import ./roster { Roster }
import ./words { Key, Name }

pub type ConfirmationDays = Int where 1 <= it <= 3_650

pub data Register {
  name: Name,
  confirmation_days: ConfirmationDays,  // How long a new confirmation counts.
  inventory: Inventory,
  roster: Roster,
}

// The first person in a register, who administers it.
pub data Founder { key: Key, name: Name }

pub fn Register.new(
  name: Name,
  confirmation_days: ConfirmationDays,
  founder: Founder,
  member: Str,
) -> Register {
  claim if succeeds { result.is_valid() }

  var inventory = Inventory()
  inventory.put_entry(founder.key, Entry { kind: :person, name: founder.name })
  Register { name, confirmation_days, inventory, roster: Roster(founder.key, member) }
}

// Each seat and invitation is for a recorded person, and nobody without a seat has a confirmation.
// No place is inside itself.
pub spec fn Register.is_valid(self) -> Bool {
  (every person: Key {
    if @roster.seats.has(person) or @roster.invitations.has(person) {
      @inventory.entries.get(person)?.kind == :person
    }
  })
    and has_no_loop(@inventory.kept_in)
    and every (_, person), holding in @inventory.holdings {
      holding.confirmed_until is none or @roster.seats.has(person)
    }
}

// Each confirmation was there before, and its holder's seat hasn't changed.
pub spec fn Register.has_only_old_confirmations(self, before: Register) -> Bool {
  every id, holding in @inventory.holdings {
    if holding.confirmed_until is not none {
      before.inventory.holdings.get(id) == holding
        and @roster.seats.get(id.1) == before.roster.seats.get(id.1)
    }
  }
}

// Removes an entry, and all that refers to it.
pub fn Register.remove_entry(edit self, key: Key) {
  claim succeeds == old (@inventory.entries.has(key) and @roster.has_other_administrator(key))
  claim if fails { identical(self, old self) }
  claim if succeeds {
    @inventory.lacks_just_entry(old @inventory, key) and @roster.lacks_just(old @roster, key)
  }

  claim @has_only_old_confirmations(old self)
  claim @name == old @name and @confirmation_days == old @confirmation_days

  _ = error.found(@inventory.kind_of(key))
  @roster.remove(key)
  @inventory.remove_entry(key)
}

// Takes out what a withdrawal is for. A person who leaves loses their seat too.
pub fn Register.withdraw(edit self, withdrawal: Withdrawal) {
  if withdrawal.holder is none { @roster.remove(withdrawal.entry) }
  @inventory.withdraw(withdrawal)
}

// Whoever takes the seat next has to confirm afresh, since the last may have been an impostor.
pub fn Register.unseat(edit self, person: Key) {
  claim succeeds
    == old (@inventory.entries.get(person)?.kind == :person
      and @roster.has_other_administrator(person))
  claim @has_only_old_confirmations(old self)
  claim if (old self).is_valid() { @is_valid() }
  claim @inventory.differs_only_for(person, old @inventory)
  claim if succeeds {
    @roster.lacks_just(old @roster, person) and every (_, holder), holding in @inventory.holdings {
      holder != person or holding.confirmed_until is none
    }
  }

  @inventory.check_is(person, :person)
  @roster.remove(person)
  @inventory.unconfirm_all_held_by(person)
}

// When a confirmation that's given now will expire.
pub fn Register.confirmation_expiry(self, now: Moment) -> Moment { now + 24h * @confirmation_days }
