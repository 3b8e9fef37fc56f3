// The rules for signing a handover. Nothing here reads the database.
import json { Json }
import sql { Row }

pub type Status = open | completed | cancelled
pub Status is Json
pub Status is Row

pub data Sheet is Json, Row {
  from_location_id: Int,
  to_location_id: Int,
  status: Status,
  released_by: Int?,
  received_by: Int?,
}

pub type Side = release | receive

// A custodian, with the locations that they look after now.
pub data Signer { id: Int, location_ids: List<Int> }

pub type Refusal = not_open | not_their_location | already_signed | same_person

pub spec fn Sheet.is_signed_by_two(self) -> Bool {
  @released_by is some(releaser) and @received_by is some(receiver) and releaser != receiver
}

// Returns the sheet with one more signature. The two sides may sign in either order.
pub fn Sheet.signed(self, side: Side, signer: Signer) -> Sheet {
  claim if side == :release {
    succeeds
        == (@status == :open
          and signer.location_ids.has(@from_location_id)
          and @released_by is none
          and @received_by != signer.id)
      and (fails or result == Sheet { ..self, released_by: signer.id, status: result.status })
  }

  claim if side == :receive {
    succeeds
        == (@status == :open
          and signer.location_ids.has(@to_location_id)
          and @received_by is none
          and @released_by != signer.id)
      and (fails or result == Sheet { ..self, received_by: signer.id, status: result.status })
  }

  claim if succeeds {
    result.status == if result.is_signed_by_two() { :completed } else { :open }
  }

  (location_id, own, other) = match side {
    :release => (@from_location_id, @released_by, @received_by)
    :receive => (@to_location_id, @received_by, @released_by)
  }

  if not signer.location_ids.has(location_id) { fail Refusal.not_their_location }
  if @status != :open { fail Refusal.not_open }
  if own is not none { fail Refusal.already_signed }
  if other == signer.id { fail Refusal.same_person }

  status: Status = if other is none { :open } else { :completed }
  match side {
    :release => Sheet { ..self, status, released_by: signer.id }
    :receive => Sheet { ..self, status, received_by: signer.id }
  }
}
