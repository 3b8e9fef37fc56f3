const blank = Sheet {
  from_location_id: 1,
  to_location_id: 2,
  status: :open,
  released_by: none,
  received_by: none,
}

fn keeper(id: Int, take location_ids: List<Int>) -> Signer { Signer { id, location_ids } }

test "the second signature completes a handover, whichever side it's from" {
  (ann, bo) = (keeper(7, [1]), keeper(8, [2]))
  done = Sheet { ..blank, status: :completed, released_by: 7, received_by: 8 }
  expect blank.signed(:release, ann).status == :open
  expect blank.signed(:release, ann).signed(:receive, bo) == done
  expect blank.signed(:receive, bo).signed(:release, ann) == done
}

test "someone who looks after both locations signs for only one" {
  ann = keeper(7, [1, 2])
  expect blank.signed(:release, ann).signed(:receive, ann) fails :same_person
  expect blank.signed(:receive, ann).signed(:release, ann) fails :same_person
}

test "a signature is refused for another's location, a signed side or a cancelled handover" {
  expect blank.signed(:release, keeper(8, [2])) fails :not_their_location
  expect blank.signed(:receive, keeper(8, [])) fails :not_their_location
  expect blank
    .signed(:release, keeper(7, [1]))
    .signed(:release, keeper(9, [1])) fails :already_signed
  expect Sheet { ..blank, status: :cancelled }.signed(:release, keeper(7, [1])) fails :not_open
}
