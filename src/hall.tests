test "nothing is kept of a client or a ring once everyone has gone" {
  var hall = Hall {}, tx = Tx.for_test()
  ids = [hall.connect(), hall.connect()]
  for id in ids { hall.join(edit tx, id, "park", "p{id}") }
  if each(false, true) {
    hall.start_trial(edit tx, ids[0], none)
  } else {
    hall.act(edit tx, ids[0], :start(none))
  }

  for id in ids { hall.disconnect(edit tx, id) }
  expect hall.clients.is_empty() and hall.client_of.is_empty() and hall.rings.is_empty()
}

test "an outbox that isn't emptied stops growing" {
  var hall = Hall {}, tx = Tx.for_test()
  id = hall.connect()
  for _ in 0..100 { hall.tell(edit tx, id, "x".repeat(1000)) }
  outbox = hall.take_outbox(id)
  expect outbox.is_last and outbox.text.ends_with("x\nYou fell too far behind. Goodbye.\n")
  expect outbox.text.count("x\n") == 65
}
