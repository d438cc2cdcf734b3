test "nothing is kept of a client or a ring once everyone has gone" {
  var hall = Hall {}, tx = Tx.for_test()
  ids = [hall.connect(), hall.connect()]
  for id in ids { hall.join(edit tx, id, "park", "p{id}") }
  if each(false, true) {
    hall.start_trial(edit tx, ids[0], none)
  } else {
    hall.act(edit tx, ids[0], :start(none))
  }

  for id in ids { hall.disconnect(edit tx, id) }
  expect hall.clients.is_empty() and hall.client_of.is_empty() and hall.rings.is_empty()
}

test "an outbox that isn't emptied stops growing" {
  var hall = Hall {}, tx = Tx.for_test()
  id = hall.connect()
  for _ in 0..100 { hall.tell(edit tx, id, "x".repeat(1000)) }
  outbox = hall.take_outbox(id)
  expect outbox.is_last and outbox.text.ends_with("x\nYou fell too far behind. Goodbye.\n")
  expect outbox.text.count("x\n") == 65
}

type Delivery = sent | left_in_outbox | fell_behind

test "a player who comes back is shown the runs, whatever became of them before" {
  var hall = Hall {}, tx = Tx.for_test()
  [ann, bob, bob_again] = [hall.connect(), hall.connect(), hall.connect()]
  hall.join(edit tx, ann, "park", "ann")
  hall.join(edit tx, bob, "park", "bob")
  hall.start_trial(edit tx, ann, none)
  bobs_key = hall.take_outbox(bob).text.trim().last_bytes(8)
  for id in [ann, bob, ann, bob] { hall.act(edit tx, id, :pass) }
  hall.act(edit tx, bob, :ready)

  delivery = each(Delivery.all)
  if delivery is :fell_behind { hall.tell(edit tx, bob, "x".repeat(max_outbox_size)) }
  hall.act(edit tx, ann, :ready)
  if delivery is not :left_in_outbox { _ = hall.take_outbox(bob) }
  if each(false, true) { hall.disconnect(edit tx, bob) }

  hall.come_back(edit tx, bob_again, "park", "bob", bobs_key)
  expect hall.take_outbox(bob_again).text.count("They're off!") == 1
}
