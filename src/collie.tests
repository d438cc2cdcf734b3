import ./helpers { cell }

// The collie has just cleared jump 2 of the meadow, and tunnel 3 is ahead and to its right.
fn at_jump_2(speed: Speed) -> Collie { Collie { cell: cell("m2"), heading: :east, speed } }

fn meadow_with(kind: Kind, at: Str) -> Field {
  var meadow = field.new(:meadow)
  meadow.add_decoy(kind, cell(at), "bob") catch _ { panic("the decoy was refused") }
  meadow
}

fn pick(dog: Collie, field: Field, handler: Str, cue: Cue? = none) -> Text {
  "{dog.options(field, cell(handler), cue)[0].obstacle}"
}

test "a pull is the sum of its parts" {
  option = at_jump_2(:run).options(field.new(:meadow), cell("p5"), :right)[0]
  expect "{option.obstacle}" == "tunnel 3"
  expect option.pull == Pull { appeal: 10, nearness: 22, line: 8, handler: 30, cue: 30 }
  expect option.pull.total() == 100
}

test "a fast collie takes what's straight ahead, where a slow one turns" {
  field = meadow_with(:tunnel, "u2")
  expect pick(at_jump_2(:sprint), field, "a11") == "bob's tunnel at u2"
  expect pick(at_jump_2(:trot), field, "a11") == "tunnel 3"
  expect pick(at_jump_2(:sprint), field, "a11", :steady) == "tunnel 3"
  expect pick(at_jump_2(:trot), field, "a11", :go) == "bob's tunnel at u2"
}

test "a handler or a cue can draw the collie off a decoy" {
  field = meadow_with(:jump, "q2")
  expect pick(at_jump_2(:run), field, "a11") == "bob's jump at q2"
  expect pick(at_jump_2(:run), field, "r6") == "tunnel 3"
  expect pick(at_jump_2(:run), field, "a11", :right) == "tunnel 3"
  expect pick(at_jump_2(:run), field, "a11", :left) == "bob's jump at q2"
}

test "a collie can't see through a hedge, or behind it unless it's called" {
  meadow = field.new(:meadow)
  dog = Collie { cell: cell("i4"), heading: :east, speed: :run }
  expect dog.view_of(meadow, cell("i1"), none) == :in_view
  expect dog.view_of(meadow, cell("i4"), none) == :in_view
  expect dog.view_of(meadow, cell("f2"), none) == :behind_collie
  expect dog.view_of(meadow, cell("f2"), :here) == :in_view
  expect dog.view_of(meadow, cell("j8"), each(none, Cue.here)) == :behind_hedge
  expect dog.options(meadow, cell(each("f2", "j8")), none).all(option => option.pull.handler == 0)
}

test "speed builds on a straight line and drops in a hairpin" {
  expect at_jump_2(:trot).speed_after(1, none) == :run
  expect at_jump_2(:run).speed_after(0, :left) == :sprint
  expect at_jump_2(:sprint).speed_after(-2, none) == :sprint
  expect at_jump_2(:sprint).speed_after(3, none) == :trot
  expect at_jump_2(:sprint).speed_after(0, :steady) == :trot
  expect at_jump_2(:trot).speed_after(4, :go) == :sprint
}
