test "a field is drawn with its letters and numbers" {
  expect draw(field.new(:paddock)).lines().first_items(4) == [
    "     a  b  c  d  e  f  g  h  i  j  k  l  m  n  o  p  q  r  s  t  u",
    "  1  .  .  .  .  .  .  .  .  .  . ### .  .  .  .  .  .  .  .  .  .",
    "  2  .  .  .  .  .  .  .  .  .  . ### .  .  .  .  .  .  .  .  .  .",
    "  3  .  S> .  .  .  .  J1 .  .  .  .  .  .  .  T2 .  .  .  .  .  .",
  ]
}

test "every course can be drawn" { expect draw_courses().contains("{each(Course.all).name}: ") }

test "a decoy is drawn in parentheses" {
  var laid_out = field.new(:meadow)
  laid_out.add_decoy(:tunnel, Cell { x: 1, y: 4 }, "ann")
  expect draw(laid_out).contains("\n  5  . (T) . ")
}
