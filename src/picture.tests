test "a field is drawn with its letters and numbers" {
  expect draw(field.new(:paddock)).lines().first_items(4) == [
    "     a  b  c  d  e  f  g  h  i  j  k  l  m  n  o  p  q  r  s  t  u",
    "  1  .  .  .  .  .  .  .  .  .  . ### .  .  .  .  .  .  .  .  .  .",
    "  2  .  .  .  .  .  .  .  .  .  . ### .  .  .  .  .  .  .  .  .  .",
    "  3  .  S> .  .  .  .  J1 .  .  .  .  .  .  .  T2 .  .  .  .  .  .",
  ]
}

test "every course can be drawn" { expect draw_courses().contains("{each(Course.all).name}: ") }
