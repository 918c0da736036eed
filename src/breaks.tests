import ./samples { between }

test "a break interrupts what overlaps it, but not what only meets it" {
  breaks = Breaks([between(500, 600), between(100, 400), between(150, 200)])
  expect breaks.interrupt(each(between(0, 101), between(300, 310), between(450, 900)))
  expect not breaks.interrupt(each(between(0, 100), between(400, 500), between(600, 900)))
}

expect not Breaks([]).interrupt(between(0, 100))
