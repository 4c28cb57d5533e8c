fn all_dials(drawn: Design) -> List<Dial> { parts_of(drawn).flat_map(part => part.dials()) }

fn turned(take drawn: Design, dial: Dial, sign: Int, step: Step) -> Design {
  dial.turn(edit drawn, sign, step)
  drawn
}

test "a dial changes its own reading and no other, and turns back" {
  start = Design.starter()
  step = each(Step.all)
  for dial in all_dials(start) {
    changed = turned(start, dial, 1, step)
    expect all_dials(start).filter(other => other.reading(changed) != other.reading(start))
      == [dial]
    expect turned(changed, dial, -1, step) == start
  }
}

test "the seams swing all the way around" {
  var drawn = Design.starter()
  for _ in 0..72 { Dial.swing.turn(edit drawn, 1, :coarse) }
  expect drawn == Design.starter()
  expect wrapped(1801) == -1799 and wrapped(-1800) == 1800
}

test "a dial stops at the end of its range" {
  var drawn = Design.starter()
  drawn.sail.corners[2].y = 100_000
  drawn.cloth = Cloth { width: 100, overlap: 50 }
  expect turned(drawn, :corner_y(2), 1, :fine) fails Refusal { .. }
  expect turned(drawn, :overlap, 1, :fine) fails Refusal { .. }
  expect turned(drawn, :cloth_width, -1, each(Step.all)) fails Refusal { .. }
}
