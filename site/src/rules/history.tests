import ./design { Drawer }

fn numbered(number: Int) -> Design { Design { drawer: Drawer { width: 1000 + number } } }

test "Undo goes through the last 200 steps and then the drawers that were kept, and Redo returns" {
  var history = History()
  for number in 0..500 {
    if number is 7 | 100 | 400 { history.keep(numbered(number)) }
    history.record(numbered(number))
  }

  expected = ([7, 100] + List.filled_by(201, i => 300 + i)).map(numbered)
  var open = numbered(500)
  for design in reverse expected[..202] { expect history.undo(edit open) and open == design }
  expect not history.undo(edit open) and open == numbered(7)
  for design in expected[1..] { expect history.redo(edit open) and open == design }
  expect not history.redo(edit open) and open == numbered(500)
}
