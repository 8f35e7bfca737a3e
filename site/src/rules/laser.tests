import ./design { DividerSettings, Fit }
import ./stock { Margin, StockBoard }

test "the kerf has to be under the slot width, and at most twice the margin" {
  (fit, kerf, margin, faults) = each<(Fit, Kerf, Margin, List<KerfFault>)>(
    (:easy, 31, 50, []),
    (:easy, 32, 50, [:fills_the_slots]),
    (:loose, 33, 50, []),
    (:exact, 30, 50, [:fills_the_slots]),
    (:easy, 0, 0, []),
    (:easy, 20, 10, []),
    (:easy, 21, 10, [:leaves_the_board]),
    (:easy, 50, 0, [:fills_the_slots, :leaves_the_board]),
  )

  expect kerf_faults(Design {
    dividers: DividerSettings { fit },
    stock: StockBoard { kerf, margin },
  }) == faults
}
