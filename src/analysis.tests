fn sheet(oxides: [(Oxide, Percent)], loss: Percent) -> Analysis {
  Analysis.new(Map.of_pairs(oxides), loss)
}

test "ideal formulas give the textbook analyses" {
  expect Analysis.ideal("CaO·CO2") == sheet([(:calcia, 56.029)], 43.971)
  expect Analysis.ideal("Al2O3·2SiO2·2H2O")
    == sheet([(:alumina, 39.495), (:silica, 46.548)], 13.957)
  expect Analysis.ideal("SiO2") == sheet([(:silica, 100)], 0)
}

test "a gram of whiting leaves a hundredth of a mole of lime" {
  whiting = Analysis.ideal("CaO·CO2")
  expect (whiting.moles_per_gram()[Int(Oxide.calcia)] - 1.0 / 100.086).abs() < 1e-6
  expect (whiting.fired_fraction() - 0.5603).abs() < 1e-4
}

test "a sheet for the fired material gives the same moles as one for the raw powder" {
  raw = sheet([(:alumina, 36), (:silica, 44)], 20)
  fired = sheet([(:alumina, 45), (:silica, 55)], 20)
  expect raw.basis() == :raw and fired.basis() == :fired
  for at, moles in raw.moles_per_gram() {
    expect (moles - fired.moles_per_gram()[at]).abs() < 1e-12
  }
}

test "a sheet that's far from 100 is refused" {
  // Whiting with its loss left out mustn't pass for pure lime.
  expect sheet([(:calcia, 56)], 0) fails BadTotal { total: 56 }
  expect sheet([(:calcia, 56)], 40.999) fails BadTotal { .. }
  expect sheet([(:calcia, 56)], 47.001) fails BadTotal { .. }
  expect sheet([], 0) fails BadTotal { total: 0 }
  expect sheet([(:calcia, 56)], 41).total() == 97
  expect sheet([(:calcia, 56)], 47).total() == 103
}

test "a gum burns away altogether" {
  gum = sheet([], 100)
  expect gum.fired_fraction() == 0.0 and gum.moles_per_gram().all(moles => moles == 0.0)
}

fn basis_for(silica: Percent, loss: Percent) -> Basis? {
  sheet([(:silica, silica)], loss).basis() catch _ { return none }
}

// A sheet is for the fired material if its oxides total 99 to 101, and the loss takes it past 101.
test basis_for {
  99, 2         => :raw
  99, 2.001     => :fired
  98.999, 2.002 => :raw
  98.999, 14    => none
  100, 0        => :raw
  100, 100      => :fired
}

test "oxides that total over 101 are never read as a sheet for the fired material" {
  expect sheet([(:silica, 100), (:alumina, 1)], 14).basis() == :fired
  expect sheet([(:silica, 100), (:alumina, 1.001)], 14) fails BadTotal { .. }
}
