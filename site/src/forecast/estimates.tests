const hundred = Estimate { mean: 100.0, variance: 400.0 }

expect hundred.chance_of_reaching(100.0) == 0.5
expect hundred.chance_of_reaching(125.63).to_fixed(3) == "0.100"
expect hundred.mean_shortfall(100.0).to_fixed(1) == "8.0"
expect hundred.mean_shortfall(1000.0).to_fixed(1) == "900.0"
expect Estimate { mean: 5.0 }.chance_of_reaching(5.0) == 1.0
expect Estimate { mean: 5.0 }.mean_shortfall(5.0) == 0.0
