test "a scenario's code reads back as that scenario" (scenario: Scenario) {
  expect Scenario.from_code(scenario.code()) == scenario
}

expect Scenario.from_code("0_12_3_12_290_18_3_100_8_clear_1") is not none
expect Scenario.from_code("0_13_3_12_290_18_3_100_8_clear_1") is none
expect Scenario.from_code("0_12_3_12_290_18_3_100_8_clear") is none
