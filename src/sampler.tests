import ./alu { alu, group_of }

// Each change is a time and a value of alu's clock.
fn samples_taken(changes: [(u64, Value)]) -> Int {
  var sampler = Sampler([group_of(alu)])
  clock = sampler.names().find("top.clk") else panic("the clock has a slot")
  for (time, value) in changes { sampler.add(time, clock, value) }
  sampler.finish()[0].counts.samples
}

test "all the changes at one time are one step" {
  expect samples_taken([(0, 0), (4, 1), (4, 0), (4, 1)]) == 1
  expect samples_taken([(0, 0), (4, 1), (4, 0), (5, 0)]) == 0
  expect samples_taken([(0, 0), (0, 1)]) == 0
}

test "an edge at the last time that there is still counts" {
  expect samples_taken([(0, 0), (u64.max_value(), 1)]) == 1
}
