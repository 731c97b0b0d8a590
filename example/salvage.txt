vendor Smith
  sells 1 ingot for 100
  buys 1 ingot for 10
recipe 10 ingot -> 1 plate
salvage 1 plate -> 11 ingot
