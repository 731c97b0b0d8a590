vendor Miner
  sells 5 ore for 10
vendor Smith
  buys 1 sword for 20
recipe 2 ore -> 1 bar
recipe 2 bar -> 1 sword fee 3
