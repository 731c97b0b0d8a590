exclusive "Miners' Guild", Smugglers

vendor "Deep Quarry"
  sells 5 ore for 20
  sells 1 moonstone for 30 limit 6
  discount 25% for "Miners' Guild"

vendor Dockside
  sells 1 hide for 10
  sells 1 "old shield" for 18
  discount 40% for Smugglers

vendor "Mira's Forge"
  buys 1 sword for 26
  buys 1 helmet for 23
  buys 1 amulet for 60
  buys 1 ingot for 5
