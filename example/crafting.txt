recipe 2 ore -> 1 ingot
recipe 3 ingot -> 1 sword fee 2
recipe 2 ingot + 1 hide -> 1 helmet fee 2
recipe 1 moonstone + 1 ingot -> 1 amulet
salvage 1 "old shield" -> 1 ingot + 1 hide
