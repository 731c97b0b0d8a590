# goldloop

Reads a game world's shops and crafting recipes, and finds repeatable ways of turning coins into
more coins.
