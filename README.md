# How Many Dinosaurs So Far

Keeps a quarry's inventory of bones, and the fewest animals that could account for them.
