# panzoom
A camera for map, photo and diagram viewers. It turns drags, pinches, twists and wheel turns into a bounded view of a flat world.
