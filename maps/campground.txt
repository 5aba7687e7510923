# A loop around the campground, with a side trail up to the tower.
speed 2
clearings Gate, Old Oak, Pond, Meadow, Ridge, Tower
trail Gate, Old Oak, Pond, Meadow, Gate
trail Pond, Ridge, Tower
lookout Tower: Meadow, Pond
