ranger Gate, Gate, Gate, Old Oak
ranger Meadow, Pond, Ridge, Tower
