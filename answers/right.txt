ranger Gate, Meadow
ranger Old Oak, Pond, Ridge, Tower
