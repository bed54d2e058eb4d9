# A chamber choir in two rows. All times are in beats.
part soprano: at least 2
part alto: at least 2
part bass: at least 1

singer Ann: soprano, lasts 10, breathes 1
singer Bea: soprano, lasts 8, breathes 1
singer Cleo: soprano, lasts 12, breathes 1
singer Dot: alto, lasts 9, breathes 1
singer Eve: alto, lasts 11, breathes 0.5
singer Fay: alto, lasts 8, breathes 1
singer Gus: bass, lasts 14, breathes 1.5
singer Hal: bass, lasts 12, breathes 1

row: Ann, Bea, Cleo, Dot, Eve, Fay
row: Gus, Hal

phrase Lighten our darkness: 24
  protect: 6 to 12
  protect: 20 to 24

phrase Amen: 11
  protect: 8 to 11
