# A fugue whose parts enter one after another. All times are in beats.
part soprano: at least 1
part alto: at least 1
part tenor: at least 1
part bass: at least 1

singer Ann: soprano, lasts 10, breathes 1
singer Bea: soprano, lasts 8, breathes 1
singer Cleo: alto, lasts 9, breathes 1
singer Dot: alto, lasts 11, breathes 0.5
singer Ed: tenor, lasts 10, breathes 1
singer Finn: tenor, lasts 9, breathes 1
singer Gus: bass, lasts 12, breathes 1

row: Ann, Bea, Cleo, Dot
row: Ed, Finn, Gus

phrase Kyrie eleison: 24
  rest alto: 0 to 4
  rest tenor: 0 to 8
  rest bass: 0 to 12
  # This is long enough for Dot, and the others can stretch it.
  rest soprano, alto: 14 to 14.5
  # Nobody breathes in the bass's entry, or in the last chord.
  hold: 12 to 13
  hold: 21 to 24

phrase Christe eleison: 12
  rest tenor, bass: 0 to 12
  rest alto: 0 to 2
  protect: 8 to 12
