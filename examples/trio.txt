# Three altos in one row. All times are in beats.
part alto: at least 1
singer Ann: alto, lasts 8, breathes 1
singer Bea: alto, lasts 10, breathes 1
singer Cleo: alto, lasts 9, breathes 1
row: Ann, Bea, Cleo

phrase Kyrie: 14
  protect: 5 to 10

phrase Amen: 12
