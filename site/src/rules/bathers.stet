import ./pace { Strength }

// The regulars who offer to help.
pub table Bather | title: Str | strength: Strength {
  pip            | "Pip"      | 1
  nana           | "Nana"     | 2
  otto           | "Otto"     | 3
  mabel          | "Mabel"    | 4
  yusuf          | "Yusuf"    | 5
  ines           | "Inès"     | 6
  kenji          | "Kenji"    | 7
  greta          | "Greta"    | 8
  dara           | "Dara"     | 9
  bruno          | "Bruno"    | 10
}
