// What each bather looks like. None of this affects how they walk.
import ../rules/bathers { Bather }

pub type Hair = swim_cap | bun | bald | turban | curls | crop | ponytail
pub type Extra = nothing | glasses | mustache | beard

// The girth is half the width of the towel.
pub data Look {
  towel: Literal,
  skin: Literal,
  hair_color: Literal,
  hair: Hair,
  height: F64,
  girth: F64,
  extra: Extra = :nothing,
  is_robed: Bool = true,
}

pub table look_of(bather: Bather) -> Look {
  :pip   => Look { towel: "#ffd23f", skin: "#c98d5f", hair_color: "#ffd23f", hair: :swim_cap, height: 58.0, girth: 9.0 }
  :nana  => Look { towel: "#c79bf2", skin: "#f3cdb0", hair_color: "#ececf2", hair: :bun, height: 70.0, girth: 13.0, extra: :glasses }
  :otto  => Look { towel: "#b9a27c", skin: "#f0b99a", hair_color: "#e2e2e2", hair: :bald, height: 79.0, girth: 15.0, extra: :mustache, is_robed: false }
  :mabel => Look { towel: "#ff8fbe", skin: "#8c5a3c", hair_color: "#fff4f8", hair: :turban, height: 79.0, girth: 14.0 }
  :yusuf => Look { towel: "#3ec98a", skin: "#cf9b6d", hair_color: "#2b211c", hair: :crop, height: 86.0, girth: 11.0, extra: :beard }
  :ines  => Look { towel: "#ff9440", skin: "#e5b18a", hair_color: "#4b2a1c", hair: :curls, height: 85.0, girth: 11.0 }
  :kenji => Look { towel: "#6f8dff", skin: "#efc9a0", hair_color: "#1d1d26", hair: :bun, height: 90.0, girth: 13.0, is_robed: false }
  :greta => Look { towel: "#b4d93b", skin: "#f6d0b8", hair_color: "#d9812f", hair: :ponytail, height: 94.0, girth: 12.0 }
  :dara  => Look { towel: "#2fd0d6", skin: "#6e4630", hair_color: "#1c1512", hair: :curls, height: 97.0, girth: 13.0 }
  :bruno => Look { towel: "#f0524f", skin: "#dfa47c", hair_color: "#33231b", hair: :bald, height: 103.0, girth: 17.0, extra: :mustache, is_robed: false }
}
