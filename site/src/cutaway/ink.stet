// The name and color that the key gives to each kind of ground, in a cutaway or a core.
import ../blend { Color, rgb }
import ../geology/strata { Layer }

pub table Ink | label: Str     | color: Color {
  rock        | "Volcano"      | rgb(78.0, 68.0, 72.0)
  coral       | "Old coral"    | rgb(240.0, 132.0, 112.0)
  living      | "Living coral" | rgb(24.0, 168.0, 96.0)
  sand        | "Lagoon sand"  | rgb(244.0, 218.0, 150.0)
}

pub fn ink_of(layer: Layer, step: Int) -> Ink {
  // Coral is shown as living just when it grew in the very step that's shown, as in a survey.
  claim (result == :living) == (layer.material == :coral and layer.step == step)
  claim (result == :coral) == (layer.material == :coral and layer.step != step)
  claim (result == :sand) == (layer.material == :sand)

  if layer.material == :sand { :sand } else if layer.step == step { :living } else { :coral }
}
