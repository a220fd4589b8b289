// The colors that the chart and the steps share.
import extra/tui { Color, Style }
import ./report { Shade }

pub const tangle_style = Style { color: :numbered(203), bold: true }
pub const warning_style = Style { color: :numbered(214), bold: true }
pub const accent_style = Style { color: :cyan, bold: true }
pub const muted_style = Style { dim: true }

// These have backgrounds of their own, so that they can be read on any shade.
pub const tangle_badge = Style { color: :numbered(231), background: :numbered(160), bold: true }
pub const warning_badge = Style { color: :numbered(16), background: :numbered(214) }

table shade_color(shade: Shade) -> u8 {
  :of_loop(0)              => 18
  :of_loop(1)              => 54
  :of_loop(_)              => 24
  :of_branch(true, false)  => 22
  :of_branch(true, true)   => 29
  :of_branch(false, false) => 58
  :of_branch(false, true)  => 94
}

// Shades are dark, so plain text on one is white, whatever the terminal's own colors are.
pub fn shaded(style: Style, shade: Shade?) -> Style {
  if style.background is not :usual { return style }
  background = Color.numbered(shade_color(shade else return style))
  Style {
    ..style,
    background,
    color: if style.color is :usual { :numbered(231) } else { style.color },
  }
}
