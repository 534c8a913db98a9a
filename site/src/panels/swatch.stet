import ../drawing/paint { wall_color }
import ../rules/parts { Part }

// A chip of the color that a part's walls have in the drawing.
pub view Swatch(part: Part?) {
  <i class="swatch" style.background-color={wall_color(part)}></i>
}
