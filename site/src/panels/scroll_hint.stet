import icons { Icon }

// Goes last in a column that scrolls. The hint sticks to the column's foot, and the cover hides it
// once the end has come into sight.
pub view ScrollHint() {
  <div class="scroll-hint" aria-hidden="true">
    <Icon name={icons.chevrons_down}/>"Scroll for more"
  </div>
  <div class="scroll-hint-cover"></div>
}
