// The small marks that stand for a place, and the key to their colors.
import ../../share/section { Use }

pub view Mark(use: Use) { <span class="mark {use.name}"></span> }

pub view Legend() {
  <ul class="legend" aria-label="Key">
    for use in Use.all { <li><Mark use={use}/>{use.label}</li> }
  </ul>
}
