// A picture of a thing, painted in a stripe for each owner that's as wide as their share.
import ../rules/fractions { slices }
import ../rules/item { Kind }
import ../rules/person { PersonId }
import ../rules/shares { Shares }
import ./outlines { body, details }
import ./people { color_class }

// A thing with no shares, such as a loan, is left unpainted. With a `spotlight`, only that person's
// stripe keeps its color.
pub view Drawing(kind: Kind, shares: Shares? = none, spotlight: PersonId? = none) {
  <svg class="drawing" viewBox="0 0 120 90" aria-hidden="true">
    <path class="unpainted" d={body(kind)}/>
    if shares is some(owned) {
      for slice in slices(owned) {
        // Each stripe runs on to the right edge, under the next one, so that no seam shows.
        <path
          class="stripe {color_class(slice.owner)}"
          class.dimmed={spotlight is some(person) and person != slice.owner}
          style.--from="{slice.from_percent.round_to(1)}%"
          d={body(kind)}
        />
      }
    }
    <path class="ink" d={body(kind)}/>
    <path class="ink" d={details(kind)}/>
  </svg>
}
