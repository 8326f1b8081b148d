import time { Date }
import ../rules/span { Span }

// The years along the bottom of a chart, and a line for today. It covers its positioned parent.
pub view Axis(span: Span, today: Date) {
  <div class="axis" aria-hidden="true">
    for mark in span.new_years() key mark.year {
      <span class="year" style.left="{span.percent(mark).round_to(2)}%">
        <small>"{mark.year}"</small>
      </span>
    }
    if span.first <= today <= span.last {
      <span class="today" style.left="{span.percent(today).round_to(2)}%">
        <small>"Today"</small>
      </span>
    }
  </div>
}
