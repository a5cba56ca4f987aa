// One of a pilot's wishes, and what becomes of it.
import ../../share/fitting { Decision }
import ../../share/limits { Limits }
import ../../share/trip { hours_label }
import ./reasons { reason }

// `children` go beside the trip's code.
pub view WishLine(rank: Int, decision: Decision, limits: Limits, children: view()) {
  live wish = decision.trip

  <div class="wish">
    <span class="rank" class.won={decision.verdict is :granted}>"{rank}"</span>
    <div>
      <p class="wish-title">
        <b>{@wish.code}</b>" "
        <span class="muted">{hours_label(@wish.flying_minutes)}</span>" "
        children()
      </p>
      <small class="muted">"{@wish.report.short_label()} – {@wish.release.short_label()}"</small>
      if reason(decision, limits) is some(why) { <small class="reason">{why}</small> }
    </div>
  </div>
}
