// What the planner chooses for each month, as they type it.
import zone
import ./base_time { BaseTime }
import ./limits { FlyingHours, Limits, RestHours }

// The deadline is by the base's clocks.
pub data Terms {
  deadline: zone.LocalTime,
  min_rest_hours: RestHours,
  max_flying_hours: FlyingHours,
}

pub fn Terms.new(deadline: BaseTime, limits: Limits) -> Terms {
  Limits { min_rest_hours, max_flying_hours } = limits
  Terms { deadline: deadline.local(), min_rest_hours, max_flying_hours }
}

pub fn Terms.limits(self) -> Limits {
  Limits { min_rest_hours: @min_rest_hours, max_flying_hours: @max_flying_hours }
}
