// What a month's schedules have to respect. A form shows the message that follows each `where`.

pub type RestHours = Int where 1 <= it <= 168, "Enter a rest of 1 to 168 hours."
pub type FlyingHours = Int where 1 <= it <= 200, "Enter a maximum of 1 to 200 hours."

pub data Limits { min_rest_hours: RestHours, max_flying_hours: FlyingHours }
