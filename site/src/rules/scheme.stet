// The Everyday Support Payment, an invented benefit: its activities, points and rates.

pub const scheme_name = "Everyday Support Payment"

pub type Threshold = Int where 0 <= it <= 20
pub type Pounds = Int where 0 <= it <= 200

// Each part is scored and paid by itself.
pub table Part | title: Str       | lower_at: Threshold | higher_at: Threshold {
  living       | "Daily living"   | 10                  | 16
  mobility     | "Getting around" | 8                   | 14
}

pub table Activity | title: Str            | part: Part {
  cooking          | "Cooking"             | :living
  eating           | "Eating and drinking" | :living
  washing          | "Washing"             | :living
  dressing         | "Dressing"            | :living
  medicines        | "Taking medicines"    | :living
  talking          | "Talking with others" | :living
  money            | "Managing money"      | :living
  walking          | "Walking"             | :mobility
  stairs           | "Using stairs"        | :mobility
  journeys         | "Making journeys"     | :mobility
}

// Every activity has five descriptions, from no difficulty at (a) to the greatest at (e).
pub type Level = a | b | c | d | e

pub type Points = Int where 0 <= it <= 12

pub table Rate | title: Str {
  nothing      | "No award"
  lower        | "Lower rate"
  higher       | "Higher rate"
}

pub fn Part.activities(self) -> List<Activity> {
  Activity.all.filter(activity => activity.part == self)
}

pub fn Level.is_above(self, other: Level) -> Bool { Int(self) > Int(other) }

table point_scale(activity: Activity) -> [Points; 5] {
  :cooking   => [0, 2, 3, 5, 8]
  :eating    => [0, 2, 4, 6, 10]
  :washing   => [0, 2, 3, 4, 8]
  :dressing  => [0, 1, 2, 4, 7]
  :medicines => [0, 1, 2, 4, 6]
  :talking   => [0, 2, 4, 7, 10]
  :money     => [0, 1, 3, 4, 6]
  :walking   => [0, 3, 6, 9, 12]
  :stairs    => [0, 1, 2, 4, 6]
  :journeys  => [0, 2, 5, 8, 11]
}

pub fn Activity.points(self, level: Level) -> Points { point_scale(self)[Int(level)] }

// Greater difficulty always scores more, so a number of points names just one description.
pub proof fn points_rise(activity: Activity, level: Level, other: Level) {
  claim level.is_above(other) == (activity.points(level) > activity.points(other))
}

pub fn Part.threshold(self, rate: Rate) -> Threshold {
  match rate {
    :nothing => 0
    :lower => @lower_at
    :higher => @higher_at
  }
}

// The award is the best rate whose threshold the points reach.
pub fn Part.rate_for(self, points: Int) -> Rate {
  claim every rate: Rate {
    rate == :nothing or (Int(result) >= Int(rate)) == (points >= @threshold(rate))
  }

  if points >= @higher_at { :higher } else if points >= @lower_at { :lower } else { :nothing }
}

pub table weekly_pay(part: Part, rate: Rate) -> Pounds {
  _         | :nothing => 0
  :living   | :lower   => 70
  :living   | :higher  => 105
  :mobility | :lower   => 30
  :mobility | :higher  => 75
}
