// A set of activities, with a bit for each. There are so few sets that a search can try them all.
import ./scheme { Activity }

const set_count = 1024

type Bits = u16 where it < set_count

pub type ActivitySet { bits: Bits }

pub const no_activities = ActivitySet { bits: 0 }

fn bit(activity: Activity) -> Bits { 1 << Int(activity) }

pub fn ActivitySet.where_true(is_member: pure fn(Activity) -> Bool) -> ActivitySet {
  claim every activity: Activity { result.has(activity) == is_member(activity) }

  var set = no_activities
  for at, activity in Activity.all {
    invariant every other: Activity { set.has(other) == (Int(other) < at and is_member(other)) }

    if is_member(activity) { set = set.plus(activity) }
  }

  set
}

pub fn every_set() -> List<ActivitySet> {
  claim every set: ActivitySet { result.has(set) }

  sets = List.filled_by(set_count, bits => ActivitySet { bits: u16(bits) })
  prove every set: ActivitySet { sets[Int(set.bits)] == set }
  sets
}

pub fn ActivitySet.has(self, activity: Activity) -> Bool { (@bits & bit(activity)) != 0 }

pub fn ActivitySet.members(self) -> List<Activity> {
  Activity.all.filter(activity => @has(activity))
}

pub fn ActivitySet.size(self) -> Int { Activity.all.count(activity => @has(activity)) }

pub fn ActivitySet.plus(self, activity: Activity) -> ActivitySet {
  claim every other: Activity { result.has(other) == (@has(other) or other == activity) }

  ActivitySet { bits: @bits | bit(activity) }
}

pub fn ActivitySet.without(self, activity: Activity) -> ActivitySet {
  claim every other: Activity { result.has(other) == (@has(other) and other != activity) }

  ActivitySet { bits: @bits & ~bit(activity) }
}

pub fn ActivitySet.is_within(self, other: ActivitySet) -> Bool {
  claim result == every activity: Activity { not @has(activity) or other.has(activity) }

  (@bits & ~other.bits) == 0
}
