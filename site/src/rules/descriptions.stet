// The scheme's words for each level of each activity.
import ./scheme { Activity, Level }

pub fn describe(activity: Activity, level: Level) -> Str { wording(activity)[Int(level)] }

// The same description as the claimant would say it, such as "I need an aid to dress".
pub fn in_first_person(activity: Activity, level: Level) -> Text {
  (verb, some(rest)) =
    describe(activity, level).cut(' ') else panic("a description has several words")
  "I {my_verb(verb)} {rest}"
}

table my_verb(verb: Str) -> Str {
  "Can"    => "can"
  "Cannot" => "cannot"
  "Needs"  => "need"
  "Has"    => "have"
  else     => panic("a description starts with one of these verbs")
}

fn wording(activity: Activity) -> [Str; 5] {
  match activity {
    :cooking => [
      "Can cook a simple meal unaided",
      "Needs an aid to cook a simple meal",
      "Needs prompting to cook a simple meal",
      "Needs someone’s help to cook a simple meal",
      "Cannot cook at all",
    ]
    :eating => [
      "Can eat and drink unaided",
      "Needs adapted cutlery or cups",
      "Needs prompting to eat or drink",
      "Needs someone to cut up food or hold a cup",
      "Has to be fed by someone else",
    ]
    :washing => [
      "Can wash and bathe unaided",
      "Needs a seat, a rail or another aid to wash",
      "Needs prompting to wash",
      "Needs someone’s help to wash or to get in and out",
      "Has to be washed by someone else",
    ]
    :dressing => [
      "Can dress and undress unaided",
      "Needs an aid to dress",
      "Needs prompting to dress",
      "Needs someone’s help with some clothes",
      "Has to be dressed by someone else",
    ]
    :medicines => [
      "Can manage any medicines unaided",
      "Needs a pill organiser or an alarm",
      "Needs prompting to take medicines",
      "Needs someone’s help to take medicines",
      "Has to be given every dose by someone else",
    ]
    :talking => [
      "Can hold a conversation unaided",
      "Needs an aid to speak or hear",
      "Needs support to talk with strangers",
      "Needs support to talk with anyone",
      "Cannot hold a conversation, even with support",
    ]
    :money => [
      "Can manage bills and shopping unaided",
      "Needs an aid to keep track of money",
      "Needs prompting to pay bills",
      "Needs someone’s help with everyday spending",
      "Cannot make any decision about money",
    ]
    :walking => [
      "Can walk more than 200 metres",
      "Can walk 200 metres at most",
      "Can walk 50 metres at most",
      "Can walk 20 metres at most",
      "Cannot walk at all",
    ]
    :stairs => [
      "Can climb a flight of stairs unaided",
      "Needs a rail or a stick on stairs",
      "Needs to rest partway up a flight of stairs",
      "Needs someone’s help on stairs",
      "Cannot use stairs at all",
    ]
    :journeys => [
      "Can plan and make a journey unaided",
      "Needs prompting to leave home",
      "Needs company on unfamiliar journeys",
      "Needs company on every journey",
      "Cannot make any journey",
    ]
  }
}
