// What the adviser should look at before sending the letter. None of it goes in the letter.
import ./appeal
import ./blanks { shows_nothing }
import ./case { Case }
import ./contradictions
import ./scheme { Activity, Part }
import ./scoring

pub type Reminder =
  | missing_details
  | unscored(Part)
  | unfinished(count: Int)
  | unsupported(numbers: List<Int>)
  | contradictions(count: Int)
  | left_out(count: Int)

pub fn reminders(case: Case) -> List<Reminder> {
  var found = List<Reminder>()
  if not has_details(case) { found.push(:missing_details) }
  for part in Part.all {
    if not scoring.is_scored(case, part) { found.push(:unscored(part)) }
  }

  unfinished = Activity.all.count(activity => not case.entry(activity).account.is_complete())
  if unfinished > 0 { found.push(:unfinished(unfinished)) }

  unsupported = appeal.grounds(case).filter(ground => not ground.has_evidence())
  if not unsupported.is_empty() {
    found.push(:unsupported(unsupported.map(ground => ground.number)))
  }

  flags = contradictions.all_flags(case)
  if not flags.is_empty() { found.push(:contradictions(flags.size)) }

  left_out =
    Part.all.sum(part => scoring.disputed(case, part).size() - scoring.chosen(case, part).size())
  if left_out > 0 { found.push(:left_out(left_out)) }
  found
}

fn has_details(case: Case) -> Bool {
  [case.claimant, case.reference].all(text => not shows_nothing(text))
    and case.decided_on is not none
}
