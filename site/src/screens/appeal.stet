// The last step: the letter, and what to check before it goes.
import browser
import icons { Icon }
import widgets/toasts
import ../calendar { calendar }
import ../desk
import ../parts/pieces { Pieces }
import ../rules/checklist { Reminder }
import ../rules/letter { Block }
import ../rules/phrases
import ../steps { Step }

action copy_letter(text: Text) {
  skip if running

  if await Clipboard.write(text) {
    toasts.show("The letter is copied.", kind: :success)
  } else {
    toasts.show("This browser wouldn’t copy it. Download it instead.", kind: :error)
  }
}

pub view AppealScreen() {
  live blocks = letter.letter(desk.case)

  <div class="appeal">
    <aside class="stack screen-only">
      if not @blocks.is_empty() {
        <div class="row">
          <button class="primary" on.click={Window.print()}>
            <Icon name={icons.printer}/>"Print"
          </button>
          <button on.click={copy_letter(letter.as_text(@blocks))}>"Copy"</button>
          <button
            on.click={Files.download(File([letter.as_text(@blocks)], "grounds-of-appeal.txt"))}
          >
            "Download"
          </button>
        </div>
      }
      <Checklist/>
    </aside>
    if @blocks.is_empty() {
      <p class="empty">
        "There are no grounds yet. A ground needs all of a part’s points, and a ticked dispute in which the account scores more than the decision."
      </p>
    } else {
      <article class="letter" aria-label="The letter">
        for i, block in @blocks key i { <LetterBlock block={block}/> }
      </article>
    }
  </div>
}

view LetterBlock(block: Block) {
  match block {
    :title(text) => <h2>{text}</h2>
    :heading(text) => <h3>{text}</h3>
    :detail(name, value) => <p class="detail">
      <b>{name}</b> <span><Pieces pieces={value}/></span>
    </p>
    :paragraph(text) => <p>{text}</p>
    :quote(words, citation) => <blockquote>
      <p>"“" <Pieces pieces={[words]}/> "”"</p>
      <cite><Pieces pieces={citation}/></cite>
    </blockquote>
    :warning(text) => <p class="marked">{text}</p>
    :signature => <p class="signature"><span>"Signed"</span><span>"Date"</span></p>
  }
}

view Checklist() {
  live dates = calendar()
  live reminders = checklist.reminders(desk.case, @dates.today)

  <div class="card stack">
    <h2>"Before you send it"</h2>
    if @reminders.is_empty() {
      <p class="success">"Nothing is missing, and nothing conflicts."</p>
    } else {
      <ul class="reminders">
        for i, reminder in @reminders key i {
          (step, text) = word(reminder)
          <li><a href="?step={step.name}">{text}</a></li>
        }
      </ul>
    }
    <p class="muted">"Read the letter through with the claimant. It’s written in their name."</p>
  </div>
}

// Gives the step where a reminder can be dealt with, and its words.
fn word(reminder: Reminder) -> (Step, Text) {
  match reminder {
    :late(deadline) => (:decision, "The appeal was due by {phrases.long_date(deadline)}")
    :future_decision => (:decision, "The date of decision is in the future")
    :could_lose(part, pounds) => (:routes, phrases.could_lose(part, pounds))
    :missing_details => (:decision, "The name, reference or date is missing")
    :unscored(part) => (:decision, "{part.title} is left out until all its points are entered")
    :unfinished(count) =>
      (:account, "The account of {count.with_noun("activity", "activities")} is unfinished")
    :unsupported(numbers) => (:evidence, "No evidence supports {phrases.ground_numbers(numbers)}")
    :could_secure(part, rate) =>
      (:routes, "Fallbacks could secure {phrases.the_rate(rate)} for {part.title}")
    :contradictions(count) =>
      (:findings, "{count.with_noun("contradiction", "contradictions")} to look at")
    :left_out(count) => (:routes, "You’ve left out {count.with_noun("dispute", "disputes")}")
    :kept_back(count) => (:evidence, "You’ve kept back {count.with_noun("document", "documents")}")
  }
}
