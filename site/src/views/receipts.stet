// What a guest paid, and what the whole night took.
import ../rules/bar { Bar, guests_to_move_on }
import ../rules/bill { Bill, clean_pour_bonus, hint_cost, new_word_bonus, tip }
import ../rules/night { guests_a_night }
import ../rules/rent { rent_for }
import ./menu { Drink }

pub view Receipt(bill: Bill) {
  <section class="paper" aria-label="Bill">
    <dl>
      <Line amount="${bill.measures}">"{bill.measures} measures"</Line>
      if bill.is_new_word { <Line amount="${new_word_bonus}">"New to the menu"</Line> }
      if bill.is_clean_pour { <Line amount="${clean_pour_bonus}">"Nothing spilled"</Line> }
      if bill.hints > 0 {
        <Line amount="−${bill.hints * hint_cost}">{bill.hints.with_noun("hint", "hints")}</Line>
      }
      if bill.has_tip { <Line amount="${tip}">"Tip"</Line> }
      <Line amount="${bill.total()}">
        if bill.total() == 1 { "Paid (the minimum)" } else { "Paid" }
      </Line>
    </dl>
  </section>
}

pub view NoSale(answer: Str) {
  <section class="paper" aria-label="Bill">
    <dl>
      <Line amount="not poured"><Drink word={answer}/></Line>
      <Line amount="$0">"Paid"</Line>
    </dl>
  </section>
}

pub view Closing(bar: Bar) {
  night = bar.night

  <section class="speech" aria-live="polite">
    <h2>
      if bar.owned.has(:deed) { "Your old landlady" } else { "The landlady" }
    </h2>
    <p>{verdict(bar)}</p>
  </section>
  <section class="paper" aria-label="The night's takings">
    <dl>
      for at, outcome in night.outcomes key at {
        match outcome {
          :served(word, paid) => <Line amount="${paid}"><Drink word={word}/></Line>
          :missed(answer) => <Line amount="missed"><Drink word={answer}/></Line>
        }
      }
      <Line amount="${night.takings()}">"Night {night.number}"</Line>
    </dl>
    <dl class="accounts">
      match bar.rent {
        some(:paid(0)) => <Line amount="paid">"Rent"</Line>
        some(:paid(rent)) => <Line amount="−${rent}">"Rent"</Line>
        some(:short_by(_)) => <Line amount="not paid">"Rent of ${rent_for(night.number)}"</Line>
        none => {}
      }
      <Line amount="${bar.safe}">"Left in the safe"</Line>
    </dl>
  </section>
}

view Line(amount: Str, children: view()) {
  <div><dt>children()</dt><dd>{amount}</dd></div>
}

fn verdict(bar: Bar) -> Text {
  served = bar.night.guests_served()
  var text: Text = if bar.night.outcomes.size < guests_a_night {
    "We've run dry!"
  } else {
    "Closing time!"
  }

  text.add(" You served {served} of {guests_a_night}.")
  if bar.night.takings() > bar.best_takings {
    text.add(" That's your best till yet.")
  } else if bar.best_takings > 0 {
    text.add(" Your best till is ${bar.best_takings}.")
  }

  if bar.rent is some(:short_by(lack)) {
    text.add(" You're ${lack} short of the rent, so I've taken nothing.")
    text.add(
      if served < guests_to_move_on {
        " Serve {guests_to_move_on} and pay it to move on."
      } else {
        " Pay it to move on."
      }
    )
  } else if served < guests_to_move_on {
    text.add(" Serve {guests_to_move_on} to move on.")
  }

  text
}
