// The order written out, and ticked off as the glass fills.
import ../colors { color_of }
import ../remarks { ratio }
import ../rules/glass { Glass }
import ../rules/night { Night }
import ../rules/order { Order, Style }
import ../rules/plumbing { Ingredient, spell }
import ../rules/request { Request }
import ../rules/word_list

pub view Ticket(wanted: Request, night: Night) {
  <section class="paper ticket" aria-label="Order">
    <ul class="parts">
      for part in wanted.order.parts key part.ingredient {
        <PartRow amount="{part.count}" ingredient={part.ingredient}/>
      }
      if wanted.order.topping is some(topping) { <PartRow amount="top" ingredient={topping}/> }
    </ul>
    <ul class="checks">
      for (label, is_met) in checks(wanted.order, night.glass) key label {
        is_ticked = is_met and not night.glass.is_empty()
        <li class.ticked={is_ticked}>
          <span role="img" aria-label={if is_ticked { "Done" } else { "Not yet" }}></span>
          {label}
        </li>
      }
    </ul>
    if night.hints > 0 {
      <p class="hinted">{hinted(wanted.answer, night.hints)}</p>
    } else {
      <p class="advice">{advice(wanted.order, night)}</p>
    }
  </section>
}

view PartRow(amount: Str, ingredient: Ingredient) {
  color = color_of(ingredient)

  <li style.--drink="rgb({color.red} {color.green} {color.blue})">
    <b>{amount}</b>
    <span>" {ingredient.name} "</span>
    <span class="keys">
      for letter in ingredient.letters() { <kbd>{spell([letter]).upper_ascii()}</kbd> }
    </span>
  </li>
}

fn checks(order: Order, glass: Glass) -> List<(Text, Bool)> {
  proportion = if order.parts is [only] {
    "Some {only.ingredient.name}"
  } else {
    "Exactly {ratio(order)}"
  }

  var list: List<(Text, Bool)> = [(proportion, order.has_ratio(glass))]
  if order.style != :loose { list.push(("Nothing else", order.has_no_strays(glass))) }
  if order.style == :layered { list.push(("Layers in order", order.has_style(glass))) }
  if order.style == :shaken { list.push(("Shaken", order.has_style(glass))) }
  if order.topping is some(top) { list.push(("Top is {top.name}", order.has_topping(glass))) }
  list.push(("A listed word", word_list.has(spell(glass.letters))))
  list
}

fn hinted(answer: Str, hints: Size) -> Text {
  answer.first_bytes(hints).upper_ascii().pad_end(answer.size, '_')
}

fn advice(order: Order, night: Night) -> Text {
  if night.number == 1 and night.turn() == 0 and order.is_filled_by(Glass.spelling("fan")) {
    return "Each letter pours one measure. Take a letter from each row: type FAN, then press Enter."
  }

  style_advice(order.style, order.topping is not none)
}

table style_advice(style: Style, has_topping: Bool) -> Str {
  :layered | _     => "Pour the rows in turn, with no doubled letters."
  :plain   | false => "The letters can come in any order. Twice as much of each is the same drink."
  :plain   | true  => "Pour the parts in any order, and end on the topping."
  :loose   | false => "Only these are counted. All the other keys are free."
  :loose   | true  => "All the other keys are free, but end on the topping."
  :shaken  | false => "A doubled letter shakes all that's in the glass, so end on a pair."
  :shaken  | true  => "Finish the parts with a doubled letter, then add the topping."
}
