// What the guest on the stool is saying.
import ../guests { Guest, guest_of }
import ../rules/night { Night }
import ../rules/phrases { order_phrase }

pub view Speech(night: Night) {
  guest = guest_of(night) else return

  <section class="speech" aria-live="polite">
    <h2>{guest.title}</h2>
    <p>{line(guest, night)}</p>
  </section>
}

fn line(guest: Guest, night: Night) -> Text {
  match night.seat {
    :waiting(wanted) => "{guest.opener} {order_phrase(wanted.order)}{guest.closer}"
    :satisfied(_, bill) => {
      verdict = if bill.is_new_word { "It's going on the menu." } else { "An old favorite." }
      "The {night.word().upper_ascii()}! {guest.thanks} {verdict}"
    }
    :turned_down(wanted) => "What a pity. {wanted.answer.upper_ascii()} would have done nicely."
    :closed => ""
  }
}
