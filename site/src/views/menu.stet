// The words that satisfied guests have chalked up.
import ../colors { blend }
import ../rules/glass { Glass }

pub view Menu(words: List<Text>) {
  <section class="menu">
    <h2>"Menu " <small>{words.size.with_noun("drink", "drinks")}</small></h2>
    if words.is_empty() { <p>"Satisfy a guest, and your word goes up here."</p> }
    <ul>
      for word in words.reversed() { <li><Drink word={word}/></li> }
    </ul>
  </section>
}

// A word beside a small glass of what it pours.
pub view Drink(word: Str) {
  glass = Glass.spelling(word)

  <span class="drink">
    <span class="tumbler">
      for layer in glass.layers() key layer.from {
        color = blend(glass.measures[layer.from..layer.to])
        <span
          style.flex-grow={layer.to - layer.from}
          style.background-color="rgb({color.red} {color.green} {color.blue})"
        ></span>
      }
    </span>
    {word.upper_ascii()}
  </span>
}
