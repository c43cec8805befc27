// What's left in the six bottles.
import json { Json }
import ./glass { Glass }
import ./plumbing { Ingredient }

pub type Bottles { levels: [Size; 6] }

pub Bottles is Json

pub fn Bottles.filled(measures: Size) -> Bottles {
  claim every ingredient: Ingredient { result.left(ingredient) == measures }

  Bottles { levels: [measures; 6] }
}

pub fn Bottles.left(self, ingredient: Ingredient) -> Size { @levels[Int(ingredient)] }

pub fn Bottles.draw(edit self, ingredient: Ingredient) {
  proved require @left(ingredient) > 0
  claim @left(ingredient) == old @left(ingredient) - 1
  claim every other: Ingredient {
    other == ingredient or @left(other) == (old self).left(other)
  }

  @levels[Int(ingredient)] -= 1
}

pub fn Bottles.add(edit self, ingredient: Ingredient, measures: Size) {
  claim @left(ingredient) == old @left(ingredient) + measures
  claim every other: Ingredient {
    other == ingredient or @left(other) == (old self).left(other)
  }

  @levels[Int(ingredient)] += measures
}

pub fn Bottles.can_pour(self, glass: Glass) -> Bool {
  claim result == every ingredient: Ingredient {
    glass.measures.count(it => it == ingredient) <= @left(ingredient)
  }

  Ingredient.all.all(ingredient => glass.amount(ingredient) <= @left(ingredient))
}
