// One grocery's picture. Each stands on the origin, and reaches at most 44 to either side and 100
// upward, which leaves room for its outline inside a spot.
import ../groceries { Kind }
import ./bottled
import ./fresh

pub view Grocery(kind: Kind) {
  <g class="grocery" data-kind={kind.name}>
    match kind {
      :milk => <fresh.Milk/>
      :cheese => <fresh.Cheese/>
      :butter => <fresh.Butter/>
      :yogurt => <fresh.Yogurt/>
      :eggs => <fresh.Eggs/>
      :carrot => <fresh.Carrot/>
      :eggplant => <fresh.Eggplant/>
      :broccoli => <fresh.Broccoli/>
      :apple => <fresh.Apple/>
      :melon => <fresh.Melon/>
      :fish => <fresh.Fish/>
      :cake => <fresh.Cake/>
      :chicken => <fresh.Chicken/>
      :noodles => <fresh.Noodles/>
      :flan => <fresh.Flan/>
      :jam => <bottled.Jam/>
      :pickles => <bottled.Pickles/>
      :honey => <bottled.Honey/>
      :olives => <bottled.Olives/>
      :beets => <bottled.Beets/>
      :ketchup => <bottled.Ketchup/>
      :mustard => <bottled.Mustard/>
      :mayo => <bottled.Mayo/>
      :soy => <bottled.Soy/>
      :chili => <bottled.Chili/>
      :lemonade => <bottled.Lemonade/>
      :juice => <bottled.Juice/>
      :soda => <bottled.Soda/>
      :water => <bottled.Water/>
      :fizz => <bottled.Fizz/>
    }
  </g>
}
