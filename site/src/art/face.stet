// The googly eyes that a grocery has when it thinks that nobody's looking.
import ../groceries { Kind }

table eyes_of(kind: Kind) -> (Int, Int) {
  :milk                              => (-8, -56)
  :cheese                            => (6, -32)
  :butter or :eggs or :flan          => (0, -42)
  :carrot                            => (4, -40)
  :eggplant                          => (8, -32)
  :fish                              => (-18, -38)
  :cake or :chicken                  => (-10, -38)
  :apple or :melon or :soy or :honey => (0, -40)
  :yogurt or :noodles or :jam or :beets or :soda => (0, -50)
  :lemonade                          => (-6, -56)
  else                               => (0, -60)
}

pub view Face(kind: Kind) {
  (x, y) = eyes_of(kind)

  <g class="face" transform="translate({x} {y})" stroke="#33283a" stroke-width="2">
    for side in [-9, 9] {
      <circle cx={side} r="9" fill="#fff"/>
      <circle class="pupil" cx={side} cy="1" r="3" fill="#33283a"/>
    }
    <path d="M-7 12H7Q6 21 0 21T-7 12Z" fill="#ff8fa8" stroke-linejoin="round"/>
  </g>
}
