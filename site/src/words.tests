import ./party { Step }
import ./rule_helpers { example_party }

fn story(step: Step, spots: List<Int>) -> Text {
  dance_story(Dance { step, spots }, example_party().original())
}

expect story(:waltz, [3, 5, 4]) == "The jam, olive jar and honey changed places, among the jars."
expect story(:line_dance, [3, 0, 4, 1, 5, 2]) == "The jars traded shelves with the dairy."
expect story(:hop, [7, 1]) == "The apple and the yogurt traded shelves."
expect story(:conga, [9, 0, 4]) == "The ketchup, milk and honey all left their groups."

expect place_name(:grand, 19) == "door rack 2, spot 2"
expect place_name(:tall, 19) == "door rack 4"
