// Says what order a solution puts the parts of a sentence in.
import ../rules/answers { word_order }
import ../rules/puzzle { Solution }
import ../state/desk

// It's none for a puzzle with no roles.
pub fn describe_order(solution: Solution) -> Text? {
  match try word_order(desk.puzzle, solution) {
    :settled(roles) => "Word order: {roles.map(role => Text(role.name)).join(", ")}."
    :unsettled => "Word order isn't settled."
    :free => "Word order is free."
  }
}
