// What the command should write to standard error.
import server/scenarios { CommandResult }
import ../paper
import ../plans { Plan }

pub fn failure(exit_code: u8, message: Str) -> CommandResult {
  CommandResult { exit_code, stderr: "impose: {message}\n" }
}

pub fn warning(page: Int, side: Str) -> Text {
  "impose: warning: page {page} comes out on the {side}\n"
}

// Turns the leaves of the folded paper, each with its right-hand face and then its left-hand one.
pub fn warning_for(plan: Plan) -> Text {
  for leaf in paper.read_book(plan.signatures).chunks(2) {
    if leaf[0].slot is :page(number, _) and number % 2 == 0 { return warning(number, "right") }
    if leaf[1].slot is :page(number, _) and number % 2 == 1 { return warning(number, "left") }
  }

  ""
}
