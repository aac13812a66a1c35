// Tests of `impose check`.
import server/scenarios { CommandResult, run_command, write_file }
import ../main { with_tool }
import ./expected { failure, warning }
import ./saved_plans { left_handed_plan, mixed_plan }

pub fn check_edited(original: Str, edited: Str) -> CommandResult {
  run_command("check -", input: mixed_plan.replace(original, edited))
}

test "a saved plan with page 1 on the left passes, with a warning" with scenarios {
  with_tool(() => {
    write_file("old.plan", left_handed_plan)
    expect run_command("check old.plan") == CommandResult {
      stdout: "ok: 13 pages in order and upright, 3 blanks (allowed: back:2,front:2), 1 signature\n",
      stderr: warning(1, "left"),
    }
  })
}

test "a rejected plan gets no warning about its sides" with scenarios {
  with_tool(() => {
    expect run_command("check -", input: left_handed_plan.replace("13^", "13v"))
      == failure(1, "rejected: sheet 1 back, row 2, column 3: page 13 comes out upside down")
  })
}

test "an edit that spoils the book is rejected, with its position" with scenarios {
  with_tool(() => {
    at = "rejected: sheet 1 front, row 1, column 2"
    expect check_edited("5v     4v", "4v 5v")
      == failure(1, "{at}: page 5 comes where page 4 should")
    expect check_edited("4v", "4^") == failure(1, "{at}: page 4 comes out upside down")
    expect check_edited("4v", "4<") == failure(1, "{at}: page 4 comes out sideways")
    expect check_edited("4v", "blank")
      == failure(1, "{at}: more blanks come after page 3 than are allowed")
    expect check_edited("4v", "")
      == failure(1, "rejected: sheet 1 front needs 2 rows of 2 positions")
    expect check_edited("4=left", "8=left")
      == failure(1, "rejected: signature 2 needs 2 sheets, but has 1")
    expect check_edited("pages 11\nblanks back", "pages 12\nblanks after-11")
      == failure(1, "rejected: the book ends before page 12")
    expect check_edited("blank     9^", "12^ 9^") == failure(
      1,
      "rejected: sheet 2 front, row 1, column 1: page 12 comes after the book's last page",
    )
    expect check_edited("8^     1^", "8^ blank") == failure(
      1,
      "rejected: sheet 1 front, row 2, column 2: more blanks come before page 1 than are allowed",
    )
  })
}

test "an edited plan is held to the page count that it states itself" with scenarios {
  with_tool(() => {
    blanked = mixed_plan.replace("  11^", "blank")
    write_file("book.plan", blanked)
    expect run_command("check book.plan") == failure(
      1,
      "rejected: sheet 2 back, row 1, column 2: more blanks come after page 10 than are allowed",
    )

    // An editor's comment and line endings make no difference.
    shortened = blanked.replace("pages 11\nblanks back", "pages 10\nblanks back # edited")
    expect run_command("check -", input: shortened.replace("\n", "\r\n")) == CommandResult {
      stdout: "ok: 10 pages in order and upright, 2 blanks (allowed: back), 2 signatures\n",
    }
  })
}

test "a plan that can't be read is bad input" with scenarios {
  with_tool(() => {
    expect run_command("check x") == failure(2, "\"x\": no such file or folder")
    expect check_edited("sheet 2 back", "sheet 3 back")
      == failure(2, "line 17: expected sheet 2 back")
    expect run_command("check -", input: "pages 3")
      == failure(2, "at the end: expected blanks and their places, such as blanks back")
    expect run_command("check -", input: [0xff]) == failure(2, "the plan isn't UTF-8 text")
  })
}
