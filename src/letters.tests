import smtp
import ../share/conditions { Condition }
import ./helpers { march }

fn letter_about(notice: Notice, standing: Standing) -> Letter {
  to_customer(Update { id: "r1", notice, standing }, "https://app.example")
}

const accepted = Standing { status: :accepted, company_count: 1 }

test "a customer is told the message, the condition and the progress toward it" {
  condition = Condition { date: march(20), companies: 3 }
  wait = Wait { condition, since: march(1), today: march(2) }
  letter = letter_about(
    Notice { title: "Payroll export", message: "Not this quarter.\nSorry." },
    Standing { status: :postponed, company_count: 2, wait },
  )

  expect letter.subject == "Postponed: Payroll export"
  expect letter.text == """
    Postponed: Payroll export

    Not this quarter.
    Sorry.

    Another hearing on Mar 20, 2027, or sooner if 3 different companies ask.
    2 of 3 companies
    Mar 20, 2027: 18 days to go

    See the request: https://app.example/requests/r1

    To turn these mails off, go to your account page: https://app.example/account

    """
}

test "a mail leaves out a message or a condition that isn't there" {
  expect letter_about(Notice { title: "Export", message: "" }, accepted).text
    .starts_with("Accepted: Export\n\nSee the request:")
}

test "line breaks and other control characters in a subject become spaces" {
  mark = each("\n", "\r", "\t", "\u{0}", "\u{1b}", "\u{7f}", "\u{85}", "\u{2028}", "\u{2029}")
  expect letter_about(Notice { title: "Café{mark}menus", message: "" }, accepted).subject
    == "Accepted: Café menus"
}

fn check_can_be_mailed(notice: Notice) {
  Letter { subject, text } = letter_about(notice, accepted)
  address = smtp.Address.parse("app@example.com") else panic("that's an address")
  box = smtp.Mailbox { name: "", address }
  expect smtp.Mail { sender: copy box, to: [box], subject, text }.validate() succeeds
}

test "whatever a manager writes can be mailed" (notice: Notice) { check_can_be_mailed(notice) }

test "the longest message can be mailed, whatever it's made of" {
  mark = each("\u{0}", "\r", "\n", "\u{1b}", ".", "😀")
  check_can_be_mailed(Notice { title: "A{mark.repeat(119)}", message: mark.repeat(2_000) })
}
