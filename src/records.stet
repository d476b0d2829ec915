// The rows that the server saves. A form shows the message that follows each `where`.

pub type UserName = Text
  where not it.is_blank() and it.char_count() <= 100, "Enter a name of up to 100 characters."

pub type CompanyName = Text
  where not it.is_blank() and it.char_count() <= 80, "Enter a name of up to 80 characters."

// Whoever joins with an email address at `domain` is placed in the company.
pub data Company { name: CompanyName, domain: Text? }
