// The rows that the server saves. A form shows the message that follows each `where`.
import ../share/conditions { Condition }
import ../share/visible_text { is_visible }

pub type UserName = Text
  where not it.is_blank() and it.char_count() <= 100, "Enter a name of up to 100 characters."

pub type CompanyName = Text
  where not it.is_blank() and it.char_count() <= 80, "Enter a name of up to 80 characters."

// Whoever joins with an email address at `domain` is placed in the company.
pub data Company { name: CompanyName, domain: Text? }

pub type Title = Text
  where not it.is_blank() and it.char_count() <= 120, "Enter a title of up to 120 characters."

pub type Reason = Text
  where not it.is_blank() and it.char_count() <= 4_000, "Say why, in up to 4,000 characters."

pub type Message = Text where it.char_count() <= 2_000, "Keep the message to 2,000 characters."

// Saved text may be invisible, and still has to open. So an export takes these stricter types, or
// tests the new half of an Edit itself.
pub type NewUserName = UserName where is_visible(it), "Enter a name of up to 100 characters."
pub type NewTitle = Title where is_visible(it), "Enter a title of up to 120 characters."
pub type NewReason = Reason where is_visible(it), "Say why, in up to 4,000 characters."

// What one person said of a request. Each ask after a request's first is also called a voice.
// `title` is the one that they asked by.
pub data Ask {
  author_id: Text,
  title: Title,
  reason: Reason,
  asked_at: Moment,
  is_edited: Bool = false,

  // The ids of the companies that a manager has moved it from, in order.
  moved_from: List<Text> = [],

  // The id of a request whose public title stands in for one that this company mustn't see.
  // titles.stet says how that's used.
  titled_after: Text? = none,
}

// A manager's move of an ask between two companies, which are given by their ids.
pub data Move {
  author_id: Text,
  from: Text,
  to: Text,
  manager_id: Text,
  moved_at: Moment,
  reasoning: Reason,
}

// What a manager tells the customers. Every one of them can read it.
pub data Notice { title: Title, message: Message }

pub type Outcome = accepted | postponed(Condition) | joined(request_id: Text)

// `company_count` is how many companies had asked at the time. A join has no notice, since
// customers are shown the other request's.
pub data Decision {
  outcome: Outcome,
  notice: Notice?,
  manager_id: Text,
  decided_at: Moment,
  company_count: Int,
} where (notice is none) == (outcome is :joined(_))

pub fn Decision.joined_to(self) -> Text? {
  if @outcome is :joined(id) { id } else { none }
}

// A request has no status or condition of its own to edit. Both are read from its last decision.
pub data Request { decisions: List<Decision> = [] }

// Returns the id of the request that this is a duplicate of.
pub fn Request.joined_to(self) -> Text? {
  claim if @decisions.last()?.outcome is some(:joined(id)) { result == id } else { result is none }

  @decisions.last()?.joined_to()
}

pub fn Request.newest_notice(self) -> Notice? {
  claim (result is none) == @decisions.all(it => it.notice is none)
  claim every at in 0..@decisions.size {
    if @decisions[at].notice is not none and @decisions[at + 1..].all(it => it.notice is none) {
      result == @decisions[at].notice
    }
  }

  @decisions.last_where(decision => decision.notice is not none)?.notice
}

// Returns the title that a manager last gave it.
pub fn Request.public_title(self) -> Title? { @newest_notice()?.title }

// A request is published once it has ever been accepted or postponed, even if it's been joined
// since.
pub fn Request.is_published(self) -> Bool { @public_title() is not none }

// The latest decision that an ask's author has yet to be mailed about. It's queued once it has
// waited long enough. It has no words, since those are settled at each try.
pub data News { decided_at: Moment, is_queued: Bool = false }

// The ids of an ask's author, its request and the ask itself.
pub type NewsKey = (Text, Text, Text)
