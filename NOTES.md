# Notes

## Open questions

- **May a move go to a company that the public title or message names?** Not unless that company has already asked. The manager is told to decide it again in other words, as for a join, since the board would otherwise name a company that asked. The alternative is to let it count, as a customer's own voice does.
- **Should a move give the old company back one of its 200 for the day?** It doesn't, so that no company ever sends more than 200. The alternative is to charge a moved ask to nobody.

## Rules that always hold

### Who may see and do what

- A **visitor** can only sign in, join or reset a password.
- Someone who is **waiting** to be placed in a company sees no requests, and can't ask.
- A **customer** asks in their own name, for their own company, and can reword only their own reason. They see what their colleagues wrote. Of every accepted or postponed request, they see the public title, the decisions, the condition and the progress toward it.
- A **product manager** sees everything, decides, keeps the list of companies, and invites, places and disables customers. They can't ask on a company's behalf.
- An **admin** is a product manager who also gives out roles.
- Nobody chooses their own company. They're placed by the domain of their confirmed email address, or else by a manager.

### Conditions

- Every postponed request has a condition, which wasn't already met when it was set.
- A condition is a date, a number of companies, or both. With both, whichever comes first earns the hearing. A date arrives at midnight UTC.
- A company counts once toward a condition, however many of its people ask and however many duplicates are joined.
- A postponed request is on the desk whenever its condition is met, beside the private reasoning from last time. Only a decision, or a move that lowers its count, takes it off.
- Every request begins with an ask, from a company that's listed.
- A voice only goes to a request that's public, or that its company has itself asked for.
- A company asks at most 200 times in a day (UTC), counting new requests and voices together. A move changes neither company's total for the day, and isn't stopped by it.
- A company can't take a request back, and an ask is never removed.

### Moves

- An ask changes company only by a manager's recorded move, to the company that its author is now placed in. Placing someone moves no ask.
- The managers' record of each request that the ask counted toward says for good who moved whose ask, when, between which companies, and why. Customers see none of that.
- A move isn't a hearing. The condition and the reasoning from last time stay, and whether the request is due follows the new count.
- The new company is never shown a title that someone else at the old one wrote. It's shown the public title in its place, and the move is refused while there's none.

### Decisions

- Only a product manager decides, in their own name, and every decision has its private reasoning, which is saved with it and never before.
- A condition can be replaced only by a new recorded decision. So can an acceptance or a join.
- A decision records how many different companies had really asked.
- A recorded decision and its reasoning are never changed or removed.
- A request is never joined to itself, or to one that has itself been joined to another. So joins never form a circle.
- A request that has ever been accepted or postponed is never newly joined to one that hasn't. Such joins that were already saved stay.
- When a duplicate is separated or joined elsewhere, the managers' record of each request that it stops counting toward says for good which one left, when, and who decided it. Customers see only the new count.

### Secrets

- Customers never see which other companies asked, who their people are, or their reasons. They see only how many companies asked. Another company's title is seen only if a manager makes it the public one.
- Customers only see a request that their company didn't make once a manager has accepted or postponed it, and so has given it a public title.
- No move or separation tells a customer which other companies asked, or what they wrote.
- Customers never see the private reasoning.

## Other rules that a user would notice

- There's no way to reject a request. The nearest thing to "no" is a condition.
- A joined request shares the fate of the one that it's joined to, whose condition stays as it was. Its own duplicates go with it.
- Deciding a joined request again separates it, with the companies that asked for it. That may leave the other short of its condition again.
- Until a request has a public title, each company sees it under the title that its own people asked by. A colleague who adds their voice then adds it to that request, and it goes with that if the two are separated.
- A public title or message is refused if it has the name of a company that asked for that request, with or without a leading "The" or an ending such as "Inc", "Limited", "S.A." or "Group", and however it's spaced or punctuated. That holds even if what's left is an ordinary word. A join, a move or a company's new name is refused if it would have the same effect, until the request has been decided again in other words.
- A voice counts even if the public title or message already names its company. The words stay until a manager decides again.
- Customers see a count rise as it happens. They get no mail about decisions.
- Customers see every acceptance and postponement of a request that isn't joined to another, but only the newest title and message. So a manager who has said too much can take it back with a new decision. A voice that was added under a request's earlier public title is shown under its newest.
- A name, title, reason or reasoning that has only spaces and characters that Unicode ignores by default is refused as a blank one is. Such marks among visible text are fine, and what was already saved still opens.
- A person asks for a request once. They can reword their reason later, and it's then marked as edited.
- When someone is placed in another company, they can no longer see what they asked for at the old one, unless a manager moves it. A moved ask stays beside any that they've made since. It can't be moved once its author is a manager.
- A title that its author wrote goes with a moved ask, and stays on any voices that were added under it at the old company.
- A moved ask that needs a public title takes its own request's, or else that of the one that it's joined to. It follows the newest, even after a separation.
- No two companies have the same name or the same email domain, and a well-known public mail service can't be a company's domain. Two names are the same if they differ only in case, accents, spacing, punctuation, a leading "The" or an ending.
- A domain places people as they join or are invited. Setting one later doesn't move anyone.
- Inviting someone again before they've accepted replaces their name, role and company.
