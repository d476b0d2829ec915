# Notes

There are no open questions. README.md explains the words that are used here.

## Rules that always hold

### Who may see and do what

- A **visitor** can only sign in, create an account or reset a password.
- Someone who is **waiting** to be placed in a company sees no requests, and can't ask.
- A **customer** asks in their own name, for their own company, and can reword only their own reason. They see what their colleagues wrote. Of every published request, they see the public title, the decisions, the condition and the progress toward it.
- A **product manager** sees everything, decides, keeps the list of companies, and invites, places and disables customers. They can't ask on a company's behalf.
- An **admin** is a product manager who also gives out roles.
- Nobody chooses their own company. They're placed by the domain of their confirmed email address, or else by a manager.

### Secrets

- Customers never see which other companies asked, who their people are, or what they wrote. They see only how many companies asked. No move, separation, search or suggestion tells them more, so they never find a request by a title that only another company wrote.
- Customers only see a request that their company didn't make once it's published. Another company's title is seen only if a manager makes it the public one.
- Customers never see the private reasoning, or the managers' notes of moves and separations.

### Asks and moves

- Every request begins with an ask, from a company that's listed. An ask is never removed, so a company can't take a request back.
- A voice only goes to a request that's published, or that its company has itself asked for.
- A company asks at most 200 times in a day (UTC), counting new requests and voices together. A move changes neither company's total for the day, and isn't stopped by it.
- An ask changes company only by a manager's move, to the company that its author is now placed in. The managers' record of each request that it counted toward says for good who moved whose ask, when, between which companies, and why.
- A move isn't a hearing. The condition and the reasoning from last time stay, and whether the request is due follows the new count.
- The new company is never shown a title that someone else at the old one wrote. It's shown a public title in its place, and the move is refused while there's none.

### Decisions and conditions

- Only a product manager decides, in their own name. Every decision records how many different companies had really asked, and has its private reasoning, which is saved with it and never before.
- A decision and its reasoning are never changed or removed. A condition, an acceptance or a join can be replaced only by a new recorded decision.
- Every postponed request has a condition, which wasn't already met when it was set. That's a date, a number of companies, or both, when whichever comes first earns the hearing. A date arrives at midnight UTC.
- A company counts once toward a condition, however many of its people ask and however many duplicates are joined.
- A postponed request is on the desk whenever its condition is met, beside the private reasoning from last time. Only a decision, or a move that lowers its count, takes it off.

### Joins

- A request is never joined to itself, or to one that has itself been joined to another. So joins never form a circle.
- No join takes a customer back to "Not yet heard". So a published request is never newly joined to one that isn't, and nor is a duplicate that counts toward it, at any depth. The manager is told to decide the other first. Such joins that were already saved stay.
- When a duplicate is separated or joined elsewhere, the managers' record of each request that it stops counting toward says for good which one left, when, and who decided it.
- A list or a search has a request once, however many of its titles match, and never has a duplicate in its own right.

### Companies' names

- No decision, join, move or renaming newly makes a request's public words name a company that asked for it. Those words are its newest title and message, and the newest public title of each duplicate, at any depth. The manager is told which request to decide again in other words, and what it's a duplicate of. Words that were already saved stay.
- No two companies have the same name or the same email domain. Adding "The" or an ending to a listed name, run together or not, never makes another company. Companies that were already listed stay.

### Mail

- Every decision, a join included, is news to the people who had then written an ask for that request or its duplicates, at any depth. Nothing else mails a customer, apart from codes to join, invitations and password resets.
- A saved decision's news isn't lost in a crash, and a refused decision mails nobody. A decision is saved even if mail isn't set up or the relay is down.
- A mail tells a customer nothing that their own pages wouldn't show them as it's sent, and never has a title or message that was replaced within 15 minutes.
- The managers' mail gives each public title as it is, even one that names a company. Apart from those it has no company's name, nothing that a customer wrote, and no private reasoning.
- Only its owner turns a person's mail off or on. What was dropped while it was off is never sent.
- A mail may arrive twice only if sending it was cut off.

## Other rules that a user would notice

### People and their asks

- A domain places people as they create an account or are invited. Setting one later places nobody.
- Inviting someone again before they've accepted replaces their name, role and company.
- A person asks for a request once. They can reword their reason later, and it's then marked as edited for good.
- Someone who is placed in another company can no longer see what they asked for at the old one, unless a manager moves it. A moved ask stays beside any that they've made since. It can't be moved once its author is a manager.
- A name, title, reason or reasoning that has only spaces and characters that Unicode ignores by default is refused as a blank one is. Such marks among visible text are fine, and what was already saved still opens.

### Decisions and joins

- There's no way to reject a request. The nearest thing to "no" is a condition.
- Customers see a count rise as it happens. They see every acceptance and postponement of a request that isn't a duplicate, but only the newest title and message. So a manager who has said too much can take it back with a new decision.
- A join leaves the other request's condition as it was. A duplicate takes its own duplicates, companies and titles with it, when it's joined and when it leaves. So a separation may leave the other request short of its condition again.

### Titles

- Until a request is published, each company sees it under the title that its own people asked by. A colleague who adds their voice then adds it to that request, and it goes with that if the two are separated.
- A voice that was added under a public title is shown and found under the newest alone. That's the newest of the request that it was added to, even once that's a duplicate.
- A title that its author wrote goes with a moved ask, and stays on any voices that were added under it at the old company.
- Any other moved ask takes its own request's public title, or else that of the one that it's joined to. It's shown and found under the newest, even after a separation.

### Companies' names

- Words name a company if they have its name, with or without a leading "The" or endings such as "Inc", "Limited", "S.A." or "Group". Case, accents, spacing and punctuation make no difference, and nor does it matter if what's left is an ordinary word.
- Initials that are written together with dots, as in "T.S.A.", are one word, and no ending is cut from it, so it doesn't name T Corp. The exception is a whole listed name followed by an ending, so "N.A.S.A." names "N.A."
- What follows the apostrophe in "can't", "it's", "I'm" or "we're" isn't a word. "Haven's" names Haven, and "haven't" doesn't.
- Two names are the same if all of either names the other. So "N.A.S.A." is refused beside "N.A.", "Elm" beside "ElmLtd" and "Vi" beside "Visa". "S.A.S." is listed beside "S Group", and "Vise" beside "Visa".
- A join checks each side's titles against the other's companies, even one that has asked for both. A move to a company that has already asked isn't checked.

### Searching

- There are four searches: the board's, the Ask form's suggestions, the managers' list of all requests, and the search for a request to join to. None looks at reasons, and each lists a request under its usual title. A manager who opens the first two has no company, and searches only public titles there.
- The board and the search for a join look for all that's typed within one title. The list of all requests looks for each word anywhere in a row, so two words may be in different titles.
- The Ask form ranks a request by whichever one of its titles shares the most words with what's typed, and offers the best three. Ties are in the board's order.
- The search for a join offers at most 50 requests, likeliest first by the titles that it shows. If more match, those that match by the title shown get the places first.

### Mail

- News is about the request that the ask counts toward when the mail is tried. If that isn't published, nothing goes.
- All of a person's unsent news of one request makes one mail, 15 minutes after the latest. That includes mail that's waiting for a retry. The decision form tells managers of the 15 minutes.
- What a mail says, and whether it goes, are settled at each try.
- A customer's mail is plain text, to one person. Its subject is the status as the page words it and the public title, with spaces for line breaks and other control characters. Its body has the newest message, any condition and the progress toward it, and a link to the request.
- At 08:00 UTC, every manager or admin who isn't disabled gets one mail, if a request is due that no earlier morning found due under the same postponement, or one made since the previous morning is still not yet heard. That includes a manager who has yet to accept their invitation. A server that was down at 08:00 makes up for it once as it starts.
- That mail lists all that's due, in the desk's order, by public title and with links, and marks the newly due. It counts those not yet heard, as the desk does, so a duplicate isn't one.
- The very first morning takes every request that's not yet heard as new. A morning's mail that's delayed shows the desk as it is by then, and is dropped if nothing new is left on it.
- Everyone has a switch for these mails on their account page, on to begin with, and each mail links there. Codes to join, invitations and password resets go regardless.
- Unsent mail survives a restart, and is retried for three days from when it was first due to be tried, even if the relay refuses the address or mail isn't set up. One bad address holds up nobody else, and a large mailing doesn't hold up codes or password resets.
- Decisions from before there was mail about them mail no customer.
