# Notes

## Open questions

- **Is "N.A.S.A." another company than "N.A."?** No ending is to be cut from initials, but adding an ending to a listed name is never to make another company, and this one adds "S.A." The second rule wins wherever the initials start with a whole listed name. So "N.A.S.A." is refused beside "N.A.", and names it in a title. "S.A.S." is still listed beside "S Group".

## Rules that always hold

### Who may see and do what

- A **visitor** can only sign in, join or reset a password.
- Someone who is **waiting** to be placed in a company sees no requests, and can't ask.
- A **customer** asks in their own name, for their own company, and can reword only their own reason. They see what their colleagues wrote. Of every accepted or postponed request, they see the public title, the decisions, the condition and the progress toward it.
- A **product manager** sees everything, decides, keeps the list of companies, and invites, places and disables customers. They can't ask on a company's behalf.
- An **admin** is a product manager who also gives out roles.
- Nobody chooses their own company. They're placed by the domain of their confirmed email address, or else by a manager.

### Conditions

- Every postponed request has a condition, which wasn't already met when it was set.
- A condition is a date, a number of companies, or both. With both, whichever comes first earns the hearing. A date arrives at midnight UTC.
- A company counts once toward a condition, however many of its people ask and however many duplicates are joined.
- Adding "The" or an ending to a listed name, run together or not, never makes another company. Companies that were already listed stay.
- A postponed request is on the desk whenever its condition is met, beside the private reasoning from last time. Only a decision, or a move that lowers its count, takes it off.
- Every request begins with an ask, from a company that's listed.
- A voice only goes to a request that's public, or that its company has itself asked for.
- A company asks at most 200 times in a day (UTC), counting new requests and voices together. A move changes neither company's total for the day, and isn't stopped by it. So the old company doesn't get one back.
- A company can't take a request back, and an ask is never removed.

### Moves

- An ask changes company only by a manager's recorded move, to the company that its author is now placed in. Placing someone moves no ask.
- The managers' record of each request that the ask counted toward says for good who moved whose ask, when, between which companies, and why. Customers see none of that.
- A move isn't a hearing. The condition and the reasoning from last time stay, and whether the request is due follows the new count.
- A move never goes to a company that the public title or message names, or that a duplicate's public title does, unless that company has already asked. The manager is told to decide it again in other words.
- The new company is never shown a title that someone else at the old one wrote. It's shown the public title in its place, and the move is refused while there's none.

### Decisions

- Only a product manager decides, in their own name, and every decision has its private reasoning, which is saved with it and never before.
- A condition can be replaced only by a new recorded decision. So can an acceptance or a join.
- A decision records how many different companies had really asked.
- A recorded decision and its reasoning are never changed or removed.
- A request is never joined to itself, or to one that has itself been joined to another. So joins never form a circle.
- A request that has ever been accepted or postponed is never newly joined to one that hasn't, and nor is a duplicate that counts toward such a request, at any depth. The manager is told to decide the other first. Such joins that were already saved stay.
- No join takes a customer from an accepted or postponed request back to "Not yet heard".
- When a duplicate is separated or joined elsewhere, the managers' record of each request that it stops counting toward says for good which one left, when, and who decided it. Customers see only the new count.

### Secrets

- Customers never see which other companies asked, who their people are, or their reasons. They see only how many companies asked. Another company's title is seen only if a manager makes it the public one.
- Customers only see a request that their company didn't make once a manager has accepted or postponed it, and so has given it a public title.
- No join, move or renaming newly makes the newest public title of a request, or of its duplicates at any depth, name a company that asked. Titles that were already saved stay.
- No move or separation tells a customer which other companies asked, or what they wrote.
- Customers never see the private reasoning.
- What a customer's search or suggestions find never depends on what another company wrote. So they never find a request by a title that only another company wrote.

### Searching

- A request is listed once, however many of its titles match, and a duplicate is never listed in its own right.
- The titles that requests were asked under only add to what the three searches find. Only the Ask form's three suggestions can be pushed out by them.

### Mail

- Every decision, a join included, is news to the people who had then written an ask for that request or its duplicates, at any depth. Nothing else mails a customer, apart from codes to join, invitations and password resets.
- A saved decision's news isn't lost in a crash, and a refused decision mails nobody. A decision is saved even if mail isn't set up or the relay is down.
- A mail tells a customer nothing that their own pages wouldn't show them as it's sent.
- A title or message that's replaced within 15 minutes is never mailed to a customer.
- The managers' mail gives each public title as it is, even one that names a company. Apart from those it has no company's name, nothing that a customer wrote, and no private reasoning.
- Only its owner turns a person's mail off or on. What was dropped while it was off is never sent.
- A mail may arrive twice only if sending it was cut off.

## Other rules that a user would notice

- There's no way to reject a request. The nearest thing to "no" is a condition.
- A joined request shares the fate of the one that it's joined to, whose condition stays as it was. Its own duplicates go with it.
- Deciding a joined request again separates it, with the companies that asked for it. That may leave the other short of its condition again.
- Until a request has a public title, each company sees it under the title that its own people asked by. A colleague who adds their voice then adds it to that request, and it goes with that if the two are separated.
- A public title or message is refused if it has the name of a company that asked for that request, with or without a leading "The" or an ending such as "Inc", "Limited", "S.A." or "Group", and however it's spaced or punctuated. That holds even if what's left is an ordinary word. A join or a company's new name is refused if it would have the same effect, until the request has been decided again in other words.
- A move, renaming or join is also checked against the newest public title of every duplicate, but not its message, which customers don't see. A join checks each side's titles against the other's companies, even one that has asked for both. The refusal says which request to decide again, and what it's a duplicate of.
- A name also counts when "The" or any endings are run together with it, in any case, even endings that the listed name lacks. Letters are never cut off a word of the listed name.
- Initials that are written together with dots, as in "T.S.A.", are one word, and no ending is cut from it, so it doesn't name T Corp. The exception is a whole listed name followed by an ending, as in "B.M.W.A.G." for B.M.W.
- What follows the apostrophe in "can't", "it's", "I'm" or "we're" isn't a word. "Haven's" names Haven, and "haven't" doesn't.
- A voice counts even if the public title or message already names its company. The words stay until a manager decides again.
- Customers see a count rise as it happens.
- Customers see every acceptance and postponement of a request that isn't joined to another, but only the newest title and message. So a manager who has said too much can take it back with a new decision. A voice that was added under a request's earlier public title is shown under its newest.
- A name, title, reason or reasoning that has only spaces and characters that Unicode ignores by default is refused as a blank one is. Such marks among visible text are fine, and what was already saved still opens.
- A person asks for a request once. They can reword their reason later, and it's then marked as edited.
- When someone is placed in another company, they can no longer see what they asked for at the old one, unless a manager moves it. A moved ask stays beside any that they've made since. It can't be moved once its author is a manager.
- A title that its author wrote goes with a moved ask, and stays on any voices that were added under it at the old company.
- A moved ask that needs a public title takes its own request's, or else that of the one that it's joined to. It follows the newest, even after a separation.
- No two companies have the same name or the same email domain, and a well-known public mail service can't be a company's domain. Two names are the same if they differ only in case, accents, spacing, punctuation, a leading "The" or an ending, or if all of either would count as naming the other in a title. So "Elm" is refused beside "ElmLtd", and "Vi" beside "Visa", but "Vise" isn't.
- A domain places people as they join or are invited. Setting one later doesn't move anyone.
- Inviting someone again before they've accepted replaces their name, role and company.

### Searching

- The board's search, the Ask form's suggestions, the managers' list of all requests and the search for a request to join to also go by the titles that a request and its duplicates, at any depth, were asked under. Reasons aren't searched. A request is still listed under its usual title.
- On the board and the Ask form, those are the titles of the asks that count for the customer's own company. A manager who opens those screens has no company, and searches only public titles there.
- A voice that was added under a public title counts under the newest public title alone. That's the newest of the request that it was added to, even once that's a duplicate. A moved ask counts under the title that its new company is shown.
- When a duplicate is separated or joined elsewhere, its titles go with it.
- The board and the search for a join look for all that's typed within one title. The list of all requests looks for each word anywhere in a row, so two words may be in different titles.
- The Ask form ranks a request by whichever one of its titles shares the most words with what's typed, and offers the best three. Ties are in the board's order.
- The search for a join offers at most 50 requests, likeliest first by the titles that it shows. If more match, those that match by the title shown get the places first.

### Mail

- News is about the request that the ask counts toward when the mail is tried. If that has never been accepted or postponed, nothing goes.
- All of a person's unsent news of one request makes one mail, 15 minutes after the latest. That includes mail that's waiting for a retry. The decision form tells managers of the 15 minutes.
- What a mail says, and whether it goes, are settled at each try. A customer's is dropped unless they're then a customer who isn't disabled, with their mail on, and placed in the company that an ask with news counts for.
- A customer's mail is plain text, to one person. Its subject is the status as the page words it and the public title, with spaces for line breaks and other control characters. Its body has the newest message, any condition and the progress toward it, and a link to the request.
- At 08:00 UTC, every manager or admin who isn't disabled gets one mail, if a request is due that no earlier morning found due under the same postponement, or one made since the previous morning is still not yet heard. That includes a manager who has yet to accept their invitation. A server that was down at 08:00 makes up for it once as it starts.
- That mail lists all that's due, in the desk's order, by public title and with links, and marks the newly due. It counts those not yet heard, as the desk does, so a request that's been joined to another isn't one.
- The very first morning takes every request that's not yet heard as new. A morning's mail that's delayed shows the desk as it is by then, and is dropped if nothing new is left on it.
- Everyone has a switch for these mails on their account page, on to begin with, and each mail links there. Codes to join, invitations and password resets go regardless.
- Unsent mail survives a restart, and is retried for three days from when it was first due to be tried, even if the relay refuses the address or mail isn't set up. One bad address holds up nobody else, and a large mailing doesn't hold up codes or password resets.
- Decisions from before there was mail about them mail no customer.
