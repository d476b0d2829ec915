# Not Yet, Unless

This is a suggestion desk for a small software company. Customers ask for improvements, and say why they need them. A product manager can say "not yet", but has to say what would earn another hearing: a date, a number of different companies asking, or whichever comes first. Customers watch that condition get closer. Once it's met, the request returns to the manager's desk, beside the private reasoning from last time. Customers see how many companies asked, and never which.

It's a web app with a server of its own, written in Stet. SPEC.md is the owner's brief, and NOTES.md has the rules in detail.

## The words that it uses

- A **request** is one improvement that customers want.
- An **ask** is one person's title and reason for a request. It counts for the company that they were **placed** in when they made it, by their email's domain or by a manager. Every request begins with one.
- A **voice** is an ask that someone adds to a request that already exists.
- A **join** makes one request a **duplicate** of another. The duplicate then shares the other's fate, and its asks count toward the other. Deciding it again **separates** them. (People also "join" the site, by creating an account.)
- A **decision** is a manager's acceptance, postponement or join of a request. Each has **reasoning** that only managers see.
- A request is **published** once it has ever been accepted or postponed. The manager gives it a **public title** and perhaps a message, and every customer can find it on the **board**. It's **due** when it's postponed and its condition is met.
- A **move** makes an ask count for another company. A manager makes one from the request's page, after correcting a slip in placing its author.

## Trying it

You need Stet, and Node 22.15 or later. Start the server from this folder:

    ADMIN_EMAIL=you@example.com ADMIN_PASSWORD=a-long-password stet run --watch

Wait until it prints `Open http://127.0.0.1:8081`, and open that address. You'll play three people, so use the "Sign out" button at the top right to go from one to the next.

1. Sign in as you@example.com, with the password a-long-password. Under "Companies", choose "Add a company", and save Acme with the email domain acme.example. Add Birch, with birch.example, too.
2. Sign out, and choose "Create an account". Enter ann@acme.example, the name Ann and the same password, and press "Join". No mail is sent. **The code to join appears in the terminal where the server is running,** like this:

       mail: not sent, to "ann@acme.example": "Your code to join Not Yet, Unless"
       mail:   jyq2-7v3k-xz8d

   Enter the code that you were given, and press "Join" again.
3. As Ann, choose "Ask for something". Ask for "Export to CSV", give a reason, and press "Send request".
4. Sign in as you@example.com, and open Export to CSV on the desk. Enter 2 for "Until this many companies ask" and "Too costly for one customer" for "Your reasoning", and press "Postpone it".
5. Create an account for bo@birch.example, as you did for Ann. Under "Board", the request shows "1 of 2 companies". Choose "We need this too", give a reason, and press "Add my voice".
6. Sign in as you@example.com. The request is back on the desk, under "Earned another hearing", beside "Too costly for one customer".

Ctrl-C stops the server. What you entered stays in the folder data/.

### What else it does

- Those who asked are mailed 15 minutes after a decision. Managers are mailed at 08:00 UTC if there's something new on the desk.
- A search also finds a request by the titles that it and its duplicates were asked under. A manager searches every company's titles, and a customer only their own company's.
- Admins give out roles under "People", and can demote or disable each other. The server also starts with no settings, but then has no admin.

## What's proved, and what's only tested

A proof covers every input, and a test only those that it tries. The proofs are about the server. They cover calls that don't panic, and take the word of Stet's store for what its tables do. Below, a request's duplicates include their own duplicates, at any depth.

### Proved for every change to the saved data

These hold for every change that the server can make, and code that's added later has to keep them too.

**Decisions and joins**
- Only a manager decides, in their own name and with private reasoning.
- A condition can be replaced only by a new recorded decision. Earlier decisions and their reasoning are never changed or removed.
- A decision records how many different companies have really asked, and its condition isn't already met by that count or by the day's date.
- A request is only joined to another that exists and isn't itself joined, and joins never form a circle. The server also refuses to start on saved rows that have one.
- A published request is never newly joined to one that isn't, and nor are its duplicates. No change takes a request, or its duplicates, from accepted or postponed back to "Not yet heard".
- When a decision takes a duplicate from a request, that request keeps a note of it for good. *It's only tested* that no other request gets one.

**Companies, asks and moves**
- Only a manager adds or edits a company, and people are only placed in a company that's listed.
- Every request begins with an ask, and an ask is never removed.
- People ask in their own name and for the company that they're placed in, and reword only their own reason.
- A voice only goes to a request that's published, or that its company has itself asked for.
- No company asks more than 200 times in a day. *It's only tested* which company and day an ask is charged to, before or after a move.
- An ask changes company only by a manager's move, to the company that its author is placed in. Each request that it counts toward keeps for good who moved whose ask, when, between which companies, and some reasoning. *It's only tested* that the reasoning is what the manager typed.
- A moved ask is saved with a public title, unless it has the one that its author began the request with. *It's only tested* that the right person is found to have begun it.
- No company stops counting toward a request, except in a change that records a decision or a move.

**Mail**
- A decision is saved together with news, to be mailed, for everyone who has asked for its request or a duplicate. Nothing else makes news. *It's only tested* that the news then reaches the mail queue.
- People turn only their own mail off or on.

### Proved of the calls and the mail that there are today

**What managers see and do**
- A company counts exactly once if any of its people asked for a request or for a duplicate, and following a chain of joins always ends. *It's only tested* that a manager's page for one request uses that count.
- The desk lists a request as due if and only if it's postponed and its condition is met. Beside it are its own last decision and the reasoning that was saved with that. The desk's order, its titles and company names, and its other lists *are only tested.*
- A decision saves just the outcome, condition, title, message and reasoning that the manager sent. *It's only tested* that a valid decision is accepted.
- A move changes no decision, reasoning or other ask. *It's only tested* that a valid move is accepted, and that one is refused from a stale screen, or once its author is a manager.

**What customers see and do**
- On a customer's list, the board and a request's page, each request has its true count and condition, and says truly whether it's not yet heard, postponed or due. Someone who is waiting to be placed is refused all three. The mark "Accepted", the order of the lists, and the days left until a date, here and in mail, *are only tested.*
- Apart from duplicates, a customer's list has exactly what their company asked for, and the board exactly what's published. No other request's page opens for them. *It's only tested* that each of those pages does open, and that a duplicate's opens as the request that it's joined to.
- A published request is headed by its newest title, and its record has no message but the newest. *It's only tested* that a title that was taken back isn't shown anywhere else, such as on a voice.
- Only a customer who has been placed can ask or add their voice, and no new request of theirs is refused within the day's limit. *It's only tested* that a valid voice or rewording is accepted, that all three are saved as they were written, and that a person asks only once.

**Searching**
- The board and the managers' list have no request twice, and no duplicate. The managers' list has every other request.
- With each request come exactly the titles to search it by, which are those that it and its duplicates were asked under. The managers' list gets every company's, and the board only the customer's own company's. An ask that was made under a public title, or given one by a move, counts under the newest alone. *It's only tested* that a voice is saved under the title that its author saw, and so are all the matching, ranking and limits.

**Mail**
- The server only chooses to mail news to a customer who's enabled, has their mail on, and is placed in the company that their ask counts for. It never chooses to drop such a person's news of an accepted or postponed request. *It's only tested* that the mail does go, once and on time, that the choice is made again just before it does, and that it's retried for three days and then given up.
- The title, message, status, condition and count that are chosen for a customer's mail are those that the request's page has for them at that moment. The title and message have stood unreplaced for 15 minutes. The mail's wording and links *are only tested.*
- The list that's chosen for a managers' mail has exactly the requests that are due, by their public titles. The code that mails can't read an ask's title or reason, or the private reasoning. *It's only tested* that it adds no company's name, and so are who gets it and on which mornings, its order, its marks and its count.

**Secrets**
- Customers can't tell which other companies asked, who their people are, what they wrote, or which of them an ask was moved from. Nor can they tell what the private reasoning says, or the managers' notes of moves and separations.
- That proof is in src/secrecy.stet. It covers every reply and refusal from a customer's list, the board, a request's page, their own name and company, their switch for mail, asking, adding a voice and rewording. It also shows that the last three copy no secret into their own asks.
- *It's only tested* that managers' calls refuse customers, that no other call tells them a secret, and that a manager's changes copy no secret to where they can read it.
- The proof takes the requests, decisions and counts as known to everyone, so it doesn't cover what a manager writes in public. Nothing checks what a customer might guess from when a count went up, or from how long a reply takes.

### Checked on every change, but not proved

People are placed only by a manager or by their email's domain. Only a manager sets someone else's name. No two companies share a name or a domain.

### Only tested

Everything else is only tested. That includes all that the page shows and sends, who may give out roles, the three checks below, invisible text, stale screens, people acting at once, lost replies and crashes. Generated histories of decisions, voices, placings, moves and passing days compare what the manager and each customer are shown, can search by and are mailed with a plain model. Others add renamings, and check that no manager's change makes a title name a company that asked.

## What it misses

Three checks catch a manager's slips, and each misses some.

- **A public title or message that names a company that asked is refused.** So is a join, a move or a renaming that would have that effect, there or in the newest public title of any duplicate.
  - A voice counts even if the public words name its company, and they stay until a manager decides again. A title that a move borrowed from another request is only checked against that request's companies.
  - A nickname, a hint, a person's name or an ending that src/company_names.stet doesn't list gets through. So do "Meta" for Meta Platforms, "AcmeSSO" for Acme, and "Boeing" for "Boeing Company, The".
  - A name counts when "The" or an ending is run together with it, so "Texas" names Tex. But letters are never cut off a word of the listed name, so "Vi" doesn't name Visa, and nor does "Elm" name a company that's listed as "ElmLtd".
- **A company can't be listed again under another spelling.** The same limits apply, whichever name came first. So "ElmInc" gets in beside "ElmLtd", and "Texas" is refused beside "Tex". The proofs take each listed company for a different one, so one that's listed twice can count twice.
- **A public mail service can't be a company's domain.** One that src/public_mail.stet doesn't list, such as aim.com, gets through. Anyone with an address there can then read that company's asks.

These limits are known too:

- A disabled person can create another account with a "+" in their address, such as bo+2@birch.example. A disabled admin's invitations work until they're withdrawn.
- A company's domain can't have letters outside ASCII.
- If a hearing is lost and earned again under one postponement, no manager is mailed the second time. After a relay's outage, a manager gets a like mail for each morning that was missed.
- The search for a join doesn't trim spaces, and shows requests with equal titles alike.
- If an older undecided request is joined to a newer undecided one, managers see the newer under the older's title.

## How much it holds

Every list reads every ask, and no ask is ever removed. The desk, the board and the other lists stop working at about 250 MB of reasons, and answer 507 even after a restart. That's about 15,500 of the longest asks, at 16 KB each, and it comes a little sooner if one request has hundreds of them. A company that sent its 200 of those every day would get there in about 80 days, unless a manager disabled its people and cleared its domain. A customer's own company's reasons count twice, so that company's board and list would stop in about half the time. No warning comes before that limit.

The page does the searching, so it's sent every title that it may search. With 20,000 different titles of 120 letters, that's under 3 MB before compression, and a keystroke in a search takes under 0.1 s. On the Ask form it takes about 0.5 s, if they're all from the customer's own company. Many requests slow it more than many titles do: a board of 3,000 requests took 4 s to open, and 1 to 3 s to search.

A join compares each side's public titles with the other's companies. With 1,000 of the longest titles and 1,000 companies on each side, that takes about 2.5 s. Joining one request to all of those, a move or a renaming takes about 0.1 s.

Each mail of a mailing counts the request's companies afresh, so the work grows with the square of the people who asked. Mailing 3,000 of them takes a few seconds with a fast relay. The managers' mail lists all that's due, at up to 1.6 KB each, so with thousands due a relay may refuse it as too large.

## Working on it

    stet test           # runs the tests, and with --scripts also opens the built page in Chromium
    stet prove          # proves the claims
    stet accept         # records the saved types, after they change

- src/records.stet has the saved rows, and src/state.stet their tables. src/rules/ says how they may change, and src/access.stet who may read them.
- share/conditions.stet, src/joins.stet, src/cases.stet and src/standing.stet work out where a request stands, and src/titles.stet which title a customer is shown. The lemmas are in src/proofs/, and proofs/found/ is written by `stet prove`.
- Customers call src/asking.stet and src/requests.stet. Managers call desk, hearing, deciding, moving, companies and people. src/notices.stet keeps askers' names out of what they publish, and src/company_names.stet finds those names.
- src/news.stet mails customers and src/mornings.stet managers, in the words of src/letters.stet and through src/mailing.stet.
- site/src/ has a file for each screen. It uses Stet's look, data table, dialog, tabs, menus, toasts and combobox. The desk and the board are lists of cards, since each entry is a block of text and progress bars.
- Most tests are beside the code that they test, and share src/helpers.tests. src/model.tests has the plain model, src/old_data.tests the rows that only earlier releases saved, and src/example.tests the example above.
- package.stet limits what the server and the page can access.

## Putting it online
Stet's pages are experimental.

For a hosting service, run `stet release --verify --target x86_64-linux-gnu` and then `stet deploy docker`, which adds a Dockerfile and out/backup. Ship everything in out/, and give it these settings. `stet doc DEPLOY BACKUPS` has the rest.
- HOST=0.0.0.0 serves other machines, and PORT is 8080 by default. HOSTS lists the names that people call it by, separated by commas, such as notes.example.com or a router's nas.lan or nas.fritz.box. The server refuses any other, apart from an address or a local name such as localhost.
- STET_BEHIND_PROXY=https says that a proxy in front of it handles TLS. With no proxy, as on a local network, set it to `none`. Passwords and cookies then travel unencrypted.
- DATA is the folder that it saves in, which has to be on a disk that lasts. After the first start, set DATA_THERE=1, so that it won't start empty if that disk is missing. Back it up with `out/backup --from FOLDER --to NEW_FOLDER`, and never with cp.
- ADMIN_EMAIL and ADMIN_PASSWORD add an admin. Use an address that's yours, since its mail can reset the password. If no admin can sign in, a new address adds another.
- SMTP is the mail relay's HOST:PORT, and SMTP_LOGIN is user:password@HOST if it needs a login. MAIL_FROM is the sender's address, and SITE_URL is where a mail's links lead. Without them, decisions are still saved, and their mail goes if they're set within three days.
