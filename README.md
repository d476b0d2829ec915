# Not Yet, Unless

A suggestion desk for a small software company. Customers ask for improvements and say why. A product manager accepts each request, joins it to a duplicate, or postpones it until a date or until a number of different companies have asked. Customers watch that condition get closer, and once it's met the request returns to the manager's desk, beside the private reasoning from last time. Those who asked are mailed 15 minutes after a decision, and managers at 08:00 UTC if there's something new on the desk. If someone was placed in the wrong company, a manager can move what they asked, from the request's page. Searches also find a request by the titles that it and its duplicates were asked under: any company's for a manager, and their own company's for a customer. NOTES.md has the rules.

## Starting it

    ADMIN_EMAIL=you@example.com ADMIN_PASSWORD=a-long-password stet run --watch

That needs Node 22.15 or later, and prints each mail in place of sending it. Open http://127.0.0.1:8081, sign in, and add a company with its email domain. Then, in a private window, create an account with an address at that domain, and ask for something.

Admins give out roles under People, and can demote or disable each other. The server also starts with no settings, but then has no admin.

    stet prove          # proves the claims
    stet test           # runs the tests, and with --scripts also opens the built page in Chromium
    stet accept         # records the saved types, after they change

## What's proved, and what's only tested

The proofs are about the server. They cover calls that don't panic, and take the word of Stet's store for what its tables do.

These are proved for every change that the server can make:
- A condition can be replaced only by a new recorded decision. Earlier decisions and their reasoning are never changed or removed.
- Only a manager decides, in their own name and with private reasoning. Only a manager adds or edits a company.
- A decision records how many different companies have really asked, and its condition isn't already met by that count or by the day's date.
- A request is only joined to another that exists and isn't itself joined, and joins never form a circle. The server also refuses to start on saved rows that have one.
- A request that has ever been accepted or postponed is never newly joined to one that hasn't, and nor is a duplicate that counts toward it, at any depth. No change takes a request, or its duplicates, from accepted or postponed back to "Not yet heard".
- Every request begins with an ask, which is one person's title and reason. People who add their voice make further asks. An ask is never removed.
- People ask in their own name and for the company that they're placed in, and reword only their own reason. They're only placed in a company that's listed.
- A voice only goes to a request that's public, or that its company has itself asked for.
- No company asks more than 200 times in a day. Which company and day an ask is charged to, before or after a move, is only tested.
- An ask changes company only by a manager's move, to the company that its author is placed in. Each request that it counts toward keeps for good who moved whose ask, when, between which companies, and some reasoning. That the reasoning is what the manager typed is only tested.
- A moved ask is saved with a public title, unless it has the one that its author began the request with. Finding who began the request is only tested.
- No company stops counting toward a request, except in a change that records a decision or a move.
- When a decision takes a duplicate from a request, at any depth, that request keeps a note of it for good. That no other request gets one is only tested.
- A decision is saved together with news, to be mailed, for everyone who has asked for its request or a duplicate, at any depth. Nothing else makes news. That the news then reaches the mail queue is only tested.
- People turn only their own mail off or on.

These are proved of the calls and the mail that there are today:

| Proved | Only tested |
|-|-|
| A company counts exactly once if any of its people asked for a request or for a duplicate, through any chain of joins. Following those joins always ends | That a manager's page for one request uses that count |
| The desk lists a request as due if and only if it's postponed and its condition is met. Beside it are its own last decision and the reasoning that was saved with that | The desk's order, its titles and company names, and its other lists |
| A decision saves just the outcome, condition, title, message and reasoning that the manager sent | That a valid decision is accepted |
| A move changes no decision, reasoning or other ask | That a valid move is accepted, and that one is refused from a stale screen, or once its author is a manager |
| On a customer's list, the board and a request's page, each request has its true count and condition, and says truly whether it's not yet heard, postponed or due. Someone who is waiting to be placed is refused all three | That an accepted request is marked "Accepted". The days left until a date, here and in mail. The order of the lists |
| Apart from duplicates, a customer's list has exactly what their company asked for, and the board exactly what has ever been accepted or postponed. No other request's page opens for them | That each of those pages does open, and that a duplicate's opens as the request that it's joined to |
| A published request is headed by its newest title, and its record has no message but the newest | That a title that was taken back isn't shown anywhere else, such as on a voice |
| The board and the managers' list have no request twice, and no duplicate. The managers' list has every other request | |
| With each request come exactly the titles to search it by: those that it and its duplicates were asked under, at any depth. The managers' list gets every company's, and the board only the customer's own company's. An ask that was made under a public title, or given one by a move, counts under the newest alone | That a voice is saved under the title that its author saw. All the matching, ranking and limits |
| Only a customer who has been placed can ask or add their voice, and no new request of theirs is refused within the day's limit | That a request, voice or rewording is saved as it was written. That a valid voice or rewording is accepted, and that a person asks only once |
| The server only chooses to mail news to a customer who's enabled, has their mail on, and is placed in the company that their ask counts for. It never chooses to drop such a person's news of an accepted or postponed request | That the mail does go, once and on time, and that the choice is made again just before it does. Retries, and giving up after three days |
| The title, message, status, condition and count that are chosen for a customer's mail are those that the request's page has for them at that moment. The title and message have stood unreplaced for 15 minutes | How they're worded, and the links |
| The list that's chosen for a managers' mail has exactly the requests that are due, by their public titles. The code that mails can't read an ask's title or reason, or the private reasoning | That it adds no company's name. Who gets it and on which mornings, its order, its marks and its count |
| Customers can't tell which other companies asked, who their people are, what they wrote, or which of them an ask was moved from. Nor can they tell what the private reasoning says, or the managers' notes of moves and separations | That managers' calls refuse them, that no other call tells them, and that a manager's changes copy no secret to where they can read it |

That last proof, in src/secrecy.stet, covers every reply and refusal from a customer's list, the board, a request's page, their own name and company, their switch for mail, asking, adding a voice and rewording. It also shows that the last three copy no secret into their own asks. It takes the requests, decisions and counts as known to everyone, so it doesn't cover what a manager writes in public. Nothing checks what a customer might guess from when a count went up, or from how long a reply takes.

These are checked on every change, and aren't proved: people are placed only by a manager or by their email's domain, only a manager sets someone else's name, and no two companies share a name or a domain.

Everything else is only tested. That includes all that the page shows and sends, who may give out roles, invisible text, stale screens, people acting at once, lost replies and crashes. Generated histories of decisions, voices, placings, moves and passing days compare what the manager and each customer are shown, can search by and are mailed with a plain model. Others add renamings, and check that no manager's change makes a title name a company that asked.

Three checks catch a manager's slips. They're only tested, and each misses some:
- **A public title or message that names a company that asked is refused,** as is a join, a move or a renaming that would have that effect, there or in the newest public title of any duplicate. A voice counts even if a title names its company. A title that a move borrowed from another request is only checked against that request's companies. A nickname, a hint, a person's name or an ending that src/company_names.stet doesn't list gets through. A name counts when "The" or an ending is run together with it, and that has two limits. Letters are never cut off a word of the listed name, so "Vi" doesn't name Visa, and nor does "Elm" name a company that's listed as "ElmLtd". And a word that only looks like a name with "The" or an ending is refused, so "Texas" names Tex.
- **A company can't be listed again under another spelling.** The same two limits apply, whichever name came first. So "ElmInc" gets in beside "ElmLtd", and "Texas" is refused beside "Tex". The proofs take each listed company for a different one, so one that's listed twice can count twice.
- **A public mail service can't be a company's domain.** One that src/public_mail.stet doesn't list gets through, and anyone with an address there can then read that company's asks.

## How much it holds

Every list reads every ask, and no ask is ever removed. The desk, the board and the other lists stop working at about 250 MB of reasons, and answer 507 even after a restart. That's about 15,500 of the longest asks, at 16 KB each, and it comes a little sooner if one request has hundreds of them. A company that sent its 200 of those every day would get there in about 80 days, unless a manager disabled its people and cleared its domain. A customer's own company's reasons count twice, so that company's board and list would stop in about half the time.

The page does the searching, so it's sent every title that it may search. With 20,000 different titles of 120 letters, that's under 3 MB before compression, and a keystroke in a search takes under 0.1 s. On the Ask form it takes about 0.5 s, if they're all from the customer's own company.

A join compares each side's public titles with the other's companies. With 1,000 of the longest titles and 1,000 companies on each side, that takes about 2.5 s. Joining one request to all of those, a move or a renaming takes about 0.1 s.

Each mail of a mailing counts the request's companies afresh, so the work grows with the square of the people who asked. Mailing 3,000 of them takes a few seconds with a fast relay. The managers' mail lists all that's due, at up to 1.6 KB each, so with thousands due a relay may refuse it as too large.

## Finding your way

- src/records.stet has the saved rows, src/state.stet and src/rules/ the rules about them, and src/access.stet who may read them.
- share/conditions.stet, src/joins.stet, src/cases.stet and src/standing.stet work out where a request stands. The lemmas are in src/proofs/, and proofs/found/ is written by `stet prove`.
- Customers call src/asking.stet and src/requests.stet. Managers call desk, hearing, deciding, moving, companies and people. src/notices.stet keeps askers' names out of what they publish.
- src/news.stet mails customers and src/mornings.stet managers, in the words of src/letters.stet and through src/mailing.stet.
- site/src/ has a file for each screen. It uses Stet's look, data table, dialog, tabs, menus, toasts and combobox. The desk and the board are lists of cards, since each entry is a block of text and progress bars.
- package.stet limits what the server and the page can access.

## Putting it online
Stet's pages are experimental.

For a hosting service, run `stet release --verify --target x86_64-linux-gnu` and then `stet deploy docker`, which adds a Dockerfile and out/backup. Ship everything in out/, and give it these settings. `stet doc DEPLOY BACKUPS` has the rest.
- HOST=0.0.0.0 serves other machines, and PORT is 8080 by default. HOSTS lists the names that people call it by, separated by commas, such as notes.example.com or a router's nas.lan or nas.fritz.box. The server refuses any other, apart from an address or a local name such as localhost.
- STET_BEHIND_PROXY=https says that a proxy in front of it handles TLS. With no proxy, as on a local network, set it to `none`. Passwords and cookies then travel unencrypted.
- DATA is the folder that it saves in, which has to be on a disk that lasts. After the first start, set DATA_THERE=1, so that it won't start empty if that disk is missing. Back it up with `out/backup --from FOLDER --to NEW_FOLDER`, and never with cp.
- ADMIN_EMAIL and ADMIN_PASSWORD add an admin. Use an address that's yours, since its mail can reset the password. If no admin can sign in, a new address adds another.
- SMTP is the mail relay's HOST:PORT, and SMTP_LOGIN is user:password@HOST if it needs a login. MAIL_FROM is the sender's address, and SITE_URL is where a mail's links lead. Without them, decisions are still saved, and their mail goes if they're set within three days.
