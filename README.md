# Not Yet, Unless

A suggestion desk for a small software company. Customers ask for improvements and say why. A product manager accepts each request, joins it to a duplicate, or postpones it until a date or until a number of different companies have asked. Customers watch that condition get closer, and once it's met the request returns to the manager's desk, beside the private reasoning from last time. NOTES.md has the rules, and the questions that the brief left open.

## Starting it

    ADMIN_EMAIL=you@example.com ADMIN_PASSWORD=a-long-password stet run --watch

That needs Node 22.15 or later, and prints each mail in place of sending it. Open http://127.0.0.1:8081, sign in, and add a company with its email domain. Then, in a private window, create an account with an address at that domain, and ask for something.

Admins give out roles under People, and can demote or disable each other. The server also starts with no settings, but then has no admin.

    stet prove          # proves the claims
    stet test           # runs the tests, and with --scripts also opens the built page in Chromium
    stet accept         # records the saved types, after they change

## What's proved, and what's only tested

These are proved for every change that the server can make:
- A condition can be replaced only by a new recorded decision. Earlier decisions and their reasoning are never changed or removed.
- Only a manager decides, in their own name and with private reasoning. Only a manager adds or edits a company.
- A condition isn't already met when it's set, going by the date and the count of companies that the decision records.
- A request is only joined to another that exists and isn't itself joined.
- People ask in their own name and for the company that they're placed in, and reword only their own reason. What they asked is never removed, or passed to another company.

These are proved in part:

| Proved | Only tested |
|-|-|
| Each company counts exactly once among the asks that were found for a request | Finding those asks through its joined duplicates. Generated histories compare that with a plain model |
| The desk's query lists every postponed request whose condition is met by that count or by the date, with its last decision | That the reasoning beside it is that decision's, and that nothing else is listed as due |
| What a customer gets from their list, the board or a request's page doesn't depend on any private reasoning or on any company's name. A customer's `Viewer` opens only their own company's rows | That no route tells them in some other way which company asked |

That people are placed only by a manager or by their email's domain is checked on every change, and isn't proved. Everything else is only tested, including all that the page shows, stale screens, people acting at once, lost replies and crashes.

A manager writes each public title and message. One that has an asking company's name is refused, but a nickname or a hint would get through. The app sends no mail about decisions, so customers have to look.

## Finding your way

- src/records.stet has the saved rows, src/state.stet and src/rules.stet the rules about them, and src/access.stet who may read them.
- share/conditions.stet, src/cases.stet and src/standing.stet work out where a request stands.
- Customers call src/asking.stet and src/requests.stet. Managers call desk, hearing, deciding, companies and people.
- site/src/ has a file for each screen. It uses Stet's look, data table, dialog, tabs, menus, toasts and combobox. The desk and the board are lists of cards, since each entry is a block of text and progress bars.
- package.stet limits what the server and the page can access.

## Putting it online
Stet's pages are experimental.

For a hosting service, run `stet release --verify --target x86_64-linux-gnu` and then `stet deploy docker`, which adds a Dockerfile and out/backup. Ship everything in out/, and give it these settings. `stet doc DEPLOY BACKUPS` has the rest.
- HOST=0.0.0.0 serves other machines, and PORT is 8080 by default. HOSTS lists the names that people call it by, separated by commas, such as notes.example.com or a router's nas.lan or nas.fritz.box. The server refuses any other, apart from an address or a local name such as localhost.
- STET_BEHIND_PROXY=https says that a proxy in front of it handles TLS. With no proxy, as on a local network, set it to `none`. Passwords and cookies then travel unencrypted.
- DATA is the folder that it saves in, which has to be on a disk that lasts. After the first start, set DATA_THERE=1, so that it won't start empty if that disk is missing. Back it up with `out/backup --from FOLDER --to NEW_FOLDER`, and never with cp.
- ADMIN_EMAIL and ADMIN_PASSWORD add an admin. Use an address that's yours, since its mail can reset the password. If no admin can sign in, a new address adds another.
- SMTP is the mail relay's HOST:PORT, and SMTP_LOGIN is user:password@HOST if it needs a login. MAIL_FROM is the sender's address, and SITE_URL is where a mail's links lead.
