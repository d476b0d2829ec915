# Reviews

## 2027-01-08, at 3603d99

### Bugs

**1. A public title can name the company that asked, if the name is run together with its "The" or an ending.**
- Input: list "The Body Shop", at thebodyshop.com. One of its people asks for "Order feed for thebodyshop.com". A manager postpones it, and leaves the public title as the form fills it in.
- Right answer: it's refused, as "The Body Shop order feed" is. NOTES.md refuses an asker's name "with or without a leading "The" or an ending", and "however it's spaced or punctuated". SPEC.md says that customers never see which other companies asked.
- What happened: it was saved with no warning, and a customer at Cove read it on the board. So were "TheBodyShop SSO", "DuneCorp SSO" when Dune Corporation had asked, and "SSO for BirchInc" when Birch had. "Dune Corp SSO" is refused.

**2. A company can be listed twice under such a spelling, and then counts twice.**
- Input: with "The Body Shop" listed, add "TheBodyShop", and place someone in each. The first asks for "Gift cards", which is postponed until 2 companies. The second adds their voice.
- Right answer: the second name is refused, as "Body Shop" and "BodyShop" are. NOTES.md says that two names are the same if they differ only in spacing, a leading "The" or an ending.
- What happened: it was listed, and Gift cards earned a hearing on one company's asks. "BirchInc" was also listed beside "Birch", and "DuneCorp" beside "Dune Corporation".

### For the owner to decide

I saw each of these. README.md or NOTES.md allows it, or doesn't rule it out, but it could hurt a user.

1. **A stranger can read a company's private asks, if its domain is a public mail service that isn't on the list.** aim.com, rocketmail.com, foxmail.com, fastmail.fm and tutamail.com were all accepted. A second person who joined at aim.com read the first one's name, title and reason.
2. **Public words can still say who asked.** Cove added its voice to "Export like Cove has", which stayed up as its count rose to 2. The message "As Bo and Bea asked" was published. The check also misses "Booking" for Booking.com, "Meta" for Meta Platforms, Inc., and "ソニー" for ソニー株式会社.
3. **Customers don't find a request by another company's title,** which is less than the ticket asked for. Cove can't find Payroll export by Birch's "Payslips", and may send a duplicate. This is the open question in NOTES.md.
4. **A customer can lose a condition that they were given, and not be told.** Bo's request is joined to Export, which is postponed until 3 companies. It's later joined to an undecided request instead. His list goes back to "Not yet heard", and he gets no mail. The rule against such a join covers only a request that was itself accepted or postponed.
5. **A moved ask can leave a company with an unrelated request's title.** Zoe's voice for Bo's undecided request, which is joined to Export, is moved to Acme. Bo's is then joined to another undecided request, and Export is accepted as "Maps". Acme now has a request called "Maps" that's "Not yet heard", and a manager's list is searched by that title too.
6. **Joining an older request to a newer, undecided one renames the newer.** Join "Dark mode" to "Night theme", and the second is headed "Dark mode" for managers. The first one's record reads "A duplicate of Dark mode".
7. **A space at either end empties the search for a join.** "beta" offers a request, and "beta " offers none. The board ignores such spaces.

### What I tried, and found nothing in

- **The built server:** a visitor, a waiting customer and another company's customer calling private exports, odd email addresses and domains, inviting a member again, a repeated call, voices and decisions at once, 230 asks at once, and a kill and restart.
- **Its mail, through a local relay:** it came after 15 minutes, and a title with line breaks and a header in it stayed a title.
- **The page, in Chromium:** deciding twice, a colleague's decision or join while a form was open, reloading or leaving a half-filled form, and mistyped dates.
- **Scenes:** the year 9999, the largest number of companies, a desk left open over midnight, and moves among joins.
- **Size:** 2,000 companies on one request, with the longest reasons and message, and a chain of nearly 1,000 joins. No call that I timed took over 1.2 s, and the page with the 2,000 companies opened for a manager in about 4 s.
