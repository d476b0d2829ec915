# Reviews

## 2027-01-08, at 3603d99

### Bugs

**1. A public title can name the company that asked, if the name is run together with its "The" or an ending.**
- Input: list "The Body Shop", at thebodyshop.com. One of its people asks for "Order feed for thebodyshop.com". A manager postpones it, and leaves the public title as the form fills it in.
- Right answer: it's refused, as "The Body Shop order feed" is. NOTES.md refuses an asker's name "with or without a leading "The" or an ending", and "however it's spaced or punctuated". SPEC.md says that customers never see which other companies asked.
- What happened: it was saved with no warning, and a customer at Cove read it on the board. So were "TheBodyShop SSO", "DuneCorp SSO" when Dune Corporation had asked, and "SSO for BirchInc" when Birch had. "Dune Corp SSO" is refused.

**2. A company can be listed twice under such a spelling, and then counts twice.**
- Input: with "The Body Shop" listed, add "TheBodyShop", and place someone in each. The first asks for "Gift cards", which is postponed until 2 companies. The second adds their voice.
- Right answer: the second name is refused, as "Body Shop" and "BodyShop" are. NOTES.md says that two names are the same if they differ only in spacing, a leading "The" or an ending.
- What happened: it was listed, and Gift cards earned a hearing on one company's asks. "BirchInc" was also listed beside "Birch", and "DuneCorp" beside "Dune Corporation".

### For the owner to decide

I saw each of these. README.md or NOTES.md allows it, or doesn't rule it out, but it could hurt a user.

1. **A stranger can read a company's private asks, if its domain is a public mail service that isn't on the list.** aim.com, rocketmail.com, foxmail.com, fastmail.fm and tutamail.com were all accepted. A second person who joined at aim.com read the first one's name, title and reason.
2. **Public words can still say who asked.** Cove added its voice to "Export like Cove has", which stayed up as its count rose to 2. The message "As Bo and Bea asked" was published. The check also misses "Booking" for Booking.com, "Meta" for Meta Platforms, Inc., and "ソニー" for ソニー株式会社.
3. **Customers don't find a request by another company's title,** which is less than the ticket asked for. Cove can't find Payroll export by Birch's "Payslips", and may send a duplicate. This is the open question in NOTES.md.
4. **A customer can lose a condition that they were given, and not be told.** Bo's request is joined to Export, which is postponed until 3 companies. It's later joined to an undecided request instead. His list goes back to "Not yet heard", and he gets no mail. The rule against such a join covers only a request that was itself accepted or postponed.
5. **A moved ask can leave a company with an unrelated request's title.** Zoe's voice for Bo's undecided request, which is joined to Export, is moved to Acme. Bo's is then joined to another undecided request, and Export is accepted as "Maps". Acme now has a request called "Maps" that's "Not yet heard", and a manager's list is searched by that title too.
6. **Joining an older request to a newer, undecided one renames the newer.** Join "Dark mode" to "Night theme", and the second is headed "Dark mode" for managers. The first one's record reads "A duplicate of Dark mode".
7. **A space at either end empties the search for a join.** "beta" offers a request, and "beta " offers none. The board ignores such spaces.

### What I tried, and found nothing in

- **The built server:** a visitor, a waiting customer and another company's customer calling private exports, odd email addresses and domains, inviting a member again, a repeated call, voices and decisions at once, 230 asks at once, and a kill and restart.
- **Its mail, through a local relay:** it came after 15 minutes, and a title with line breaks and a header in it stayed a title.
- **The page, in Chromium:** deciding twice, a colleague's decision or join while a form was open, reloading or leaving a half-filled form, and mistyped dates.
- **Scenes:** the year 9999, the largest number of companies, a desk left open over midnight, and moves among joins.
- **Size:** 2,000 companies on one request, with the longest reasons and message, and a chain of nearly 1,000 joins. No call that I timed took over 1.2 s, and the page with the 2,000 companies opened for a manager in about 4 s.

## 2027-01-08, a second look, at 3795e7c

The code is the same as in the review above, so its two bugs still stand.

### Bugs

**1. Once a request is joined to another, a move or a renaming can make its public title name a company that asked.**
- Input: Zoe is placed in Acme by mistake, and asks for "Birch payroll feed". It's postponed under that title, and Cy at Cove adds a voice. It's then joined to "Export", which is also postponed. A manager places Zoe in Birch, and moves her ask.
- Right answer: the move is refused, as it is before the join, or else Cove stops seeing that title. NOTES.md says that a move never goes to a company that the public title names, and SPEC.md that customers never see which other companies asked.
- What happened: the move was saved with no warning, and Birch counted toward Export. Cy's page for Export read "Asked as “Birch payroll feed”", and Cy found Export on the board by searching for "birch". Deciding Export again left that title on Cy's page.
- A renaming does the same. Elm asked for "Nimbus SSO", which was postponed under that title, and Cy added a voice. Renaming Elm to "Nimbus" was refused before a join, and saved after it. Cy still saw the title.

**2. Ordinary words such as "can't" and "it's" are taken for a company's name, which stops decisions and joins.**
- Input: list "T.S.A.", and have one of its people ask. Accept the request as "Dark mode", with the message "We can't do this yet." Or join it to a request whose message is "It's a good idea, but we can't do it yet."
- Right answer: both are saved, since neither names the company. NOTES.md allows a refusal where the name is itself an ordinary word, but "can't" isn't a way to write T.S.A.
- What happened: both were refused for naming T.S.A., with no hint of which word to change. The join would have earned the other request its hearing. "It's on our list." was refused for "S.A.S.", "I think this can wait." for "I.A.G.", and the same join for "S Group".
- Different companies are also taken for one. "N.S.A." couldn't be listed beside "N.A.S.A.", nor "I.S.A." beside "I.A.G.".

### For the owner to decide

I saw each of these. README.md or NOTES.md allows it, or doesn't rule it out, but it could hurt a user.

1. **Disabling someone doesn't always keep them out.** After f@birch.example was disabled, f+2@birch.example joined, was placed in Birch, and saw its undecided request. That takes a mailbox that still works. And an invitation to be an admin could still be accepted after the admin who sent it was disabled.
2. **The limit on size in README.md has no warning and no way back.** The desk answered in 0.3 s with 15,800 of the longest asks, and 507 with 16,000, even after a restart. By 16,200, so did the board and the list of a company that had asked only once.
3. **A hearing that's earned a second time mails no manager.** Export was due one morning, and then lost a company when a duplicate was separated. A day later Cove's voice made it due again. It was on the desk, but no morning's mail came.
4. **More spellings get past the checks on names.** "Boeing Company, The" and "The Boeing Company" were both listed, as were "Ben and Jerry" and "Ben + Jerry". "Boeing SSO" was published when the first had asked, and "AcmeSSO" and "Acme2027 feed" when Acme had.
5. **Requests with the same title can't be told apart in the search for a join.** Two called "Dark mode" show the same title and status, and neither shows its companies. A request that's joined to the wrong one can't be made undecided again.
6. **Searching a long board is slower than README.md suggests.** With 3,000 postponed requests, the board opened in 4 s, a search that matched them all took 1 s, and clearing one that matched none took 3 s.
7. **Small things.** After the relay was down for three mornings, a manager got three mails with the same subject in ten minutes. A company name of 58 characters makes the desk scroll sideways on a phone. A company's domain can't be müller.example, and xn--bcher-kva.example doesn't place someone at bücher.example.

### What I tried, and found nothing in

- **Accounts:** a manager inviting again or withdrawing an invited admin, a disabled person's link, an invited person joining by the form, and ADMIN_EMAIL set to a customer's address.
- **Saved data:** starting on what the release at 2c5602a saved, a second server on the same folder, and each large file cut short, altered or removed. A cut log starts with a warning, and an altered or missing one doesn't start.
- **A page that's open, in Chromium:** its user is demoted, placed elsewhere, disabled or signed out in another tab, someone else signs in over it, or the server is killed as a decision is sent.
- **Forms:** going between two hearings and back, a join while a voice is being typed, two managers editing a company, a half-typed company in an invitation, a double click, numbers in two locales, far time zones, and HTML in titles and reasons.
- **Lists:** searching and sorting all requests, symbols and Japanese in the board's search, 5,000 requests on the desk, and 5,000 people.
- **Mail:** a server that's down for a week with news waiting, and links when SITE_URL has a path or a final slash.
