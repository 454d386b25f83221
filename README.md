# Spares We Can Share

A web app for a utility's yearly transformer order. Each district's engineers hand in their planned installations and the spares that they'd want after a bad storm. A procurement officer accepts or returns each request, and groups the districts that one storm could hit together. Storm tracks overlap, so a district may be in up to 20 groups. The app sizes one shared reserve for the neediest group, takes off the stock on hand, and shows the order, what it saves and what each group adds to it. Each request is shown beside what its district had accepted the year before.

NOTES.md has the rules.

## Starting it
It's written in Stet. Its tests and `stet run --watch` need Node 22.15 or later.

    ADMIN_EMAIL=you@example.com ADMIN_PASSWORD=a-long-password stet run --watch
    stet test     # checks the code and runs its tests
    stet prove    # proves the claims
    stet accept   # records the stored types, after they change

Open http://127.0.0.1:8081 and sign in as that admin, who can do all that an officer can. Start a year, list the sizes and districts, and invite an engineer for each. `stet run` prints the mail that it would send, with each invitation's link.

Anyone can also join with a code that's mailed to them, unless share/joining.stet says otherwise, but they see no requests until an officer gives them a district. Officers are trusted with that: nothing stops one from giving a district to a second account of their own, or to someone who has seen the other requests. Admins give out roles, and can demote or disable each other.

## What's proved, and what's tested
The proofs are about the server. What the page shows, prints, downloads and sends to the server is only tested.

**Proved**
- **The order** follows SPEC.md, for the saved plan and requests (src/brief.stet). An officer gets one for any year that has been started.
  - Each accepted request counts exactly once, with its own figures and its district's groups, and no other does. A preview adds those that are waiting for review.
  - The server marks figures as a preview only if they count a waiting request, and any that it doesn't mark are the accepted order. That the page heads and names them by that mark is only tested.
  - For each size, the order is all planned installations plus the largest group's spares, less that size's stock, and never below zero. A district's spares count in full in each of its groups, and it's a group of its own only if it's in none.
  - Whatever an accepted request asks for has a line. The stock and the order cover all planned installations and a storm in any one group, with nothing ordered beyond that, and the order is never more than buying separately.
  - Each line's cost is its price times the units ordered, and its savings are its price times the units that pooling saves. The totals add up the lines.
  - The chart's bars and the list of districts that are left out are only tested.
- **What a group adds** is exactly what the preview's cost would fall by if that group were removed. Removing it leaves its districts in their other groups (src/groups.stet, src/removal.stet).
- **Moving a district** takes it out of one group and puts it in another, as the page asked, and keeps its other groups. No other district in that year's plan changes.
- **Data from before groups could overlap** keeps each district in just the group that it had (src/plan.stet). That an order which was final then keeps its figures is only tested (src/upgrade.tests).
- **Last year's figures** are exactly those of that district's accepted request in the year just before, on the form, on a request and in the list (src/comparison.stet).
  - Sizes are matched by rating and mounting, one that wasn't listed has zeros, and the totals are of that whole request.
  - They're left out only if there was no such request, or the reader is an engineer whose own district has no request handed in for that year.
  - Another year's requests and drafts never change this year's order, what's in the form's fields, or what saving or handing in stores (src/secrecy.stet).
  - That a renamed district keeps them, and that one which is added again has none, is only tested.
- **A request's figures** for each size are the saved ones. This year's totals in the list are only tested.
- **Drafts and requests stay sealed** (src/secrecy.stet, src/access.stet). That covers every reply and refusal from the list of years, the form, saving, handing in, the list of requests, a request and the order.
  - None of those tells anyone outside a district anything about its draft.
  - None tells an engineer anything about another district's request until their own for that year is handed in, or while their own is returned. To see it as last year's, they need both years' handed in.
  - An engineer never gets another district's history, which has the reasons for returning its request.
  - That the other calls, such as those for groups and accounts, give nothing away is only tested. How long a reply takes isn't checked.
- **Accepting, returning and making final** are refused from an outdated screen (src/review.stet, src/orders.stet).
  - A request is only accepted or returned if it hasn't changed since the version that the page names.
  - An order is only made final if the page sent the current prices, stock, districts, their groups and the versions of their requests. That a move between groups stops it even after being undone is only tested.
- **Who may change what** holds for every change that the server makes, including any that's added later (src/rules.stet). An admin counts as an officer.
  - Only an officer changes a year's plan, says who works where, or sets someone else's name.
  - Only a district's engineers change its draft or hand in its request. A draft also goes when its district is removed.
  - Engineers can't change a request that's handed in, unless it's returned.
  - Only an officer accepts or returns a request, which leaves its figures alone. Nobody accepts one that they handed in.
  - A request's history is only added to. Each change adds one event, which has the new status, any figures that were handed in, who did it and when.
  - A saved draft says who saved it and when, and a final order who made it final and when.
  - While an order is final, its year's plan, drafts and requests don't change. It can only be reopened, and not once the next year is started.
- **The saved data stays consistent.** No change can make any of these false, and the server won't start on data that breaks one (src/invariants.stet).
  - A plan has no two sizes with the same id, or the same rating and mounting, and no two districts or groups with the same id. A district's groups are in its plan. It has at most 20, and none twice.
  - A request has no size twice. Its district is in its year's plan, and so is each size that it asks for, unless it has been returned.
  - No request is waiting for review in a year whose order is final.

The proofs don't rule out a call that crashes. They take Stet's word for how its store keeps rows, and for who is signed in. They go by the role and the district that an account has now, so they don't stop one person from having two accounts, or from remembering what they saw before a move.

**Checked on every call, but not proved:** the id that the store gives a new size, district or group isn't in the plan already. The proof that ids differ rests on that check.

**Only tested,** besides the page and the gaps above:
- Only an admin gives out roles, which every rule about officers relies on. A disabled engineer has no district.
- An allowed action succeeds and saves what was asked, such as the figures that an engineer hands in or the price that an officer enters. A refused one saves nothing.
- Each size is shown under the right name, a request's "was" marks are right, and no two districts or groups in a year have the same name.
- What happens with two people acting at once, a lost reply, a crash, or any other outdated screen.

src/dropping.tests lets go of cards all over the window, by mouse and by finger, and holds them through a colleague's changes. src/preview.tests uses the preview's switch on a bad connection and before Make final, and src/due.tests leaves tabs open past midnight.

src/season.tests plays random years, in which sizes, districts and groups come and go and engineers move. After each step it compares the refusal, every year's whole order, what its groups add, who may see it and last year's figures with a model.

## Known limits
**On the page**
- If sizes are removed and added while an engineer has unsaved typing, their form can leave out a new size, even after a reload. The size appears when they press Save draft or Hand in, which is stopped that once. Nothing is lost.
- A request scrolls sideways on a phone if its district's name has a long run without a space, as "Springfield/Northampton/Holyoke" does.
- At 820 to 900 pixels wide, the list of requests has to be scrolled sideways to reach last year's columns.
- Groups takes over 8 seconds to open in the largest year, which has 200 districts in 20 groups each.

**In who sees what**
- An officer can write and accept a district's request alone, by giving that district to a second account of their own. That account can read its draft too, and the history names only that account.
- Someone who has seen a year's requests can then fill in another district's, if an officer moves them there, or if an admin makes an officer an engineer.
- A district can hand in a request for nothing, read the others, and hand in new figures once an officer returns it.
- If a district's request was returned and never handed in again, its engineers see nobody's figures for that year, even after handing in the next year's.
- A final year's Districts screen shows today's engineers. If a district is removed from a later year, its engineers lose sight of its earlier requests, and can't be given it again.

**In the figures**
- Each year starts with no stock, and nothing checks that it has been counted before the order is made final.
- A size that's added late counts as zero for the districts that have handed in, and the order doesn't say that they were never asked.
- Removing a size and listing it again forgets this year's figures for it. Drafts go back to zero, and a request that's handed in again is compared with zero. Last year's figures survive.

**In accounts and names**
- An admin's invitations still work after that admin is disabled, even one that makes a new admin. People lists each until it's used or withdrawn.
- Anyone who joins can take any name, even "Admin", and no screen corrects it. A request's history, a final order and Districts show only names.
- Names that differ only in the spaces inside them count as different, so two districts can look the same.
- An officer isn't told when an invitation can't be sent. Only the server's log says so.

## Finding your way
- src/ is the server. Start with plan.stet, request.stet and pooling.stet, and then state.stet, rules.stet, invariants.stet and access.stet. brief.stet, comparison.stet, removal.stet and secrecy.stet are only for proofs. The files that routes.stet lists have the queries and mutations.
- site/ is the page, which starts in site/src/app.stet. share/ has what both sides use.
- The .tests files are the tests. `stet test --scripts` also starts the built server, opens its page in Chromium, and plays two of the largest years on it, which takes Python 3.

The page uses Stet's look, data tables, dragging, dialogs, menus and toasts. It leaves out the sortable board, which drops a card in the nearest list wherever it's let go, knows a list only by its position, and moves the boxes under the pointer as it makes room. So site/src/card_mover.stet moves cards on extra/sortable/dragging. It leaves out the data table's grid, which saves cell by cell and hides that a cell can be edited, since a request is one form that's handed in whole. It leaves out the combobox too, since a select suits one choice from a short list of districts. A card's groups are ticked in a menu, and not in its MultiSelect, which reports the whole list and would put a field on each of up to 4,000 cards. Stet has no part for charts, so the bars are plain CSS.

## Putting it online
Take a backup before deploying this over a release from before groups could overlap, which won't start on the data afterward.

For a hosting service, run `stet release --verify --target x86_64-linux-gnu` and then `stet deploy docker`, which adds a Dockerfile and out/backup. Ship everything in out/, and give it these settings. `stet doc DEPLOY BACKUPS` has the rest.
- HOST=0.0.0.0 serves other machines, and PORT is 8080 by default. HOSTS lists the names that people call it by, separated by commas, such as notes.example.com or a router's nas.lan or nas.fritz.box. The server refuses any other, apart from an address or a local name such as localhost.
- STET_BEHIND_PROXY=https says that a proxy in front of it handles TLS. With no proxy, as on a local network, set it to `none`. Passwords and cookies then travel unencrypted.
- DATA is the folder that it saves in, which has to be on a disk that lasts. After the first start, set DATA_THERE=1, so that it won't start empty if that disk is missing. Back it up with `out/backup --from FOLDER --to NEW_FOLDER`, and never with cp.
- ADMIN_EMAIL and ADMIN_PASSWORD add an admin. Use an address that's yours, since its mail can reset the password. If no admin can sign in, a new address adds another.
- SMTP is the mail relay's HOST:PORT, and SMTP_LOGIN is user:password@HOST if it needs a login. MAIL_FROM is the sender's address, and SITE_URL is where a mail's links lead.
