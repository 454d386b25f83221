# Spares We Can Share

A web app for a utility's yearly transformer order. Each district's engineers hand in their planned installations and the spares that they'd want after a bad storm. A procurement officer accepts or returns each request, and groups the districts that one storm could hit together. Storm tracks overlap, so a district may be in up to 20 groups. The app sizes one shared reserve for the neediest group, takes off the stock on hand, and shows the order, what it saves and what each group adds to it. Each request is shown beside what its district had accepted the year before.

NOTES.md has the rules.

## Starting it
It's written in Stet. Its tests and `stet run --watch` need Node 22.15 or later.

    ADMIN_EMAIL=you@example.com ADMIN_PASSWORD=a-long-password stet run --watch
    stet test     # checks the code and runs its tests
    stet prove    # proves the claims
    stet accept   # records the stored types, after they change

Open http://127.0.0.1:8081 and sign in as that admin, who can do all that an officer can. Start a year, list the sizes and districts, and invite an engineer for each. `stet run` prints the mail that it would send, with each invitation's link.

Anyone can also join with a code that's mailed to them, unless share/joining.stet says otherwise, but they see no requests until an officer gives them a district. Officers are trusted with that: nothing stops one from giving a district to a second account of their own, or to someone who has seen the other requests. Admins give out roles, and can demote or disable each other.

## What's proved, and what's tested
**Proved**
- The order that `orders.show` sends is the brief's, for the saved plan and requests (src/brief.stet). An officer gets one for any year that has been started.
  - Each accepted request counts exactly once, with its own figures and its district's groups, and no other does. A preview adds those that are waiting for review.
  - For each size, the order is all planned installations plus the largest group's spares, less that size's stock, and never below zero. A district's spares count in full in each of its groups, and it's a group of its own only if it's in none.
  - Whatever an accepted request asks for has a line. The stock and the order cover all planned installations and a storm in any one group, with nothing ordered beyond that, and the order is never more than buying separately.
  - Each line's cost is its price times the units ordered, and its savings are its price times the units that pooling saves. The totals add up the lines.
  - The sizes' names, the chart's bars and the list of districts that are left out are only tested.
- The amount that the server says a group adds is exactly what the preview's cost would fall by if that group were removed, and removing it leaves its districts in their other groups (src/groups.stet, src/removal.stet). Which districts the confirmation names is only tested.
- When the server regroups a district, that leaves the one group and joins the other, and keeps the rest. No other district in that year's plan changes. That a refused change saves nothing is only tested.
- A district that was saved before groups could overlap is converted to one in just the group that it had (src/plan.stet). That an order which was final then keeps its figures is only tested, on data that the last release wrote (src/upgrade.tests).
- The figures that the server sends as last year's are exactly those of that district's accepted request in the year just before, on the form, on a request and in the list (src/comparison.stet).
  - Sizes are matched by rating and mounting, one that wasn't listed has zeros, and the totals are of that whole request.
  - They're left out just when there was no such request, or that year is sealed to the caller.
  - That a renamed district keeps them, that one which is added again has none, and that the first year has no columns for them, is only tested.
- Last year's requests don't change this year's. The order, what's in the form's fields, and what saving or handing in stores all stay the same if any request or draft of another year is added, changed or removed (src/secrecy.stet). The figures that are sent for each size of a request are the saved ones. This year's totals in the list are only tested.
- These replies and refusals stay the same if another district's request or draft is added, changed or removed (src/secrecy.stet):
  - The list of years, whether last year is sealed, the worksheet, saving and handing in, always. The draft and the request that those last two save stay the same too.
  - A year's list of requests, any one request and the order, unless it's a request for that same year, and the caller is an officer or their own request for that year is handed in. The list and a request may also show last year's requests, if the caller is an officer or their own requests for both years are handed in.
  - That the officers' other routes don't give away a draft, and that the routes for accounts give away nothing, is only tested. How long a reply takes isn't checked.
- The function that reads a saved draft gives it only to that district's engineers. The one that reads a request gives an engineer another district's only while their own is handed in, and without its history (src/access.stet). The compiler checks that no query looks inside either kind of row except through those two, or the yes-or-no test of whether one's own request is handed in.
- The server accepts or returns a request only at the revision that the officer's page sent. It makes an order final only if the page sent the saved prices and stock, and each district's name, groups, count of moves and revision, with those groups' names (src/review.stet, src/orders.stet). That the page sends what the officer had read, and that each move is counted, is only tested.
- These hold for every mutation, including any that's added later (src/rules.stet):
  - Only an officer or an admin changes a year's plan, or says who works where.
  - Only an officer or an admin sets someone else's name.
  - Only a district's engineers change its draft or hand in its request. A draft also goes when its district is removed.
  - Engineers can't change a request that's handed in, unless it's returned.
  - Only an officer or an admin accepts or returns a request, which leaves its figures alone. Nobody accepts one that they handed in.
  - A request's history is only added to. Each change adds one event, which has the new status, any figures that were handed in, the caller and the time.
  - A draft that's saved, or an order that's made final, is stamped with the caller and the time.
  - While an order is final, its year's plan, drafts and requests don't change. It can only be reopened, and not once the next year is started.
- No mutation can make any of these false, and a release won't start on saved rows that break one (src/invariants.stet):
  - A plan has no two sizes with the same id or rating, and no two districts or groups with the same id. A district's groups are in its plan. It has at most 20, and none twice.
  - A request has no size twice. Its district is in its year's plan, and so is each size that it asks for, unless it has been returned.
  - No request is waiting for review in a year whose order is final.

The proofs are about calls that return. They take Stet's word for how its store keeps rows, and for who is signed in. They're about accounts and the districts that those have now, so they don't stop one person from having two accounts, or from remembering what they saw before a move.

**Checked on every call, but not proved:** the id that the store gives a new size, district or group isn't in the plan already. The proof that ids differ rests on that check.

**Only tested:** that allowed actions succeed and save what was asked, that names differ within a plan, everything that the page shows, and what happens with an outdated screen, two people acting at once, a lost reply or a crash. That includes the "was" marks on a request, and that a disabled engineer has no district. src/season.tests plays random years, in which sizes, districts and groups come and go and engineers move. After each step it compares the refusal, every year's whole order, what its groups add, who may see it and last year's figures with a model.

## Finding your way
- src/ is the server. Start with plan.stet, request.stet and pooling.stet, and then state.stet, rules.stet, invariants.stet and access.stet. brief.stet, comparison.stet, removal.stet and secrecy.stet are only for proofs. The files that routes.stet lists have the queries and mutations.
- site/ is the page, which starts in site/src/app.stet. share/ has what both sides use.
- The .tests files are the tests. `stet test --scripts` also starts the built server, opens its page in Chromium, and plays two of the largest years on it, which takes Python 3.

The page uses Stet's look, data tables, sortable board, dialogs, menus and toasts. It leaves out the data table's grid, which saves cell by cell and hides that a cell can be edited, since a request is one form that's handed in whole. It leaves out the combobox too, since a select suits one choice from a short list of districts. A card's groups are ticked in a menu, and not in its MultiSelect, which reports the whole list and would put a field on each of up to 4,000 cards. Stet has no part for charts, so the bars are plain CSS.

## Putting it online
Stet's pages are experimental, and `stet doc KNOWN.pages` lists their known bugs.

Take a backup before deploying this over a release from before groups could overlap, which won't start on the data afterward.

For a hosting service, run `stet release --verify --target x86_64-linux-gnu` and then `stet deploy docker`, which adds a Dockerfile and out/backup. Ship everything in out/, and give it these settings. `stet doc DEPLOY BACKUPS` has the rest.
- HOST=0.0.0.0 serves other machines, and PORT is 8080 by default. HOSTS lists the names that people call it by, separated by commas, such as notes.example.com or a router's nas.lan or nas.fritz.box. The server refuses any other, apart from an address or a local name such as localhost.
- STET_BEHIND_PROXY=https says that a proxy in front of it handles TLS. With no proxy, as on a local network, set it to `none`. Passwords and cookies then travel unencrypted.
- DATA is the folder that it saves in, which has to be on a disk that lasts. After the first start, set DATA_THERE=1, so that it won't start empty if that disk is missing. Back it up with `out/backup --from FOLDER --to NEW_FOLDER`, and never with cp.
- ADMIN_EMAIL and ADMIN_PASSWORD add an admin. Use an address that's yours, since its mail can reset the password. If no admin can sign in, a new address adds another.
- SMTP is the mail relay's HOST:PORT, and SMTP_LOGIN is user:password@HOST if it needs a login. MAIL_FROM is the sender's address, and SITE_URL is where a mail's links lead.
