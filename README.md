# Spares We Can Share

This is a web app that works out a utility's yearly order of transformers. One storm can't hit every district, so the districts can share their spares, and the utility can buy fewer.

Each district's engineers hand in their planned installations and the spares that they'd want after a bad storm. A procurement officer accepts or returns each request, and groups the districts that one storm could hit together. Storm tracks overlap, so a district may be in several groups. The app sizes one shared reserve for the neediest group and takes off the stock on hand. It shows the order, what that saves and what each group adds to it, and it shows each request beside last year's.

SPEC.md is the brief, and NOTES.md has the rules.

## Your first order
The app is written in Stet. Start it in this folder, wait until it says that it's listening, and leave it running. It saves in data/, so if that's there from an earlier run, move it away to start afresh.

    ADMIN_EMAIL=you@example.com ADMIN_PASSWORD=a-long-password stet run

1. Open http://127.0.0.1:8080 and sign in with that address and password. You're an admin, who can do all that an officer can.
2. Keep the year that's suggested, choose a day in the future for when requests are due, and press **Start planning**.
3. On **Stock**, press **Add a size**. Add a 25 kVA pole-mount at 2000 dollars each, with 3 on hand.
4. On **Districts**, add Ash, Bay and Cove.
5. On **People**, press **Invite someone** once for each engineer in the table below. No mail is sent, but the terminal prints each invitation's link, on a line that says `mail:`.
6. For each engineer in turn, open their link in a private window, set a password and sign in with it. Enter their two figures, press **Hand in** and confirm. Then sign out.

   | Name | Email | District | Planned | Spares |
   |-|-|-|-|-|
   | Ann | ann@example.com | Ash | 4 | 10 |
   | Bo | bo@example.com | Bay | 2 | 6 |
   | Cy | cy@example.com | Cove | 1 | 9 |

7. Back in your own window, open each district on **Requests**, and press **Accept**.
8. On **Groups**, add a group called West, and drag Ash and Bay into it. Cove stays on its own.
9. Open **Order**. It's for **20 transformers, at $40,000**.

You can check that by hand. The districts plan 4 + 2 + 1 = 7 installations. A storm in West calls for 10 + 6 = 16 spares and one in Cove for 9, so the reserve is 16. With 3 in stock, the order is 7 + 16 − 3 = 20. Buying separately would take 7 + 25 − 3 = 29 transformers, at $58,000, so sharing saves $18,000.

**Export** downloads or prints the order, and **Make final** locks the year.

Anyone can also join without an invitation, with a code that's mailed to them, unless share/joining.stet says otherwise. They see no requests until an officer gives them a district. Admins give out roles, and can demote or disable each other.

## What's proved
The proofs are all about the server, and `stet prove` checks them.

**The order** follows SPEC.md, and an officer gets one for any year that has been started. Each accepted request counts exactly once, with its saved figures and its district's groups, and no other request does. A district's spares count in full in each of its groups, and it's a group of its own only if it's in none. The stock and the order cover all planned installations and a storm in any one group, and nothing is ordered beyond that. The order is never more than buying separately. Each line's cost is its price times the units ordered, its savings are its price times the units that pooling saves, and the totals add up the lines (src/brief.stet).

**A preview** adds the requests that are waiting for review. The server marks figures as a preview only if they count a waiting request, and any that it doesn't mark are the accepted order (src/orders.stet).

**What a group adds** is exactly what the preview's cost would fall by if that group were removed. Removing it leaves its districts in their other groups. Moving a district takes it out of one group and puts it in another, keeps its other groups, and changes no other district (src/groups.stet, src/removal.stet).

**A request** is shown with its saved figures for each size. Last year's figures, on the form, on a request and in the list, are exactly those of that district's accepted request in the year just before. Sizes are matched by rating and mounting, one that wasn't listed then has zeros, and the totals are of that whole request. They're left out only if there was no such request, or if the reader is an engineer whose own district has no request handed in for that year (src/comparison.stet).

**Drafts and requests stay sealed** in every reply and refusal from the list of years, the form, saving, handing in, the list of requests, a request and the order. None of those tells anyone outside a district anything about its draft. None tells an engineer about another district's request unless their own for that year is handed in, and to see it as last year's they need both years' handed in. An engineer never gets another district's history. Another year's requests and drafts never change this year's order, the form's fields, or what saving or handing in stores (src/secrecy.stet, src/access.stet).

**An outdated screen can't decide.** A request is only accepted or returned if it hasn't changed since the version that the page names. An order is only made final if the page sent the current prices, stock, districts and groups, and the current version of each request (src/review.stet, src/terms.stet).

**Who may change what** holds for every change that the server makes, including any that's added later (src/rules.stet).
- Only an officer changes a year's plan, says who works where, or sets someone else's name.
- Only a district's engineers change its draft or hand in its request, though a draft also goes when its district is removed. They can't change a request that's handed in, unless it's returned.
- Only an officer accepts or returns a request, which leaves its figures alone. No account accepts one that it handed in.
- A request's history is only added to, with one true event for each change. A draft says who saved it and when, and a final order who made it final and when.
- While an order is final, its year's plan, drafts and requests don't change. It can only be reopened, and not once the next year is started.

**The saved data stays consistent.** No change can make any of these false, and the server won't start on data that breaks one (src/invariants.stet).
- A plan lists no size, district or group twice. A district is in at most 20 groups, each of which the plan lists, and is in none twice.
- A request has no size twice. Its district is in its year's plan, and so is each size that it asks for, unless it has been returned.
- No request is waiting for review in a year whose order is final.

**Data from before groups could overlap** keeps each district in just the group that it had (src/plan.stet).

The proofs don't rule out a call that crashes. They take Stet's word for how its store keeps rows, and for who is signed in, and they go by the role and the district that an account has now. That a new size, district or group gets an unused id is checked on every call, and the proof that ids differ rests on that check.

## What's only tested
- Everything that the page shows, prints, downloads and sends is only tested. That includes dragging, what the figures are called, and stopping a press once after a change.
- So are the charts' bars, the list of districts that are left out, the sizes' names, this year's totals for a request, and the "was" marks on one that's handed in again.
- Tests show that an allowed action succeeds and saves what was asked, and that a refused one saves nothing. They also cover people acting at once, lost replies, crashes and the other outdated screens.
- Tests show that only an admin gives out roles, which every rule about officers relies on, and that a disabled engineer has no district.
- Tests show that the calls which the proofs of sealing leave out, such as those for groups and accounts, give nothing away. How long a reply takes isn't checked at all.
- Tests show that two districts or groups can't take the same name, and that a renamed district keeps last year's figures while one that's added again has none.
- Tests show that a move between groups stops Make final even after it's undone, and that an order which was final before groups could overlap keeps its figures.

src/season.tests also plays random years, in which sizes, districts, groups and engineers come and go, and compares the server with a plain model after every step.

## Known limits
**On the page**
- If sizes are removed and added while an engineer has unsaved typing, their form can leave out a new size, even after a reload. The size appears when they press Save draft or Hand in, which is stopped that once. Nothing is lost.
- A request scrolls sideways on a phone if its district's name has a long run without a space, as "Springfield/Northampton/Holyoke" does.
- At 820 to 900 pixels wide, the list of requests has to be scrolled sideways to reach last year's columns.
- Groups takes over 8 seconds to open in the largest year, which has 200 districts in 20 groups each.

**In who sees what**
- An officer can write and accept a district's request alone, by giving that district to a second account of their own. That account can read its draft too, and the history names only that account.
- Someone who has seen a year's requests can then fill in another district's, if an officer moves them there, or if an admin makes an officer an engineer.
- A district can hand in a request for nothing, read the others, and hand in new figures once an officer returns it.
- If a district's request was returned and never handed in again, its engineers see nobody's figures for that year, even after handing in the next year's.
- A final year's Districts screen shows today's engineers. If a district is removed from a later year, its engineers lose sight of its earlier requests, and can't be given it again.

**In the figures**
- Each year starts with no stock, and nothing checks that it has been counted before the order is made final.
- A size that's added late counts as zero for the districts that have handed in, unless their requests are returned, and the order doesn't say that they were never asked.
- Removing a size and listing it again forgets this year's figures for it. Drafts go back to zero, and a request that's handed in again is compared with zero. Last year's figures survive.

**In accounts and names**
- An admin's invitations still work after that admin is disabled, even one that makes a new admin. People lists each until it's used or withdrawn.
- Anyone who joins can take any name, even "Admin", and no screen corrects it. A request's history, a final order and Districts show only names.
- Names that differ only in the spaces inside them count as different, so two districts can look the same.
- An officer isn't told when an invitation can't be sent. Only the server's log says so.

## Finding your way
The tests and `stet run --watch` need Node 22.15 or later.

    stet run --watch      # serves the page at port 8081, and follows your edits
    stet test             # checks the code and runs its tests
    stet test --scripts   # also tries the built server, which takes Chromium and Python 3
    stet prove            # proves the claims
    stet accept           # records the stored types, after they change

With `--watch`, a mailed link still names port 8080, so change that to 8081 to open it.

- The server is in src/. Start with plan.stet, request.stet, pooling.stet and order_sheet.stet, and then read state.stet, rules.stet, invariants.stet and access.stet. The files that routes.stet lists have the queries and mutations.
- brief.stet, comparison.stet, pooling_spec.stet, removal.stet and secrecy.stet are only for proofs.
- The page is in site/, and starts in site/src/app.stet. share/ has what both sides use.
- The tests are the .tests files in src/, and the scripts in test/. AGENTS.md says how to add to them.

## Putting it online
Take a backup before deploying this over a release from before groups could overlap, which won't start on the data afterward.

For a hosting service, run `stet release --verify --target x86_64-linux-gnu` and then `stet deploy docker`, which adds a Dockerfile and out/backup. Ship everything in out/, and give it these settings. `stet doc DEPLOY BACKUPS` has the rest.
- HOST=0.0.0.0 serves other machines, and PORT is 8080 by default. HOSTS lists the names that people call it by, separated by commas, such as notes.example.com or a router's nas.lan or nas.fritz.box. The server refuses any other, apart from an address or a local name such as localhost.
- STET_BEHIND_PROXY=https says that a proxy in front of it handles TLS. With no proxy, as on a local network, set it to `none`. Passwords and cookies then travel unencrypted.
- DATA is the folder that it saves in, which has to be on a disk that lasts. After the first start, set DATA_THERE=1, so that it won't start empty if that disk is missing. Back it up with `out/backup --from FOLDER --to NEW_FOLDER`, and never with cp.
- ADMIN_EMAIL and ADMIN_PASSWORD add an admin. Use an address that's yours, since its mail can reset the password. If no admin can sign in, a new address adds another.
- SMTP is the mail relay's HOST:PORT, and SMTP_LOGIN is user:password@HOST if it needs a login. MAIL_FROM is the sender's address, and SITE_URL is where a mail's links lead.
