# Reviews

Bugs 3 and 4 are still open. The others have been fixed, and the owner has settled the question about last year's figures as it was built.

## 2027-01-09, at 4179ded

I found four bugs, all on the page. The server gave no wrong order, leak or panic.

### What I tried
- **In scenes:** two engineers on one draft, a colleague's change under an open confirmation, lost and late calls, sizes that come and go under unsaved typing, odd numbers, names, dates and addresses, repeated invitations, and officers acting above their rank.
- **On the built server, in Chromium:** the officers' screens for the largest year, printing on Letter and A4, 390 pixels, a slow or dropped connection, and whether another district's change reaches a sealed engineer's live updates. Also killing the server, and restarting it with other admin addresses.
- At the largest year, Groups took 8.5 s to open, and every other screen under 1 s. With 200 districts in 4 groups each, Groups took 0.4 s.

### Bugs, worst first
**1. A card that's held while a colleague removes a group is dropped into the wrong group.** Seen in a scene and in Chromium.
- Input: `shore()` from src/shore.tests, with empty groups North and South added. On Groups, focus "Move Ash" and press Space, Right, Right. The page says "Ash is 1 of 3 in East". A colleague removes East. Press Space.
- Right: the drop is refused, and Ash stays in West. NOTES.md says "A change into a group that has been removed is refused".
- Seen: Ash is taken out of West and saved in North, which nobody chose, and the order shrinks to $44,000. There's no refusal. The only sign is that the held card and its caption move to North.
- The same happens if the colleague removes Middle instead. East is still there, but Ash lands in North, and the order is $42,000 where East would make it $62,000.

**2. After the preview is switched off, its figures are shown and exported as the real order until the server answers.** Seen in a scene and in Chromium.
- Input: `small_utility()`. Coast's 4 planned and 8 spares of the 25 kVA are accepted, and Hills's 100 and 200 are waiting. On Order, switch on "Include those waiting for review". Lose the connection, switch it off, and choose Export, then Download as CSV.
- Right: 9 transformers at $18,000, or else the figures are still called a preview. NOTES.md says "Only accepted requests count".
- Seen: "Order for 2028", "Counts 2 of 2 districts", and 301 transformers at $602,000. The switch and the "Not counted" notice are gone, so nothing says that a request is waiting. The file is transformers-2028-draft.csv, with the 301, and Make final offers the 301 too, though the server then refuses.
- Offline, this lasts until the connection is back, with only the general "This page couldn't be brought up to date". On a connection with a 3 s delay it lasts 3 s, with no message. Switching the preview on has the opposite fault: the accepted order is headed "Preview".

**3. An engineer's form can leave out a size that's listed.** Seen in a scene.
- Input: `small_utility()`. Ann types 7 spares of the 25 kVA and 9 of the 50, and doesn't save. With her form still open, an officer removes the 25. She closes the tab, the officer adds a 10 kVA, and she opens the form again.
- Right: a row for each listed size, so the 10 and the 50.
- Seen: only the 50, even after a reload. The 10 appears once she presses Save draft or Hand in, which is stopped that once. Nothing is lost.

**4. A request scrolls sideways on a phone if its district's name has a long run without a space.** Seen in Chromium.
- Input: name a district "Springfield/Northampton/Holyoke", hand in its request, and open that at 390 pixels, from the list or as the district's own page.
- Right: it fits. TICKET.md and NOTES.md say that a request doesn't scroll sideways at that width.
- Seen: the heading runs off the screen, and the whole page scrolls sideways. The list of requests fits.

### For the owner to decide
I tried each of these. They look deliberate, or README.md or NOTES.md names them, but they could hurt someone.
- **An officer can write and accept a district's request alone.** A second account that was given Coast read its private draft, and handed in other figures, which the officer then accepted.
- **Moving an engineer gets around the seal.** One who had handed in for Hills, and so could see every request, was moved to Coast and got its draft to fill in.
- **A request for nothing opens everyone else's.** Coast handed in zeros, read Hills's 40 spares, had its request returned, and handed in new figures. An officer who wants Coast's real needs has no choice but to return it.
- **Each year starts with no stock, and nothing checks that it was counted.** Planning the next year says so, but Make final doesn't, and the order then buys what's already on hand.
- **A size that's added late counts as zero for districts that have handed in.** The order doesn't say that they were never asked.
- **Removing a size and listing it again forgets this year's figures for it.** A saved draft's 8 spares became 0. A returned request for 2 planned and 3 spares, handed in again with 0 and 3, was marked "was 0" beside the unchanged 3, with no mark on the drop from 2. Last year's figures do survive this.
- **A district whose request was returned for good last year sees nobody's figures for that year,** even after handing in. This is the open question in NOTES.md.

## 2027-01-09, a second review, at de141e6

I looked where the first review didn't, and found three more bugs, all on the page. The code hasn't changed since then, so bugs 1 to 4 are still open. The server gave no wrong order, leak or panic.

### What I tried
- **The page, on the built server in Chromium:** dragging by mouse and by finger, a card's menu on a slow or dropped connection, dialogs whose rows move, Back under a confirmation, and typing before the script has loaded. Also being moved, demoted or signed out with a screen open, two people on one device, prices typed in four locales, 100 sizes from the form through to the CSV, and nearly 200 people.
- **Accounts and mail:** disabled and withdrawn invitations, joining while invited, odd addresses, 200 invitations in a row, and a relay that refuses or hangs on some of them. Good addresses weren't held up.
- **The store:** 21 callers at once, who handed in, decided, regrouped, made final and reopened, through four kills. Every acknowledged hand-in and decision was saved once, each final order was the one that had been shown, and the order at the end matched my own sum. A second server on the same folder waits, and a data file that's cut short is refused.
- **In scenes:** tabs left open for days, sorting the list, and random steps in two tabs.

### Bugs, worst first
**5. A card that's dropped on a group's name goes to the column above that group.** Seen in Chromium, by mouse and by finger. It takes no colleague and no slow connection.
- Input: the districts and groups of `shore()` in src/shore.tests. Open Groups at 1280 by 800, where East is in the second row. Drag Ash from West, and let go with the card inside East's box, over the word "East".
- Right: Ash is in East, and the order is $62,000, or else nothing changes. NOTES.md says that dragging a card "puts it where it's dropped, or else does neither".
- Seen: Ash is taken out of West and saved in no group, and the order shrinks from $46,000 to $44,000. There's no message. The only sign before the drop is an empty slot under "On their own".
- At 390 pixels the same drop saves Ash in Middle, for $64,000, and a drop on "Middle" leaves it in West. It works on a name in the first row, and lower down in East's box.
- Letting go away from the board, as someone might to give up, also saves a move. Over the side bar Ash left West for no group, and over the text above the board it went to Middle.

**6. A tab that's left open keeps the old count of days until requests are due.** Seen in a scene.
- Input: `small_utility()`, on March 1, with requests due on March 3. Ann opens her form, and leaves the tab in the background for three days. She comes back, types a figure and saves the draft.
- Right: "Was due Mar 3, 2027", in red, as a new tab shows.
- Seen: "Due Mar 3, 2027, in 2 days", on her form and on an officer's open list. When the date is then moved to that day, March 4, both tabs take the new date and say "Due Mar 4, 2027, in 3 days". A reload puts it right. An engineer who goes by the count may hand in late, and the order can be made final without them.

**7. Make final isn't stopped by a change that came while the preview was on.** Seen in Chromium.
- Input: `shore()`, with Dune's request returned and handed in again. On Order, switch on "Include those waiting for review", which shows $46,000. A colleague accepts Dune's request, and changes the stock from 3 to 20. Switch the preview off, and press Make final, then Make it final.
- Right: that press is stopped once, as it is if the preview was never on. NOTES.md says "If something changes while an officer has it on the screen, their next press to accept, return, remove, reopen or make it final is stopped once".
- Seen: the order is made final at the first press, at $12,000. The screen and the confirmation do have the new total, but nothing says that it has changed.

### For the owner to decide
I tried each of these. They may be deliberate, but they could hurt someone.
- **An admin's invitations outlive them.** One invited another address as an admin, and was then disabled. The link still worked, and made a new admin. Until it's used, People does list the invitation.
- **Anyone who joins can take any name, and no screen corrects one once they've joined.** A stranger joined as "Admin", which is also the first admin's name for good. A request's history, a final order and Districts show only names.
- **A final year's Districts screen shows today's engineers.** Removing Cove from 2029 made 2028 say that Cove has "No engineer yet". Its engineer lost sight of their own accepted request for 2028, and was told that an officer can give them a district, but giving them Cove is refused.
- **Names that differ only in their spaces count as different.** "North Shore" was added three times, with one space, two, and a no-break space. Districts shows three rows that look the same.
- **An officer isn't told when an invitation can't be sent.** Inviting an address that the relay refuses succeeds, and so does inviting josé@example.com through a relay that only takes ASCII. Only the server's log says that it gave up.
