# Notes

## Open questions about the spec
None.

## Rules that must always hold
### Who may see and do what
| Person | Sees | Does |
|-|-|-|
| Someone with no district | Their own name, and which years there are, with their due dates and whether their orders are final | Nothing, until an officer gives them a district |
| A district's engineer | Their district's draft, request and its history. Once that's handed in, that year's other requests and its order | Saves the draft, and hands it in |
| A procurement officer | Every request that has been handed in, with its history, and the order. No drafts | Keeps the sizes, stock, districts and storm groups. Invites engineers and gives them districts. Accepts or returns requests, makes the order final, and starts the next year |
| An admin | What an officer sees | What an officer does, and gives out roles |

### What officers are trusted with
Nothing in the app stops either of these.
- **Not to use a second account.** An officer could join under another address, give that account a district, read its draft, hand in any figures and then accept them. The history would name that account.
- **Whom they move.** What's sealed goes by the district, and not by the person. So someone who has seen a year's requests may then fill in another district's, if an officer moves them there, or an admin makes an officer an engineer.

### The order
- Only accepted requests count. A switch previews the order with those that are waiting for review, and a preview can't be made final.
- Figures that count a waiting request are never shown or downloaded as the order, and the accepted order is never called a preview.
- For each size, the order is all planned installations plus the largest group's spares, less stock, and never below zero. The largest group is the one that asks for the most spares of that size, however few districts it has.
- A district's spares count in full in each of its groups, and groups that share a district aren't merged. Its planned installations count once. It's a group of its own only if it's in no group.
- Whichever one group a storm hits, the stock and the order cover its spares and everyone's planned installations. Nothing is ordered beyond that.
- Buying separately is all planned installations plus every district's spares, once each, less the same stock, and never below zero. Pooling never orders more than that.
- What a group is said to add is exactly what removing that group alone would take off the order's cost, over all sizes and after stock. Both count the requests that are waiting for review.
- Nothing that an accepted request asks for drops out of the order: it has no size twice, and its district and its sizes can't be removed.
- A year's plan lists no size, district or group twice. A district is in at most 20 groups, each of which the plan lists, and is in none twice.
- While an order is final, nothing in its year changes, and it keeps every figure, even across a new release. It can't be made final while a request is waiting for review.

### Storm groups
- A drop puts a district only where the officer chose, or changes nothing.

### Requests
- Until their own district's request is handed in, an engineer learns nothing of another district's: not its figures, its status or any total that includes it.
- A returned request isn't handed in. Its engineers lose sight of the other districts until they hand it in again, though they may remember what they saw.
- Only a district's own engineers see its draft, change it or hand it in. An officer never does.
- A request that has been handed in can't be changed or taken back, so nobody can look at the others and then adjust their own. Only an officer can return it.
- Only an officer accepts or returns a request, and that never changes its figures. Nobody accepts a request that they handed in themselves.
- Nobody accepts, returns or makes final something that has changed since they saw it.
- A request's history is never rewritten. Each change adds one event, which says what happened, who did it and when.
- A draft names who last saved it, and a final order who made it final.
- Only an officer changes a year's sizes, stock, districts, groups or due date, or who works in which district.

### Last year's figures
- Any figure that's shown as last year's is exactly what that district had accepted in the year just before.
- Last year's figures never change this year's request or order.
- They're part of last year's requests, so an engineer only sees another district's if their own district's request for last year is handed in, as well as this year's. Otherwise they get blanks, and a line that says why.

## Other rules that a user would notice
- The due date is a reminder. A late request is still taken, until the order is final. A due date can't be set to a day that has passed.
- The count of days until requests are due goes by the reader's calendar. In a tab that's left open, it's right within a minute of their midnight, or of their coming back to it.
- Each year is sealed by itself. Handing in one year's request opens only that year, and a year in which a district handed in nothing stays closed to its engineers.
- Last year's figures are under each size, on the form and on a request that has been handed in. That request also has last year's two totals beside its own.
- The list of requests has last year's totals in two columns that can be sorted, even for a district that hasn't handed in this year. The first year has no such columns.
- Last year's figures are blank if the district had no accepted request in the year just before, whatever it had earlier. An accepted request for nothing shows zeros.
- A renamed district keeps last year's figures. One that's removed and added again is a new district, and has none.
- Sizes are matched with last year's by rating and mounting, and one that last year didn't list shows zeros. Last year's totals are of that whole request, including sizes that have since been removed.
- A request for nothing can be handed in, since a district may need nothing.
- If something changes while an officer has it on the screen, their next press to accept, return, remove, reopen or make it final is stopped once, so that they can read it again. That includes a change that comes while the preview is on. Switching the preview alone stops nothing.
- Returning a request takes a reason, which only officers and that district see. An accepted request can still be returned.
- An engineer works in one district, and a district may have several engineers, who share its draft. Someone who becomes an officer, or is disabled, stops being their district's engineer, and can't be given a district while that lasts.
- A size is a rating in kVA and a mounting. Those can't be edited, since that would change what people had asked for. Its price and stock can.
- A size that's added after a request is handed in counts as zero for that district, unless the request is returned. A size that only drafts or returned requests ask for can be removed, and drops out of them.
- A district can't be removed once it has handed in a request that year. Removing one deletes its draft, takes it out of every group, and leaves its engineers with no district.
- On the Groups screen, a district has a card in each of its groups, which names its other groups. It's under "On their own" only while it's in none.
- A card's menu adds its district to a group or takes it out of one, and its other groups stay, even one that a colleague has just added. Adding it where it is, or taking it out of where it isn't, changes nothing.
- Dragging a card takes the district out of that card's group and puts it where it's dropped, or else does neither. Dropped on "On their own", it only leaves. A change into a group that has been removed is refused, and so is one into a 21st group, with a message that gives the limit.
- By mouse or finger, a drop counts for the box that the pointer is in, heading included, and that box is outlined. Letting go outside every box changes nothing. A card can also be lifted by its handle, and then moved by the left and right arrows, or by a tap on a box.
- A held card stays where it was, and the officer is told, if its chosen group is removed, if the card itself goes, or if a colleague's change slides another box under the pointer. Through any other change it keeps to its chosen group.
- Removing a storm group leaves its districts in their other groups. The confirmation names those that will be left on their own, and the removal is refused if that's no longer true of just those.
- Each group shows the dollars that it adds to the order, in a final year too. The groups' figures needn't add up to anything, and the screen says so.
- Within a year, no two sizes are the same, and no two districts or groups have the same name, whatever its capitals.
- Making an order final is stopped, until the officer has seen it again, by any change to its sizes, prices or stock, to its districts or their names or groups, or to a request, even one that leaves the same number to buy. A change to a district's groups counts even if it has been undone. A new draft, due date or empty group doesn't stop it.
- The order's heading, its tab's title and its download's name go by the figures that are shown, and not by the switch. Switching the preview on leaves the order, under its own name, until the preview comes, and switching it off shows the order at once. With no request waiting, the figures are the order even while the switch is on. The total on Groups is headed in the same way. Make final isn't offered over a preview, or while the switch is on.
- An order can be made final without the districts that haven't handed in, or whose requests were returned. The officer is told which those are.
- The first year is this one or one of the next two. Each later year follows a final order, and starts with the same sizes and prices, and the same districts in the same groups, but with no stock, which has to be counted again.
- A final order can be reopened until the next year is started.
- At 390 pixels wide, a request and the list of requests don't scroll sideways, and the pencils and trash cans on Stock, Districts and Groups are 44 pixels square.
- Prices are in US dollars. A year has at most 100 sizes, 200 districts and 200 groups, and a district asks for at most 9,999 of a size for each purpose.
