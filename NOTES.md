# Notes

## Open questions about the spec
None.

## Rules that must always hold
### Who may see and do what
These rules, and those under Requests, go by the account that's signed in, with the role and the district that it has now. Officers are trusted not to get around them with a second account, or by whom they move.

| Person | Sees | Does |
|-|-|-|
| Someone with no district | Their own name, and which years there are, with their due dates and whether their orders are final | Nothing, until an officer gives them a district |
| A district's engineer | Their district's draft, request and its history. Once that's handed in, that year's other requests and its order | Saves the draft, and hands it in |
| A procurement officer | Every request that has been handed in, with its history, and the order. No drafts | Keeps the sizes, stock, districts, storm groups and due date. Invites engineers and gives them districts. Accepts or returns requests, makes the order final, and starts the next year |
| An admin | What an officer sees | What an officer does, and gives out roles |

Nobody sees or does what their row doesn't give them.

### Requests
- Until their own district's request is handed in, an engineer is shown nothing of another district's: not its figures, its status or any total that includes it. Each year is sealed by itself, and a returned request isn't handed in.
- A request that has been handed in can't be changed or taken back, unless an officer returns it.
- Accepting or returning a request never changes its figures. No account accepts a request that it handed in.
- A request's history is never rewritten. Each change adds one event, which says what happened, who did it and when. A draft names who last saved it, and a final order who made it final.
- Nobody accepts, returns, removes, reopens or makes final something that has changed since they saw it. If it changes while it's on an officer's screen, even during a preview, their next press is stopped once, so that they can read it again.

### The order
- For each size, the order is all planned installations plus the largest group's spares, less stock, and never below zero. The largest group is the one that asks for the most spares of that size, however few districts it has.
- Only accepted requests count. A preview adds those that are waiting for review, and can't be made final. Every heading, title and download calls its figures a preview if they count a waiting request, and never otherwise, whatever the preview's switch says.
- A district's spares count in full in each of its groups, and groups that share a district aren't merged. Its planned installations count once. It's a group of its own only if it's in no group.
- Whichever one group a storm hits, the stock and the order cover its spares and everyone's planned installations. Nothing is ordered beyond that.
- Buying separately is all planned installations plus every district's spares, once each, less the same stock, and never below zero. Pooling never orders more than that.
- Nothing that an accepted request asks for drops out of the order: it has no size twice, and its district and its sizes can't be removed.
- A year's plan lists no size, district or group twice.
- An order can't be made final while a request is waiting for review. While it's final, its year's plan, drafts and requests don't change, and it keeps every figure, even across a new release.

### Storm groups
- A district is in at most 20 groups, each of which the plan lists, and is in none twice.
- What a group is said to add is exactly what removing that group alone would take off the order's cost, over all sizes and after stock. Both count the requests that are waiting for review.
- Dropping a card takes its district out of that card's group and puts it in the box that the officer chose, or else does neither. On "On their own" it only leaves, and outside every box nothing changes. The card stays, and the officer is told, if the chosen group is removed, if the card itself goes, or if a colleague's change slides another box under the pointer. Through any other change it keeps to the chosen group.

### Last year's figures
- Any figure that's shown as last year's is exactly what that district had accepted in the year just before. It never changes this year's request or order.
- An engineer only sees another district's if their own district's requests for both years are handed in. If last year's isn't, they get blanks, and a line that says why.

## Other rules that a user would notice
### Years, sizes and districts
- The first year is this one or one of the next two. Each later year follows a final order, and starts with the same sizes and prices, and the same districts in the same groups.
- The due date is a reminder, so a late request is still taken until the order is final. It can't be set to a day that has passed.
- The count of days until requests are due goes by the reader's calendar. In a tab that's left open, it's right within a minute of their midnight, or of their coming back to it.
- Prices are in US dollars. A year has at most 100 sizes, 200 districts and 200 groups, and a district asks for at most 9,999 of a size for each purpose.
- A size is a rating in kVA and a mounting. Those can't be edited, since that would change what people had asked for. Its price and stock can.
- A size that only drafts or returned requests ask for can be removed, and drops out of them.
- Within a year, a district or a group can't take the name of another, even with different capitals.
- A district can't be removed once it has handed in a request that year. Removing one deletes its draft, takes it out of every group, and leaves its engineers with no district.
- An engineer works in one district, and a district may have several engineers, who share its draft. Someone who becomes an officer, or is disabled, stops being their district's engineer, and can't be given a district while that lasts.

### Requests
- Returning a request takes a reason, which only officers and that district see. An accepted request can still be returned.
- Last year's figures are under each size, on the form and on a request that has been handed in. That request also has last year's two totals beside its own.
- The list of requests has last year's totals in two columns that can be sorted, even for a district that hasn't handed in this year. The first year has no such columns.
- Last year's figures are blank if the district had no accepted request then, and zeros if it asked for nothing. Their totals include sizes that have since been removed.
- A renamed district keeps last year's figures. One that's removed and added again is a new district, and has none.

### The Groups screen
- A district has a card in each of its groups, which names its other groups. It's under "On their own" only while it's in none.
- A card is dragged by mouse or finger, and the box that the pointer is in, heading included, is outlined as the chosen one. A card can also be lifted by its handle, and then moved by the left and right arrows, or by a tap on a box.
- A card's menu adds its district to a group or takes it out of one, and its other groups stay, even one that a colleague has just added. Adding it where it is, or taking it out of where it isn't, changes nothing.
- A change into a group that has been removed is refused, and so is one into a 21st group, with a message that gives the limit.
- The confirmation for removing a group names the districts that will be left on their own, and the removal is refused if that's no longer true of just those.
- Each group shows the dollars that it adds to the order, in a final year too. The groups' figures needn't add up to anything, and the screen says so.

### The Order screen
- Switching the preview on leaves the order until the preview comes, and switching it off shows the order at once. Make final isn't offered while the switch is on.
- Make final is stopped by any change to the sizes, prices or stock, to the districts or their names or groups, or to a request, even one that leaves the same number to buy. A change to a district's groups counts even if it has been undone. A new draft, due date or empty group doesn't count, and nor does switching the preview.
- An order can be made final without the districts that haven't handed in, or whose requests were returned. The officer is told which those are.
- A final order can be reopened until the next year is started.

### On a phone
- At 390 pixels wide, the list of requests doesn't scroll sideways, and nor does a request, unless its district's name has a long run without a space. The pencils and trash cans on Stock, Districts and Groups are 44 pixels square.
