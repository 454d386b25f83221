# Notes

## Open questions about the spec
Each has been decided for now, as the line says.

1. **Which requests count toward the order?** Only accepted ones. A switch previews the order with those that are waiting for review, and a preview can't be made final.
2. **Does "buying for everyone separately" use the stock on hand?** Yes. It's all planned installations plus every district's spares, less the same stock, and never below zero. So the savings come from pooling alone.
3. **Is the "largest group" the same for every size?** No. For each size it's the group that asks for the most spares of that size, however few districts it has.
4. **Has a returned request been "handed in"?** No. Its engineers lose sight of the other districts until they hand it in again, though they may remember what they saw.
5. **Can a district be in two storm groups?** No. If two storms could each hit it along with different neighbors, put all of those districts in one group.
6. **Are officers trusted not to use a second account?** Yes. One could join under another address, give that account a district, read its draft, hand in any figures and then accept them. The history would name that account. Having only admins say who works where, and no joining without an invitation, would leave only admins to trust.
7. **May someone who has seen a year's requests then fill in another district's?** Yes, if an officer moves them there, or an admin makes an officer an engineer. What's sealed goes by the district, and not by the person. The alternative is to refuse such a move until the new district has handed in.

## Rules that must always hold
### Who may see and do what
| Person | Sees | Does |
|-|-|-|
| Someone with no district | Their own name, and which years there are, with their due dates and whether their orders are final | Nothing, until an officer gives them a district |
| A district's engineer | Their district's draft, request and its history. Once that's handed in, that year's other requests and its order | Saves the draft, and hands it in |
| A procurement officer | Every request that has been handed in, with its history, and the order. No drafts | Keeps the sizes, stock, districts and storm groups. Invites engineers and gives them districts. Accepts or returns requests, makes the order final, and starts the next year |
| An admin | What an officer sees | What an officer does, and gives out roles |

### The order
- For each size, the order is all planned installations plus the largest group's spares, less stock, and never below zero.
- A district that's in no group is a group of its own.
- Whichever one group a storm hits, the stock and the order cover its spares and everyone's planned installations.
- Pooling never orders more than buying separately would.
- Nothing that an accepted request asks for drops out of the order: it has no size twice, and its district and its sizes can't be removed.
- A year's plan lists no size, district or group twice, and a district's group is one that it lists.
- While an order is final, nothing in its year changes. It can't be made final while a request is waiting for review.

### Requests
- Until their own district's request is handed in, an engineer learns nothing of another district's: not its figures, its status or any total that includes it.
- Only a district's own engineers see its draft, change it or hand it in. An officer never does.
- A request that has been handed in can't be changed or taken back, so nobody can look at the others and then adjust their own. Only an officer can return it.
- Only an officer accepts or returns a request, and that never changes its figures. Nobody accepts a request that they handed in themselves.
- Nobody accepts, returns or makes final something that has changed since they saw it.
- A request's history is never rewritten. Each change adds one event, which says what happened, who did it and when.
- A draft names who last saved it, and a final order who made it final.
- Only an officer changes a year's sizes, stock, districts, groups or due date, or who works in which district.

## Other rules that a user would notice
- The due date is a reminder. A late request is still taken, until the order is final. A due date can't be set to a day that has passed.
- Each year is sealed by itself. Handing in one year's request opens only that year, and a year in which a district handed in nothing stays closed to its engineers.
- A request for nothing can be handed in, since a district may need nothing.
- If something changes while an officer has it on the screen, their next press to accept, return, remove, reopen or make it final is stopped once, so that they can read it again.
- Returning a request takes a reason, which only officers and that district see. An accepted request can still be returned.
- An engineer works in one district, and a district may have several engineers, who share its draft. Someone who becomes an officer, or is disabled, stops being their district's engineer, and can't be given a district while that lasts.
- A size is a rating in kVA and a mounting. Those can't be edited, since that would change what people had asked for. Its price and stock can.
- A size that's added after a request is handed in counts as zero for that district, unless the request is returned. A size that only drafts or returned requests ask for can be removed, and drops out of them.
- A district can't be removed once it has handed in a request that year. Removing one deletes its draft, and leaves its engineers with no district.
- Removing a storm group leaves its districts on their own.
- Within a year, no two sizes are the same, and no two districts or groups have the same name, whatever its capitals.
- Making an order final is stopped, until the officer has seen it again, by any change to its sizes, prices or stock, to its districts or their names or groups, or to a request, even one that leaves the same number to buy. A new draft, due date or empty group doesn't stop it.
- An order can be made final without the districts that haven't handed in, or whose requests were returned. The officer is told which those are.
- The first year is this one or one of the next two. Each later year follows a final order, and starts with the same sizes, prices, districts and groups, but with no stock, which has to be counted again.
- A final order can be reopened until the next year is started.
- Prices are in US dollars. A year has at most 100 sizes, 200 districts and 200 groups, and a district asks for at most 9,999 of a size for each purpose.
