# Notes

## Open questions
There are none.

## Rules that must always hold

### Who may see and do what
| Who | Sees | Does |
|-|-|-|
| A newcomer, who has joined and has no role yet | Only their own account | Waits for a supervisor |
| A patrol driver | Highways, requests and their clues. A member's name, phone and plate only while holding their request | Takes a request, reads new clues, records the outcome or hands it back |
| A call taker | Highways, requests and members' details | Opens, corrects and cancels requests, and adds and withdraws clues |
| A supervisor | What a call taker does, and everyone's account | What a call taker does. Also lists highways and landmarks, gives out roles, and takes a request off a patrol |

### Finding the driver
- The shaded stretch is every place on the highway that fits all the clues in the direction of travel, and no other place.
- If no place fits, the clues are shown as a conflict, with no stretch, no entrance and no suggested landmark.
- A conflict names every clue that can't be true anywhere, and every pair of the others that can't both be true. It names at least one, and nothing else.
- A clue's landmark stays listed while its request is open, and no other landmark on that highway has its id.
- The named entrance is the last one that joins the driver's side at or before the start of the stretch. A patrol that uses it is never already past the driver.
- The suggested landmark is inside the stretch and on the driver's side, so either answer narrows the stretch, and neither causes a conflict.
- No entrance that's offered as the place where they joined causes a conflict.

### Sending a patrol
- Only one patrol holds a request, and no patrol can take it from another.
- Only the patrol that holds a request can record what came of it.
- A patrol can't report a failed search if its clues, direction, stretch, entrance, vehicle or plate have changed since it last read them, even if they've changed back.
- A patrol holds one request at a time.
- Only a patrol driver holds a request. It goes back in the queue if they're disabled or given another role.

### The record
- A failed search is saved with its patrol, its time and the briefing that stood, and is never changed or dropped.
- A closing names who closed the request and when, and keeps the briefing that stood.
- A request keeps its opening time and its highway. While it's open, the town that it's heading toward can't be renamed or swapped.
- Each change to a request adds a line to its log, which says who made it and when.
- A closed request never changes, no request is deleted, and a request's log is only added to.

## Other rules
- Kilometers go to a tenth, from 0 to 9999.9. A driver is taken to be between a highway's first and last.
- An exit's entrance is at the exit's kilometer. Where the on-ramp is well past the off-ramp, a supervisor can list it as a landmark of its own.
- "Passed" and "ahead" both rule out the landmark's own spot, so clues that only touch are a conflict.
- A clue may limit the distance to its landmark. A kilometer post in sight puts the driver within 0.5 km. A remark narrows nothing, but counts as a clue that the patrol has to read.
- "Joined at" narrows as "Passed" does, and may limit the distance too. It's true nowhere if the landmark has no entrance on the driver's side.
- A clue about a landmark that's only on the other side is a conflict. If the other direction would fit every clue, the desk is told, and nothing is switched for them.
- A request has at most 40 clues, and none twice. Its direction can be switched. If its highway is wrong, it's canceled and opened again.
- Where a landmark would be suggested, and no clue says that they joined at or passed one, the desk is asked "Where did you join the highway?" It offers, in driving order, each entrance on their side that fits the clues, and is skipped if there's none.
- "Not sure, or none of these" is logged, and that question isn't asked again, even if the direction is switched.
- Until a clue says that they joined at or passed a landmark, a suggested one comes with a warning that someone who joined after it will also say no.
- If someone else's change brings another suggested landmark, or other entrances to offer, the next press on an answer is stopped, and the call taker is told.
- A landmark that the caller isn't sure of isn't suggested again, though it can still be given as a clue.
- A patrol may take a request that has no clues or a conflict. Taking it doesn't count as reading it.
- A patrol has to read again after any change to the clues, the direction, the stretch or the entrance, even one that comes from a supervisor's correction. That correction then gets a line in the request's log. Finding the driver or handing the request back needs no reading.
- A corrected vehicle or plate is news too, and the notice says what it is now. Correcting any other detail isn't.
- The log names the details that were corrected. It gives the old and the new vehicle, and never a name, a phone or a plate.
- If nothing differs any longer, the notice says that something was changed and changed back, and gives the stretch and the entrance. It says so beside other news too, if the place to search has moved and moved back.
- Reading means pressing "I've read this", which covers only what was on the screen. If any news came while it was on its way, it's refused.
- A failed search puts the request back in the queue, marked for a call back. It isn't a clue, since a patrol can miss a car.
- The mark for a call back shows whenever the request is waiting, and its clues, direction, stretch and entrance are as they were at its last failed search. Rewording a landmark doesn't clear it, and nor does correcting a detail or giving the same clues in another order.
- A closed request keeps its kilometers, and is shown with its highway's name and towns as they're listed now.
- A member's phone is a link only if it's one plain number. With an extension or a word, it's shown as it was typed.
- The board lists members who are in danger first, and then the oldest requests.
- No two highways share a name, and nor do two landmarks on one side. A highway can't be shortened past a landmark, or removed once it has had a request. A landmark can't be removed while an open request's clue names it.
- The form for a new landmark suggests an entrance until one is chosen: an exit's own sides, and none for the rest. Editing a landmark never changes its entrance unasked.
- A pasted list is added whole, or not at all. A kilometer such as 1,200 or 1.200 is read as 1.2, unless the highway has a km 1200, and then it's refused.
- The history's median is of the whole minutes from opening to closing, and leaves out canceled requests.
