# Notes

## Open questions
- Should renaming one half of a pair be refused while an open request's clue names it, as removing it is? For now it's allowed. They're then two landmarks, and the clue stays with the listing that it was given for: the driver's side if that was known, the one that was pressed in "Along the road", or else the side where the kilometers count up. With "Not sure" that rules out the other side, until both have one name again.

## Rules that must always hold

### Who may see and do what
| Who | Sees | Does |
|-|-|-|
| A newcomer, who has joined and has no role yet | Only their own account | Waits for a supervisor |
| A patrol driver | Highways, requests and their clues. A member's name, phone and plate only while holding their request | Takes a request, reads new clues, records the outcome or hands it back |
| A call taker | Highways, requests and members' details | Opens, corrects and cancels requests, and adds and withdraws clues |
| A supervisor | What a call taker does, and everyone's account | What a call taker does. Also lists highways and landmarks, closes and reopens entrances, gives out roles, and takes a request off a patrol |

- Only a supervisor can close an entrance, or reopen one early.

### Finding the driver
- The shaded stretch is every place on the highway that fits all the clues in the direction of travel, and no other place.
- While the direction is "Not sure", every place on either side that fits all the clues is shaded, and no other. It's a conflict only if neither side has one, and is then explained for each.
- If no place fits, the clues are shown as a conflict, with no stretch, no entrance and no suggested landmark.
- A conflict names every clue that can't be true anywhere, and every pair of the others that can't both be true. It names at least one, and nothing else.
- A clue's landmark stays listed while its request is open, and no other landmark on that highway has its id.
- An open request never names an entrance that's closed on that side.
- The named entrance is the last open one that joins the driver's side at or before the start of the stretch. A patrol that uses it is never already past the driver.
- The suggested landmark is inside the stretch and on the driver's side, so either answer narrows the stretch, and neither causes a conflict.
- No entrance that's offered as the place where they joined causes a conflict.
- While the direction is "Not sure", no offered answer causes a conflict, and a truthful one never rules out where the driver really is.
- After a switch to "Not sure", a caller who has answered every question truthfully is inside the shading.
- A colleague's change never turns a press on a request into a clue that wasn't meant to be given or withdrawn.

### Sending a patrol
- Only one patrol holds a request, and no patrol can take it from another.
- Only the patrol that holds a request can record what came of it.
- A patrol can't report a failed search if its clues, the desk's choice of direction, either stretch or entrance, the vehicle or the plate have changed since it last read them, even if they've changed back.
- A side counts as searched only if a patrol reported searching it.
- A change of entrance alone never changes what counts as searched.
- A patrol holds one request at a time.
- Only a patrol driver holds a request. It goes back in the queue if they're disabled or given another role.

### The record
- A failed search is saved with its patrol, its time, the side that it named and the briefing that stood, and is never changed or dropped.
- A closing names who closed the request and when, and keeps the briefing that stood, with both stretches if there were two.
- A request keeps its opening time and its highway. While it's open, the town that it's heading toward can't be renamed or swapped, and nor can either town if its direction is "Not sure".
- Each change to a request adds a line to its log, which says who made it and when.
- A closed request never changes, no request is deleted, and a request's log is only added to.

## Other rules
- Kilometers go to a tenth, from 0 to 9999.9. A driver is taken to be between a highway's first and last.
- An exit's entrance is at the exit's kilometer. Where the on-ramp is well past the off-ramp, a supervisor can list it as a landmark of its own.
- A name that's listed once for each side is a pair, whatever its capitals, and counts as one landmark in every clue and question, with any choice of direction. On each side it has that side's kilometer and entrance. It's offered once, and a clue about one half is the same clue as about the other. Neither half can be removed while an open request's clue names it.
- A pair's clue and question show the kilometer and the looks of each side that's shown. The clue form finds it by either's looks. Among the entrances for "Not sure", it goes by its lower kilometer.
- "Passed" and "ahead" both rule out the landmark's own spot, so clues that only touch are a conflict.
- A clue may limit the distance to its landmark. A kilometer post in sight puts the driver within 0.5 km. A remark narrows nothing, but counts as a clue that the patrol has to read.
- "Joined at" narrows as "Passed" does, and may limit the distance too. It's true nowhere if the landmark has no entrance on the driver's side.
- Two "Joined at" clues for different landmarks conflict in either direction, even at one kilometer. They're blamed as a pair, unless one is true nowhere and so is blamed alone.
- "Passed Y after X" is true where both have been passed, in a direction where X comes before Y. "Hasn't passed Y since X" is true where X has been passed and that is false, which includes Y's own spot, at the very end of the stretch. Each names two different landmarks, and the clue form gives only the first.
- "Joined at X" and "Passed Y" conflict in a direction where Y comes before X. A clue about order counts as passing its X, unless a clue says that they joined there, and "Passed Y after X" counts as passing Y.
- A clue about a landmark that's only on the other side is a conflict, unless it's the Y of "Hasn't passed Y since X". If the other direction would fit every clue, the desk is told, and nothing is switched for them.
- A request has at most 40 clues, and none twice. Its direction can be switched among the two towns and "Not sure". If its highway is wrong, it's canceled and opened again.
- Switching away from a chosen direction withdraws every clue that came from "No, not yet", and the log names each. Switching back doesn't bring them back. Every other clue is kept, including a "still ahead" that was given another way, or saved by a release that didn't note where it came from.
- If the direction is "Not sure" and both sides fit, they're shown alike, each with its town and entrance. If only one fits, it's marked "Worked out from the clues", and the choice stays "Not sure".
- With a chosen direction, where a landmark would be suggested, and no clue says that they joined at or passed one, the desk is asked "Where did you join the highway?" It offers, in driving order, each entrance on their side that fits the clues, and is skipped if there's none.
- "Not sure, or none of these" is logged, and that question isn't asked again, even if the direction is switched.
- With a chosen direction, until a clue says that they joined at or passed a landmark, a suggested one comes with a warning that someone who joined after it will also say no. Both clues about order say that they passed one.
- With "Not sure", until a clue says that, the desk is asked where they joined, even if no landmark is inside a stretch. It offers each entrance that fits either direction, lowest kilometer first. If they aren't sure, or there's none, it asks "What do you remember passing?", and suggests no landmark.
- Then it asks "Since X, have you passed Y?", whether one side fits or two. X is from the oldest such clue, and is its X if that's a clue about order. Y is the landmark, inside a stretch and on its side, whose worse answer leaves the fewest kilometers on both sides together. Yes and no save the two clues about order. With no landmark left, it asks for a kilometer post.
- An answer is refused if that's no longer the question.
- Once someone else's changes have brought another question, or other entrances to offer, the next press on an answer is stopped, and the call taker is told. That's however many changes it took, and whatever was shown in between, even if the first question has come back. A change is someone else's unless it was made on that very screen.
- For one second after someone else's change alters a list "Along the road", or moves it in the window, a press on its "Passed" or "Ahead" is stopped in the same way. So it is for the list of clues, the question's card and the direction's buttons, each by itself.
- A landmark that the caller isn't sure of isn't suggested again, though it can still be given as a clue.
- A patrol may take a request that has no clues or a conflict. Taking it doesn't count as reading it.
- A patrol has to read again after any change to the clues, the direction, the stretch or the entrance, even one that comes from a supervisor's correction, or from an entrance that closes or reopens. That then gets a line in the request's log, which names "The app" if a closure's time was up. Finding the driver or handing the request back needs no reading.
- A corrected vehicle or plate is news too, and the notice says what it is now. Correcting any other detail isn't.
- The log names the details that were corrected. It gives the old and the new vehicle, and never a name, a phone or a plate.
- If nothing differs any longer, the notice says that something was changed and changed back, and gives the stretch and the entrance. It says so beside other news too, if the place to search has moved and moved back.
- Reading means pressing "I've read this", which covers only what was on the screen. If any news came while it was on its way, it's refused.
- A failed search puts the request back in the queue. It isn't a clue, since a patrol can miss a car. With two stretches it has to say which side was searched, or both, and only that is logged and marked. It can't name a side that has no stretch.
- The mark for a call back shows whenever the request is waiting, and each side that has a stretch has been searched on the clues and the stretch that stand, whatever its entrance. In a conflict, it takes a search on that conflict. If the direction is chosen, and was at the last failed search too, only that search counts. Rewording a landmark doesn't clear the mark, and nor does correcting a detail or giving the same clues in another order.
- A searched side still counts after the desk changes its choice of direction, or after only the other side's stretch changes.
- When just one of two sides has been searched, the board and the request say which is left, even once another patrol has taken it.
- A closed request keeps its kilometers, and is shown with its highway's name and towns as they're listed now.
- The history names a direction only if it was chosen, or worked out from the clues, when the request was closed.
- A member's phone is a link only if it's one plain number. With an extension or a word, it's shown as it was typed.
- The board lists members who are in danger first, and then the oldest requests.
- No two highways share a name, and nor do two landmarks on one side. A highway can't be shortened past a landmark, or removed once it has had a request. A landmark can't be removed while an open request's clue names it.
- The form for a new landmark suggests an entrance until one is chosen: an exit's own sides, and none for the rest. Editing a landmark never changes its entrance unasked.
- An entrance is closed toward either town or both, for a whole number of hours from 1 to 168. If a side that's asked for has no entrance, nothing is closed. Each side has its own time, which closing it again replaces, counting from now.
- A side reopens when its time is up, or as soon as the server starts if it was down then. Reopening one early is refused if its time has changed since the supervisor saw it.
- A closure outlasts a restart, and any edit to its highway or its landmark that leaves that side's entrance. If the entrance is taken away and put back, it's open.
- The highway's page shows each closed side to everyone who can see it, with its time in the reader's own zone. An open request's list of the road marks the entrances that are closed on its side. A closed request marks none, and keeps the entrance that it closed with.
- "Where did you join the highway?" still offers an entrance that's closed, and "Joined at" it is no conflict, since the driver may have joined before it closed.
- With no open entrance at or before a stretch, the stretch is still shown, with "No open entrance before it". That's said too where none is listed.
- A pasted list is added whole, or not at all. A kilometer such as 1,200 or 1.200 is read as 1.2, unless the highway has a km 1200, and then it's refused.
- The history's median is of the whole minutes from opening to closing, and leaves out canceled requests.
