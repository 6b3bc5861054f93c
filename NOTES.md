# Notes

## Open questions
There are none.

## Rules that must always hold

### Who may see and do what
| Who | Sees | Does |
|-|-|-|
| A newcomer, who has joined and has no role yet | Only their own account | Waits for a supervisor |
| A patrol driver | Highways, requests and their clues. A member's name, phone and plate only while holding their request | Takes a request, reads new clues, records the outcome or hands it back |
| A call taker | Highways, requests and members' details | Opens, corrects and cancels requests, and adds and withdraws clues |
| A supervisor | What a call taker does, and everyone's account | What a call taker does. Also lists highways and landmarks, closes and reopens entrances, gives out roles, and takes a request off a patrol |

Nobody sees or does more than their row says.

### Finding the driver
- The shading is every place that fits all the clues, and no other place. That's in the chosen direction, or on both sides while it's "Not sure".
- If no place fits, it's a conflict, with no stretch, no entrance and no question. For each direction that it could be, it names every clue that's true nowhere, and every pair of the others that can't both be true. It names at least one, and nothing else.
- An open request names the last open entrance that joins the driver's side at or before the start of the stretch. A patrol that uses it is never already past the driver.
- No answer that's on offer causes a conflict. A suggested landmark is inside a stretch and on its side, so either answer narrows the search.
- While the direction is "Not sure", a caller who has answered every question truthfully is inside the shading, whatever was guessed before.
- A colleague's change never turns a press on a request into a clue that wasn't meant to be given or withdrawn.
- A landmark stays listed while an open request's clue names it, and so does the other half of its pair. No two of a highway's landmarks share an id.

### Sending a patrol
- Only a patrol driver holds a request, and only one at a time. It goes back in the queue if they're disabled or given another role.
- Only one patrol holds a request. No other can take it, or record what came of it.
- A patrol can't report a failed search if the clues, the desk's choice of direction, either stretch or entrance, the vehicle or the plate have changed since it last read them, even if they've changed back.
- A side counts as searched only if a patrol reported searching it, and a change of entrance alone never changes that.

### The record
- A failed search is saved with its patrol, its time, the side that it named and the briefing that stood, and is never changed or dropped.
- A closing names who closed the request and when, and keeps the briefing that stood, with both stretches if there were two.
- A request keeps its opening time and its highway. While it's open, the town that it's heading toward can't be renamed or swapped, and nor can either town if its direction is "Not sure".
- Each change to a request adds a line to its log, which says who made it and when.
- A closed request never changes, no request is deleted, and a request's log is only added to.

## Other rules

### Highways and landmarks
- Kilometers go to a tenth, from 0 to 9999.9. A driver is taken to be between a highway's first and last.
- No two highways share a name, and nor do two landmarks on one side. Capitals don't tell names apart, but an extra space between words does.
- A highway can't be shortened past a landmark, or removed once it has had a request.
- An exit's entrance is at the exit's kilometer. Where the on-ramp is well past the off-ramp, a supervisor can list it as a landmark of its own.
- The form for a new landmark suggests an entrance until one is chosen: an exit's own sides, and none for the rest. Editing a landmark never changes its entrance unasked.
- A pasted list is added whole, or not at all. A kilometer such as 1,200 or 1.200 is read as 1.2, unless the highway has a km 1200, and then it's refused.
- A pair's two names may differ in their capitals. It's offered once, and a clue about one half is the same clue as about the other. Its clue and its question show the kilometer and the looks of each side that's shown, and the clue form finds it by either's looks.
- If one half of a pair is renamed, a clue stays with the half that it was given for: the driver's side if that was known, the one that was pressed in "Along the road", or else the side where the kilometers count up.

### Closed entrances
- A closure lasts a whole number of hours. If a side that's asked for has no entrance, nothing is closed. Each side has its own time, which closing it again replaces, counting from now.
- A closure outlasts a restart, and any edit that leaves that side's entrance. If the entrance is taken away and put back, it's open.
- A side reopens when its time is up, or as soon as the server starts if it was down then. Reopening one early is refused if its time has changed since the supervisor saw it.
- The highway's page shows each closed side, with its time in the reader's own zone. An open request's list of the road marks the entrances that are closed on its side, and a closed request's marks none.
- A closed entrance is still offered as the place where they joined, and "Joined at" it is no conflict, since the driver may have joined before it closed.
- With no open entrance at or before a stretch, whether or not any is listed, the stretch is shown with "No open entrance before it".

### Clues
- A request has at most 40 clues, and none twice. If its highway is wrong, it's canceled and opened again.
- "Passed" and "ahead" both rule out the landmark's own spot, so clues that only touch are a conflict. "Joined at" narrows as "Passed" does, and is true nowhere if the landmark has no entrance on the driver's side. Each may limit the distance to its landmark.
- A kilometer post in sight puts the driver within 0.5 km. A remark narrows nothing, but counts as a clue that the patrol has to read.
- "Passed Y after X" is true where both have been passed, in a direction where X comes before Y. "Hasn't passed Y since X" is true where X has been passed and that is false, which includes Y's own spot, at the very end of the stretch. Each names two different landmarks, and the clue form gives only the first.
- "Joined at X" conflicts with joining at any other landmark, even at the same kilometer, and with passing one that comes before X. "Passed Y after X" counts as passing Y. Either clue about order counts as passing its X, unless a clue says that they joined there.
- A clue about a landmark that's only on the other side is a conflict, unless it's the Y of "Hasn't passed Y since X".

### The direction
- The direction can be switched among the two towns and "Not sure". If the other direction would fit every clue of a conflict, the desk is told, and nothing is switched for them.
- A switch withdraws every clue that came from "No, not yet", and the log names each. Switching back doesn't bring them back. Every other clue is kept, including a "still ahead" that was given another way, or saved by a release that didn't note where it came from.
- With "Not sure", two sides that fit are shown alike, each with its town and entrance. If only one fits, it's marked "Worked out from the clues", and the choice stays "Not sure".

### Questions
- "Where did you join the highway?" is asked until a clue says that they joined at or passed a landmark, as both clues about order do. It offers each entrance that fits the clues, and is skipped if there's none. "Not sure, or none of these" is logged, and it isn't asked again, even if the direction is switched.
- With a chosen direction, it's only asked where a landmark would be suggested, and its entrances come in driving order. With "Not sure", it's asked even if no landmark is inside a stretch, and they come lowest kilometer first, with a pair at its lower one.
- Until there's such a clue, a chosen direction's suggested landmark comes with a warning that someone who joined after it will also say no. "Not sure" suggests none, and asks "What do you remember passing?"
- Once there is one, "Not sure" asks "Since X, have you passed Y?", whether one side fits or two. X is from the oldest such clue, and is its X if that's a clue about order. Yes and no save the two clues about order.
- The suggested landmark is the one whose worse answer leaves the fewest kilometers, on both sides together. Of two that tie, it's the one at the lower kilometer. One that the caller isn't sure of isn't suggested again, though it can still be given as a clue. With none left, the desk asks for a kilometer post.

### Working on one request together
- A change is someone else's unless it was made on that very screen.
- An answer is refused if that's no longer the question. Once someone else's changes have brought another question, or other entrances to offer, the next press on an answer is stopped, and the call taker is told. That's however many changes it took, even if the first question has come back.
- For one second after someone else's change alters a part of the screen, or moves it in the window, a press there is stopped in the same way. The parts are each list "Along the road", the list of clues, the question's card and the direction's buttons. The clue form isn't stopped, since it shows what it will save.

### A patrol's news
- A patrol may take a request that has no clues or a conflict. Taking it doesn't count as reading it. Finding the driver or handing the request back needs no reading.
- Reading means pressing "I've read this", which covers only what was on the screen. If any news came while the press was on its way, it's refused.
- News that comes from a supervisor's correction, or from an entrance that closes or reopens, gets a line in the request's log. That names "The app" if a closure's time was up.
- The notice says what a corrected vehicle or plate is now. Correcting any other detail isn't news. The log names the details that were corrected, and gives the old and the new vehicle, but never a name, a phone or a plate.
- If nothing differs from what the patrol last read, the notice says that something was changed and changed back, and gives the stretch and the entrance. It says so beside other news too, if the place to search has moved and moved back. Until the patrol's first reading, the notice gives the clues and the stretch that stand, and doesn't say that they were changed and changed back.

### Failed searches
- A failed search puts the request back in the queue. It isn't a clue, since a patrol can miss a car. With two stretches it has to say which side was searched, or both, and only that is logged and marked. It can't name a side that has no stretch.
- A side stays searched while the same clues and its own stretch stand. Rewording a landmark, correcting a detail, giving the clues in another order and changing the choice of direction don't clear it. But if the direction is chosen, and was at the last failed search too, only that search counts.
- The mark for a call back shows whenever the request is waiting, and each side that has a stretch has been searched. In a conflict, it takes a search on that conflict.
- When just one of two sides has been searched, the board and the request say which is left, even once another patrol has taken it.

### The board and the history
- The board lists members who are in danger first, and then the oldest requests.
- A member's phone is a link if it has only digits, spaces, dashes, dots, parentheses and a leading +. The link dials all its digits as one number. With anything else, such as an extension, a word or a slash, it's shown as it was typed.
- A closed request keeps its kilometers and its entrance, and is shown with its highway's name and towns as they're listed now.
- The history names a direction only if it was chosen, or worked out from the clues, when the request was closed.
- The history's median is of the whole minutes from opening to closing, and leaves out canceled requests.
