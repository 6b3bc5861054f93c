# Reviews

Bugs 1, 2, 5 and 6 have since been fixed, and so has the lost mark in bug 3. So have the first two cases for the owner in the first review.

## 2027-01-09, of 609aedd
Four bugs. The first two shade the wrong road without a warning. Each case starts from the sample highway, R7, and was seen in a scene.

### Bugs, worst first

**1. With "Not sure", a name that's listed once for each side makes a truthful answer rule out the driver's side.** NOTES.md allows such a pair, and an exit whose two ramps are at different kilometers needs one.
- Input: paste `30.0,exit,Exit 3a Fenby,Highmoor` and `30.6,exit,Exit 3a Fenby,Saltmouth`, and open a request with "Not sure". The driver joined at Exit 3a Fenby, and is at km 20 toward Saltmouth. "Where did you join the highway?" has two buttons that both say just "Exit 3a Fenby". Press the first.
- Right answer: both km 30.0 to 96.0 and km 30.6 to 0.0 stay shaded, since the caller's answer fits both. NOTES.md says that a truthful answer "never rules out where the driver really is".
- It did: "Toward Highmoor", "Worked out from the clues", km 30.0 to 96.0 alone. The second button gives only the other side. Neither keeps both, and nothing on them tells which is which.
- The next question does it too. Paste `50,service area,Rest Area,Highmoor` and `35,service area,Rest Area,Saltmouth`, open a request with "Not sure", and answer Exit 5 Thornbury. It asks "Since Exit 5 Thornbury, have you passed Rest Area?" A driver at km 30 toward Saltmouth has, and "Yes" leaves only km 50.0 to 96.0 toward Highmoor.

**2. An answer is saved for a landmark that the caller wasn't asked about, if a colleague corrects where they joined.**
- Input: toward Highmoor, a call taker answers Exit 5 Thornbury, and asks "Have you passed Blackwater Viaduct?" While the caller thinks, a supervisor withdraws "Joined at Exit 5 Thornbury" and, two seconds later, presses Exit 3 Reedham. The driver is at km 68 and says no, so the call taker presses "No, not yet".
- Right answer: nothing is saved, and the call taker is told. NOTES.md says that if someone else's change brings another suggested landmark, "the next press on an answer is stopped".
- It did: saved "Exit 6 Quarry Road is still ahead", with no message. The stretch became km 23.0 to 63.2, which leaves the driver out.
- It also happens with "Not sure", when the colleague adds the right "Joined at" first and then withdraws the wrong one. After Exit 5 was corrected to Exit 2 in that way, a yes to "Since Exit 5 Thornbury, have you passed Red Kite Footbridge?" was saved as "Passed Exit 5 Thornbury after Exit 2 Airport".

**3. Rewording a landmark clears "Not found: call back", if another entrance is at the same kilometer.**
- Input: paste `46.8,service area,Thornbury Services,both,both`. Open a request toward Highmoor with post 50, which enters at Exit 5 Thornbury. A patrol takes it, reads it and reports a failed search, so the mark shows. A supervisor edits only the looks of Thornbury Services, and then only those of Exit 5.
- Right answer: the entrance and the mark stay. NOTES.md says "Rewording a landmark doesn't clear the mark".
- It did: after the edit to Exit 5, the entrance became Thornbury Services and the mark went, with no line in the log. Nothing then asks the desk to call the member.

**4. Two landmarks on one side can have names that look the same.** This one is small.
- Input: paste `60,exit,Exit 3  Reedham`, with two spaces after the 3.
- Right answer: it's refused, as NOTES.md says that no two landmarks on one side share a name.
- It did: added it. A request toward Highmoor then offers two buttons that read "Exit 3 Reedham", for km 23 and km 60.

### For the owner to decide
These follow the rules as they're written, and each could hurt a member.
- **The mark for a call back can go for good, with nobody doing anything.** Close Exit 5 toward Highmoor for an hour, and report a failed search for post 50, entering at Exit 3. When Exit 5 reopens, the mark goes and the log says nothing, though the clues and the stretch are the same. NOTES.md's first open question only has the other order, in which the mark comes back.
- **A direction can be "worked out" from the desk's own wrong guess.** Toward Highmoor, answer Exit 5, and then "No, not yet" for Blackwater Viaduct, as a driver who is really heading toward Saltmouth would. Switch to "Not sure". The no is kept as "still ahead", so it shows only km 46.8 to 70.9 toward Highmoor, as "Worked out from the clues".
- **A no from someone who joined after the landmark hides them,** as README.md says. Toward Highmoor, "Not sure, or none of these" and then a no to Exit 5 gives km 0.0 to 46.8, even for a driver who joined at Exit 6. The question has a warning, but the stretch doesn't.
- **With no open entrance, the advice can point at the closed one.** Toward Saltmouth with post 60, close Exit 8 Highmoor, Summit Services and Exit 6. It says "A patrol would have to come from the Highmoor end of the R7", which is where Exit 8 is. The short list of the road marks only Exit 6 as closed.
- **Swapping a highway's towns turns its history round.** A request that was closed toward Highmoor is then listed as "R7 toward Saltmouth".

### Tried, with no bug found
- On the built server: a stranger and a newcomer, three patrols taking one request at once and which of them is sent the member, closing an entrance without being a supervisor, and `kill -9` with a closure and a held request.
- Size: pasting 5,000 landmarks took 1.3 s. The history took 0.4 s with 50,000 closed requests on a highway of 500 landmarks.
- In scenes: double clicks on Reopen, Withdraw and Ahead; odd numbers for hours and posts; typing over a chosen landmark; the road's list at the highway's end; and a patrol's news after a reopening on time, a closure that undid it, and several changes at once.
- Pasted rows with a byte order mark, quotes and extra cells. A quoted cell after a comma and a space is refused, though the dialog's example puts spaces there.
- A patrol's screen at 360 pixels. It overflowed with a town whose name is one word of 58 letters.

## 2027-01-09, of be14dba
A second review of the same code, which looked where the first didn't. Five more bugs, numbered on from its four. The first shades the wrong road without a warning. Each case starts from the sample highway, R7. Bugs 5 and 6 were seen in Chromium on the built server, and the rest in scenes.

### Bugs, worst first

**5. A press in "Along the road" is saved for the next landmark, if a colleague's clue has just moved the list.**
- Input: toward Highmoor, give "Joined at Exit 3 Reedham". The driver is at km 30. In a window 1280 pixels wide, a call taker moves the mouse toward "Passed" beside Canal Aqueduct, from 120 pixels to its left. Meanwhile a supervisor adds "Passed Canal Aqueduct". The call taker clicks where they were aiming, 0.2 or 0.5 seconds after that.
- Right answer: nothing is saved, and the call taker is told. That's what happens to a tap, or if the pointer was already resting on the button: "That changed just as you pressed it, so nothing was done."
- It did: saved "Passed Exit 4 Oxley", which the caller never said, with no message. The stretch became km 34.5 to 96.0, which leaves the driver out.

**6. If two people press the same "Passed" or "Ahead", the second withdraws the clue.**
- Input: from the same start, a supervisor adds "Windmill Services is still ahead". A call taker, who has heard the same, presses "Ahead" beside Windmill Services 0.2 seconds later. A resting pointer, a moving one and a tap all do it.
- Right answer: the clue stays, and the stretch is km 23.0 to 40.3. Both meant to add it, and nobody can notice in that time that the button now withdraws it. The clue form says "That clue is already recorded."
- It did: logged that the call taker "withdrew a clue", with no message. The stretch went back to km 23.0 to 96.0.

**7. A patrol isn't told that the stretch moved and moved back, if it hasn't yet pressed "I've read this".** So a stretch that it didn't search can be marked as searched.
- Input: toward Highmoor, give "Passed Exit 3 Reedham" and "Windmill Services is still ahead". A patrol takes it, and sets off without pressing the button. The desk adds post 33, so the patrol's screen says to search km 32.5 to 33.5, and withdraws it ten minutes later. The patrol looks at the board, opens the request again, presses "I've read this" and reports a failed search.
- Right answer: the notice says that something was changed and changed back. NOTES.md says that "It says so beside other news too, if the place to search has moved and moved back."
- It did: showed the notice from when the request was taken, word for word, and saved "searched km 23.0 to 40.3 and found nobody". Only a patrol that stays on the request's screen has its first press stopped.

**8. Swapping a highway's towns turns round a request that's being typed.**
- Input: under "New request", a call taker chooses "Toward Highmoor". A supervisor swaps the R7's two towns. The call taker types the phone and the vehicle, and presses "Open the request".
- Right answer: it's opened toward Highmoor, or the press is stopped. The town is all that the caller said, which is why it can't be swapped once the request is open.
- It did: moved the choice to "Toward Saltmouth" and opened the request that way, with no message.

**9. Two phone numbers can be dialed as one.** This one is small.
- Input: give the phone as `555-0134 (555-0199)` or `555 0134 555 0199`.
- Right answer: it's shown as it was typed. NOTES.md says that it's "a link only if it's one plain number".
- It did: linked to `tel:55501345550199`. With a slash between them, there's rightly no link.

### For the owner to decide
No rule forbids these. The first four could hurt a member.
- **A patrol that isn't looking at the board or its request hears of no news.** On the highway's page or the history, a switch of direction had brought no sign ten minutes later. In a hidden tab, as behind a map, the title still said "Request 1" five minutes after a new clue or a cancellation.
- **An abandoned call fills in the next one.** Half fill "New request", leave by a link, and press "New request" 20 minutes later. It's all put back, with a notice but no button to clear it. Typing the next member's name, phone and vehicle over it saved the first caller's plate and direction.
- **Swapping a highway's towns turns its closures round too.** Close Exit 5 toward Highmoor, and swap them. It's then closed toward Saltmouth, and a request toward Highmoor with post 44 enters at Exit 5.
- **A short name can pick the wrong landmark.** Add "Exit 10" at km 90 and "Exit 11" at km 92. Toward Saltmouth, typing "Exit 1" and Enter in the clue form picks Exit 11. The field does show it.
- **The history's figures don't follow a patrol or a highway exactly,** though its heading says that they do. If Pat's search fails and Quin then fixes the car, "pat" has no failed searches and "quin" has one. "R7" counts the R70's requests too, and a patrol called Ed matches every "fixed".

### Tried, with no bug found
- Upgrading: data from each of four earlier builds (04e10fd, 231a56a, 8a7bb3d and d68cd4a) opened with its clues, holders, searches and closings. A held request with two "Joined at" clues became a conflict, and news.
- A closure of one hour, on the real clock. It ended on time, and a patrol's page that had been open all along showed the news.
- Size, in Chromium: on a highway of 3,000 landmarks, a request took 5 s to load and an answer up to 2 s. With 200, it was 0.7 s and 0.2 s. On the server: 30 failed searches on 40 clashing clues with the longest names, and removing a highway of 5,000 landmarks.
- Accounts: two supervisors demoting each other at once, 40 times; demoting or disabling someone whose page is open; and inviting an address that has an account.
- A patrol's report that's late or offline while the request is taken off it or given a clue. A lost reply, a reload and Back on "New request". Two people editing one landmark, or one member's details.
- Decimal commas in a German and a French browser, odd addresses, pasted rows with tabs, and six screens at 360 pixels, one with a long link in a clue.
- `stet release` passed. Its `--verify` and `stet deploy docker` need tools that weren't installed, so backups weren't tried.
