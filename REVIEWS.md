# Reviews

## 2027-01-09, of 609aedd
Four bugs. The first two shade the wrong road without a warning. Each case starts from the sample highway, R7, and was seen in a scene.

### Bugs, worst first

**1. With "Not sure", a name that's listed once for each side makes a truthful answer rule out the driver's side.** NOTES.md allows such a pair, and an exit whose two ramps are at different kilometers needs one.
- Input: paste `30.0,exit,Exit 3a Fenby,Highmoor` and `30.6,exit,Exit 3a Fenby,Saltmouth`, and open a request with "Not sure". The driver joined at Exit 3a Fenby, and is at km 20 toward Saltmouth. "Where did you join the highway?" has two buttons that both say just "Exit 3a Fenby". Press the first.
- Right answer: both km 30.0 to 96.0 and km 30.6 to 0.0 stay shaded, since the caller's answer fits both. NOTES.md says that a truthful answer "never rules out where the driver really is".
- It did: "Toward Highmoor", "Worked out from the clues", km 30.0 to 96.0 alone. The second button gives only the other side. Neither keeps both, and nothing on them tells which is which.
- The next question does it too. Paste `50,service area,Rest Area,Highmoor` and `35,service area,Rest Area,Saltmouth`, open a request with "Not sure", and answer Exit 5 Thornbury. It asks "Since Exit 5 Thornbury, have you passed Rest Area?" A driver at km 30 toward Saltmouth has, and "Yes" leaves only km 50.0 to 96.0 toward Highmoor.

**2. An answer is saved for a landmark that the caller wasn't asked about, if a colleague corrects where they joined.**
- Input: toward Highmoor, a call taker answers Exit 5 Thornbury, and asks "Have you passed Blackwater Viaduct?" While the caller thinks, a supervisor withdraws "Joined at Exit 5 Thornbury" and, two seconds later, presses Exit 3 Reedham. The driver is at km 68 and says no, so the call taker presses "No, not yet".
- Right answer: nothing is saved, and the call taker is told. NOTES.md says that if someone else's change brings another suggested landmark, "the next press on an answer is stopped".
- It did: saved "Exit 6 Quarry Road is still ahead", with no message. The stretch became km 23.0 to 63.2, which leaves the driver out.
- It also happens with "Not sure", when the colleague adds the right "Joined at" first and then withdraws the wrong one. After Exit 5 was corrected to Exit 2 in that way, a yes to "Since Exit 5 Thornbury, have you passed Red Kite Footbridge?" was saved as "Passed Exit 5 Thornbury after Exit 2 Airport".

**3. Rewording a landmark clears "Not found: call back", if another entrance is at the same kilometer.**
- Input: paste `46.8,service area,Thornbury Services,both,both`. Open a request toward Highmoor with post 50, which enters at Exit 5 Thornbury. A patrol takes it, reads it and reports a failed search, so the mark shows. A supervisor edits only the looks of Thornbury Services, and then only those of Exit 5.
- Right answer: the entrance and the mark stay. NOTES.md says "Rewording a landmark doesn't clear the mark".
- It did: after the edit to Exit 5, the entrance became Thornbury Services and the mark went, with no line in the log. Nothing then asks the desk to call the member.

**4. Two landmarks on one side can have names that look the same.** This one is small.
- Input: paste `60,exit,Exit 3  Reedham`, with two spaces after the 3.
- Right answer: it's refused, as NOTES.md says that no two landmarks on one side share a name.
- It did: added it. A request toward Highmoor then offers two buttons that read "Exit 3 Reedham", for km 23 and km 60.

### For the owner to decide
These follow the rules as they're written, and each could hurt a member.
- **The mark for a call back can go for good, with nobody doing anything.** Close Exit 5 toward Highmoor for an hour, and report a failed search for post 50, entering at Exit 3. When Exit 5 reopens, the mark goes and the log says nothing, though the clues and the stretch are the same. NOTES.md's first open question only has the other order, in which the mark comes back.
- **A direction can be "worked out" from the desk's own wrong guess.** Toward Highmoor, answer Exit 5, and then "No, not yet" for Blackwater Viaduct, as a driver who is really heading toward Saltmouth would. Switch to "Not sure". The no is kept as "still ahead", so it shows only km 46.8 to 70.9 toward Highmoor, as "Worked out from the clues".
- **A no from someone who joined after the landmark hides them,** as README.md says. Toward Highmoor, "Not sure, or none of these" and then a no to Exit 5 gives km 0.0 to 46.8, even for a driver who joined at Exit 6. The question has a warning, but the stretch doesn't.
- **With no open entrance, the advice can point at the closed one.** Toward Saltmouth with post 60, close Exit 8 Highmoor, Summit Services and Exit 6. It says "A patrol would have to come from the Highmoor end of the R7", which is where Exit 8 is. The short list of the road marks only Exit 6 as closed.
- **Swapping a highway's towns turns its history round.** A request that was closed toward Highmoor is then listed as "R7 toward Saltmouth".

### Tried, with no bug found
- On the built server: a stranger and a newcomer, three patrols taking one request at once and which of them is sent the member, closing an entrance without being a supervisor, and `kill -9` with a closure and a held request.
- Size: pasting 5,000 landmarks took 1.3 s. The history took 0.4 s with 50,000 closed requests on a highway of 500 landmarks.
- In scenes: double clicks on Reopen, Withdraw and Ahead; odd numbers for hours and posts; typing over a chosen landmark; the road's list at the highway's end; and a patrol's news after a reopening on time, a closure that undid it, and several changes at once.
- Pasted rows with a byte order mark, quotes and extra cells. A quoted cell after a comma and a space is refused, though the dialog's example puts spaces there.
- A patrol's screen at 360 pixels. It overflowed with a town whose name is one word of 58 letters.
