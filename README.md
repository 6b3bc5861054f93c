# Somewhere Past the Last Exit

A roadside assistance desk. A call taker records what a stranded driver remembers passing, and the app shades the stretch that fits, suggests what to ask next, and names the entrance that the patrol should use. A patrol driver takes the request on their phone, reads each new clue, and records the outcome.

    ADMIN_EMAIL=you@example.com ADMIN_PASSWORD=a-long-password stet run --watch

Open http://127.0.0.1:8081 and sign in with those, as the first supervisor. Under Highways, list your own or load the sample. Under People, invite call takers and patrol drivers, or give a role to those who have joined. With no mail settings, the mail is printed. A supervisor can take calls, but only a patrol driver can take a request. Supervisors can demote or disable each other.

The desk first asks where the driver joined the highway. If they can't say, and the direction is chosen, a "no" to "Have you passed it?" is still saved as "still ahead". That's wrong for someone who joined after the landmark, and the stretch then leaves them out. The question's card warns of this until a clue says that they joined at or passed one. A no is also wrong for someone who was heading the other way, so switching the direction withdraws each one.

If the caller doesn't know which way they were heading, choose "Not sure". Both sides are then worked out from the same clues, and the questions go by the order in which landmarks were passed. **Two stretches may remain at the end.** A driver who has passed nothing since joining can be on either side of that entrance, and a kilometer post narrows both without telling them apart. A patrol then searches one side or both, and says which.

If an exit's two ramps are at different kilometers, or each side has its own Rest Area, list the name once for each side. That *pair* counts as one landmark, with each side's own kilometer and entrance.

Several people can work on one request. If someone else's change brings another question, or has just moved the buttons, the next press saves nothing and says so.

For roadworks, a supervisor closes an entrance on its highway's page, toward either town or both, for 1 to 168 hours. Requests then name the last open entrance, and a patrol whose entrance moves has to read that. It reopens by itself, or sooner by "Reopen".

`stet prove` and `stet test --scripts` check it, and need Node 22.15 or later, and Chromium for the tests of layout and of where a press lands. NOTES.md has the rules.

## What's proved
A request's *briefing* is its clues, its choice of direction, and the stretches and entrances that follow from them. *News* is a change that its patrol has yet to mark as read.

For every highway and every list of clues:
- The stretch has each place that fits all the saved clues in the direction of travel, and no other. If there's no such place, the answer is a conflict, which has no stretch and no entrance. No place fits if the clues have them joining at two landmarks, or passing one before they joined. With "Hasn't passed Y since X", a car that's exactly at Y is at the very end of the stretch.
- A clue about either half of a pair is read with both, and each side goes by its own half.
- While the direction is "Not sure", that holds for each side. It's marked as worked out just when one side fits and the other doesn't, and is a conflict just when neither does.
- A conflict blames each clue that's true nowhere, and each pair of the others that can't both be true, for each direction that it could be. It always blames at least one, and blames nothing else.
- The entrance is the last open one on the driver's side that's at or before the stretch, so it's behind every place where the driver could be. None is named only if there's none.
- With a chosen direction, the suggested landmark is the one that best halves it, of those on the driver's side that the caller hasn't been unsure of. Either answer fits part of the stretch and rules out another part.
- The entrances that are offered for "Where did you join the highway?" are just those on the driver's side that fit part of the stretch, so none causes a conflict. They come in driving order. While it's "Not sure", they're just those that fit either side, lowest kilometer first.
- In "Since X, have you passed Y?", Y is inside a stretch, on that side, and not one that the caller has been unsure of. Of those, it's the one whose less helpful answer leaves the fewest kilometers on both sides together. The formula that counts those kilometers is only tested.

What the server sends, whatever is saved:
- The board and a request's screen are sent those stretches and entrances, or that conflict, for the request's saved clues and its highway as it's listed now. A closed request is sent the briefing that it closed with.
- An open request, on the board or on its own screen, never names an entrance for the patrol that's closed on that side. Its screen and the highway's page are sent the highway's closures, and a closed request is sent none.
- The board has every open request once, and no other. Members in danger come first, and then the lowest numbers.
- The board and a request's screen are told who has the request, whether its patrol has news, which side is left to search, and whether every side has been searched, which is the mark for a call back.
- A side only counts as searched if a patrol's report named it, or it had the only stretch. It stops counting if the clues or its stretch change, so the mark can go before anyone has called the member. With the same clues, choice of direction and stretches, the same is searched and the same is left, whatever the entrances.
- A request's screen is sent each of its highway's landmarks once, with a pair as one, and its questions choose among those.
- A request's screen is sent the question for its own stretches, and none in a conflict.
- With a chosen direction, "Where did you join the highway?" takes the place of a suggested landmark until a clue has them joining at or passing one, or they say that they aren't sure. It's skipped if there's no entrance to offer.
- With a chosen direction, an open request's suggested landmark comes with a warning that someone who joined after it will also say no, unless a clue has the driver on the highway before it.
- While it's "Not sure", they're asked where they joined or what they remember passing, until a clue has them joining at or passing a landmark. From then on they're asked "Since X, have you passed Y?", with X from the oldest such clue, for as long as there's a Y.
- No answer that's offered for an open request causes a conflict. While it's "Not sure", a truthful answer keeps every place where the driver could be, on either side, and just one of yes and no is true.
- A request's screen is told that the other direction would fit just when there's a conflict and all its clues fit that direction. It's sent each stretch that was reported as searched in vain on a side that it shows, and no other.
- A newcomer is refused the board, the requests, the history and the highways.
- A member's saved name, phone and plate are only given to the desk and the patrol that holds their request. Anyone else gets the same board, request screens, history and refusals, whatever those details are.
- A plate as it was before a correction, which is kept until the patrol has read the news, is hidden in the same way on a request's screen.

For every change that's saved, and checked again each time:
- A patrol can only take a request that nobody holds, only for itself, and only one at a time. Only that patrol can close it as fixed or towed, and only it or a supervisor can put it back in the queue.
- A failed search is only saved for the patrol that holds the request, and only if it has marked as read the very clues, choice of direction, stretches and entrances that stand at that moment, and has no news.
- Any change to a held request's clues, choice of direction, stretches, entrances, vehicle or plate is news, even one that comes from a highway's listing, a closure or a reopening, or undoes another. Nothing else is, and only that patrol can clear it.
- A failed search is saved with that patrol, the time and that briefing, and puts the request back in the queue. It names one side or both if there were two stretches, and never a side that had none. No earlier search is changed or dropped.
- A closing names who closed the request and when, and keeps the briefing that stood then.
- Only call takers and supervisors change clues or cancel, and only supervisors change highways. That includes closing an entrance, changing its time and reopening it early. The one change that needs no supervisor is reopening an entrance whose time is up.
- A request keeps its opening time and its highway. Each change to it adds a line to its log, with who made it and when.
- No change to a highway alters the town that an open request is heading toward, or either town if its direction is "Not sure".
- A closed request never changes, no request is deleted, and no line of a log is changed or removed.

For particular steps:
- A patrol's steps succeed just when the rules allow them: taking a request, marking it as read, reporting a failed search, handing it back and finishing.
- What's marked as read is the briefing that the patrol's page had, and the sides saved as searched are those that it named. Both steps are refused if news has come since the page got that briefing.
- The desk's steps also succeed just when the rules allow them: opening a request, adding or withdrawing a clue, switching the direction and answering a question. Each saves the clue or the direction that it was given. A clue that's already there is refused, whichever half of a pair it names.
- A clue is noted as coming from "No, not yet" just when that answer saves it, until it's withdrawn. A switch of direction withdraws exactly those. No other of these steps loses a clue that it wasn't asked to withdraw, and nor does correcting a request, handing it back or taking it off a patrol.
- An entrance is only accepted as an answer while it's on offer, and an answer about a landmark only while that's the question. While it's "Not sure", no new answer is saved as "still ahead".
- Closing an entrance succeeds just for a supervisor, when each side that's asked for has one. Those sides are then closed for that many hours from now. Reopening ends only the closure that the supervisor saw. Neither changes the highway's other closures.
- The step that reopens entrances on time ends each of that highway's closures whose time is up, and no other. That it runs on time is only tested.
- Editing a highway, and adding, pasting, editing or removing a landmark, keep each of its closures, unless that side's entrance is taken away. An edit that takes it away ends the closure.
- A patrol that's disabled or given another role holds no request afterward. Only an account that's a patrol's at that moment can take one.

On the page:
- The list of the road is worked out in driving order, with shading along the whole stretch and nowhere else. Its short form hides none of the shading, and doesn't begin after the entrance.
- A patrol's notice of news is never empty. It has a line for each clue that's new, corrected or withdrawn, for a changed choice of direction, and for each corrected vehicle or plate that the page is sent.
- If a stretch or an entrance has changed, the notice has a line for each stretch. If all is as it was when it was read, it has those lines too, and says that something was changed and changed back.
- Only that those lines are there is proved. That they give the right kilometers, entrance, town, clue, vehicle and plate is only tested.
- No button withdraws a clue or switches the direction without first passing the check for a colleague's change. When that check stops a press is only tested.

### Where the proofs stop
- They take Stet's store and its sign-in on trust. They end at what a query returns, and on the page at the two lists above, before anything is drawn.
- They say nothing of a call that panics, as the board would if a clue's landmark were missing. The checks below are there to stop that.
- A closed request is shown with its highway's name, towns and landmarks as they're listed now. Only its briefing is kept.
- An entrance counts as closed until its reopening is saved. If the server is down or can't save when the time is up, it stays closed until then.
- They take each saved clue to be true. A no that was saved as "still ahead" hides a driver who joined after that landmark, or who was heading the other way, until the direction is switched. One that an earlier release saved is kept even then.
- They take a pair to be as it's listed now. If one half is renamed during a call, a clue about it names only one side's (NOTES.md, open questions).
- They can't tell which question was read out, or which button was aimed at. The clue form isn't stopped by a colleague's change, since it shows what it will save.
- The rules about changes don't cover rows that an earlier release saved.
- The proof about a member's details doesn't cover timing, or a mutation that copies them elsewhere. What's typed in a note or a clue isn't private.

## What's checked on every save, but not proved
- A request's highway stays listed, and so does a landmark while an open request's clue names it.
- No two of a highway's landmarks share an id.
- Only a side that has an entrance is closed.
- Only a supervisor sets someone else's name.

## What's only tested
- All that the page draws, including the shading on the drawing, the wording of each clue, and that it shows a patrol the clues that it then marks as read. Nothing can show that a person really read them.
- Which kinds of change a patrol's page is told of: that the vehicle or the plate was corrected, that it was changed back, or that the place to search moved meanwhile. That the board and the history don't give away a plate as it was before a correction.
- That a caller who answers truthfully ends up inside the stretch, from every entrance of one highway to every tenth of a kilometer between its landmarks. With "Not sure", that whole calls do too, from every entrance of the sample highway to just before, level with and just after each landmark.
- That a truthful caller is inside the shading after a switch to "Not sure", whatever was guessed before, from every entrance of the sample highway to just after each landmark. So they are with pairs at drawn places.
- That a closure outlasts a restart, and ends when its time is up, even after a crash. That a supervisor can reopen one, and that hours other than a whole number from 1 to 168 are refused.
- That a briefing which an earlier release saved is read with its direction as the desk's choice, and with the landmarks that its clues had.
- That each entrance on the screen is accepted as an answer, and that a saved answer is read back with the landmarks that were asked about.
- That the next answer is stopped once others' changes have brought another question, and that a press is stopped for a second after one alters or moves its part of the screen. That other presses aren't.
- That the landmark form saves the entrance that was chosen, and that neither half of a pair can be removed while a clue names it.
- That the right people succeed in correcting, canceling or releasing a request, and in changing highways and accounts. The tests include races, lost replies and crashes.
- That visitors see nothing, and that only supervisors see accounts. That the desk and the holder are sent the member's details as they were typed, and that opening or correcting a request copies them nowhere that others can see.
- That highways and landmarks have names of their own, and what each line of a log says.
- The history's rows and figures, including the direction that each names, pasted lists and accounts.

## The code
- share/ has the highways, clues and findings, which both sides use.
- src/ is the server. Start with meaning.stet, which says what a clue means, and locating.stet and advice.stet, which are proved against it. waypoints.stet joins the pairs, safe_answers.stet has the lemmas about the questions, searches.stet works out what's left to search, and roadworks.stet closes and reopens entrances. state.stet and request_rules.stet have the rules about saved data, and access.stet says who may do what. truthful.stet says what the screens have to be sent, and privacy.stet proves what they aren't.
- site/ is the page. presses.stet stops a press after a colleague's change, in place of `calls.deciding_on`, which lets through a button that the change has brought, and knows nothing of where it is. The page uses Stet's look, data tables, dialogs, tabs, menus, combobox, toasts and tooltips. It leaves out extra/zoomable, since the list under the drawing already shows the stretch close up and needs no pinching in a van; extra/panes, since the columns have to stack on a phone; and shortcuts, since a call taker's focus is nearly always in a text field.

## Putting it online
Stet's pages are experimental, and `stet doc KNOWN.pages` lists their known bugs.

For a hosting service, run `stet release --verify --target x86_64-linux-gnu` and then `stet deploy docker`, which adds a Dockerfile and out/backup. Ship everything in out/, and give it these settings. `stet doc DEPLOY BACKUPS` has the rest.
- HOST=0.0.0.0 serves other machines, and PORT is 8080 by default. HOSTS lists the names that people call it by, separated by commas, such as notes.example.com or a router's nas.lan or nas.fritz.box. The server refuses any other, apart from an address or a local name such as localhost.
- STET_BEHIND_PROXY=https says that a proxy in front of it handles TLS. With no proxy, as on a local network, set it to `none`. Passwords and cookies then travel unencrypted.
- DATA is the folder that it saves in, which has to be on a disk that lasts. After the first start, set DATA_THERE=1, so that it won't start empty if that disk is missing. Back it up with `out/backup --from FOLDER --to NEW_FOLDER`, and never with cp.
- ADMIN_EMAIL and ADMIN_PASSWORD add the first supervisor. Use an address that's yours, since its mail can reset the password. If no supervisor can sign in, a new address adds another.
- SMTP is the mail relay's HOST:PORT, and SMTP_LOGIN is user:password@HOST if it needs a login. MAIL_FROM is the sender's address, and SITE_URL is where a mail's links lead.

A release from before pairs counted as one landmark won't start on data that this one has opened, so take a backup before you upgrade.
