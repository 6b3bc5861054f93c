# Somewhere Past the Last Exit

This is a web app for a roadside assistance desk, whose members often can't say where they have broken down. A call taker records what the driver remembers passing. The app shades the stretch of highway that fits, suggests what to ask next, and names the entrance that the patrol should use. A patrol driver then takes the request on their phone, reads each new clue, and records the outcome.

## Take a first call
Start the server from this folder. The two settings create the first supervisor, who can also take calls.

    ADMIN_EMAIL=you@example.com ADMIN_PASSWORD=a-long-password stet run --watch

1. Open http://127.0.0.1:8081, and sign in with that email and password.
2. Go to **Highways**, and press **Load a sample highway**. That lists the R7, from Saltmouth to Highmoor.
3. Go to **Requests**, and press **New request**. Type `Maya Lind` for the name, `555 0134` for the phone and `Blue hatchback` for the vehicle. Choose **Flat tire** and **Toward Highmoor**, and press **Open the request**.
4. The app asks "Where did you join the highway?" Press **Exit 5 Thornbury**, and it shades km 46.8 to 96.0.
5. It asks "Have you passed Blackwater Viaduct?" Press **No, not yet**, which leaves km 46.8 to 70.9.
6. It asks "Have you passed Exit 6 Quarry Road?" Press **Yes, passed it**.

The stretch is now **km 63.2 to 70.9**, and the patrol enters at **Exit 6 Quarry Road**.

## Run a desk
Under People, a supervisor invites call takers and patrol drivers, or gives a role to those who have joined. Supervisors can demote or disable each other. With no mail settings, the server prints its mail. Only a patrol driver can take a request, so invite one to try that side.

Under Highways, a supervisor lists your own roads. If an exit's two ramps are at different kilometers, list its name once for each side. That *pair* counts as one landmark in every clue and question, and each side keeps its own kilometer and entrance. For roadworks, close an entrance toward either town or both, for 1 to 168 hours. Requests then name the last open entrance, until it reopens by itself or you reopen it.

If the caller doesn't know which way they were heading, choose "Not sure". Both sides are then worked out from the same clues. Two stretches may remain at the end, and a patrol then searches one side or both, and says which.

Several people can work on one request. If someone else's change brings another question, or has just moved the buttons, the next press saves nothing and says so. NOTES.md has the rules in full.

## What's proved, and what's only tested
`stet prove` checks the proofs, and `stet test --scripts` runs the tests. They need Node 22.15 or later, and the tests of layout need Chromium.

**Finding the driver is proved,** for every highway and every list of clues. The stretch has each place that fits all the saved clues in the direction of travel, and no other. With "Not sure", that holds for each side. If no place fits, the answer is a conflict, which has no position and blames just the clues that clash. The entrance is the last open one at or before the stretch, so a patrol never joins beyond the driver. For an open request, the board and its own screen are sent exactly these answers.

**The questions are proved.** No answer that's on offer causes a conflict. The suggested landmark is the one whose less helpful answer leaves the least road, though the formula that counts that road on two sides is only tested. With "Not sure", a truthful answer never rules out where the driver is. With a chosen direction, a no means that the landmark is ahead, unless the desk is warned that it may not. An answer only becomes a clue while its question stands, and a switch of direction withdraws just the clues that came from "No, not yet".

**The patrols' rules are proved, and checked again on every save.** Only one patrol holds a request, it holds only one, and nobody else can close it as fixed or towed. It can't report a failed search until it has marked the latest clues, stretches and entrances as read, along with any corrected vehicle or plate. That holds even for a change that was undone. Only the desk changes clues, and only a supervisor changes a highway, apart from an entrance that reopens on time. Every change to a request is logged, no failed search is altered, and a closed request never changes.

**It's also proved** that opening a request, giving its clues and each of a patrol's steps succeed whenever the rules allow them. The board has every open request, with the urgent ones first. A side only counts as searched if a patrol reported it. Editing a highway keeps its closures, unless the entrance is taken away. A newcomer is refused the requests and the highways, and a member's saved name, phone and plate are only sent to the desk and the patrol that holds their request. On the page, the list of the road is worked out with just the stretch shaded, and a patrol's notice has a line for each clue that has changed.

**A few rules are checked on every save, but not proved.** A request's highway and its clues' landmarks stay listed, no two of a highway's landmarks share an id, only an entrance is closed, and only a supervisor sets someone else's name.

**The rest is only tested.** That includes all that the page draws, the wording of clues, notices and the log, and when a press is stopped. It includes that whole calls end with a truthful caller inside the shading, that closures end on time, and that the other half of a named pair can't be removed. The history, pasted lists, the rules about names and accounts are only tested too, and so is that the right people succeed in correcting or canceling a request. The tests include races, lost replies and crashes.

The proofs take each saved clue to be true, and take Stet's store and sign-in on trust. They say nothing of a call that panics, or of how an earlier release changed its rows. The proof about a member's details doesn't cover timing, or a mutation that copies them elsewhere, and what's typed in a note or a clue isn't private. Nothing can show that a person really read a notice.

## Known limits
These can leave the driver out of the stretch:
- A caller who joined after a landmark also says "No, not yet", which is saved as "still ahead". If they can't say where they joined, the question warns of this, but the stretch doesn't. A no is also wrong if the chosen direction is, until that's switched, and one that an earlier release saved is kept even then.
- Half of a pair can be renamed during a call. A clue about it then names only one side's landmark, which with "Not sure" rules out the other side, with no warning, until they have one name again.
- Two names on one side can look the same, if they differ only by an extra space.
- A short name in the clue form can pick the wrong landmark, as "Exit 1" can pick Exit 11.
- An abandoned "New request" fills in the next one, with no button to clear it, so one caller's plate and direction can be saved for another.
- Swapping a highway's two towns turns round a request that's being typed, along with the highway's closures and its history.

These can mislead a patrol:
- Until it first presses "I've read this", a patrol isn't told that the stretch moved and moved back. So a stretch that it didn't search can be marked as searched.
- It hears of news only while the board or its request is on its screen, and not on another page or in a hidden tab.
- If two entrances are at one kilometer, rewording one can swap which is named.
- With no open entrance, the advice to come from the end of the highway can point at one that's closed.
- Two phone numbers with only spaces or parentheses between them are dialed as one.

These can mislead the desk:
- The hint that the other direction would fit counts the noes that a switch would withdraw. So a switch can settle a conflict that had no hint.
- The history's figures follow a search of its text, and not a patrol or a highway exactly. A failed search counts toward whoever closed the request, and "R7" also matches the R70.

## The code
The server is in src/, the page is in site/, and what both use is in share/. Start with share/road.stet, which explains the code's words for landmarks, and then src/meaning.stet, which says what a clue means. src/locating.stet and src/advice.stet are proved against that, and src/state.stet lists the rules about saved data. AGENTS.md says where the rest is, and what to keep in mind when you change it.

The page uses Stet's look, data tables, dialogs, tabs, menus, combobox, toasts and tooltips. It leaves out extra/zoomable, since the list under the drawing already shows the stretch close up and needs no pinching in a van. It leaves out extra/panes, since the columns have to stack on a phone, and shortcuts, since a call taker's focus is nearly always in a text field.

## Putting it online
Stet's pages are experimental, and `stet doc KNOWN.pages` lists their known bugs.

For a hosting service, run `stet release --verify --target x86_64-linux-gnu` and then `stet deploy docker`, which adds a Dockerfile and out/backup. Ship everything in out/, and give it these settings. `stet doc DEPLOY BACKUPS` has the rest.
- HOST=0.0.0.0 serves other machines, and PORT is 8080 by default. HOSTS lists the names that people call it by, separated by commas, such as notes.example.com or a router's nas.lan or nas.fritz.box. The server refuses any other, apart from an address or a local name such as localhost.
- STET_BEHIND_PROXY=https says that a proxy in front of it handles TLS. With no proxy, as on a local network, set it to `none`. Passwords and cookies then travel unencrypted.
- DATA is the folder that it saves in, which has to be on a disk that lasts. After the first start, set DATA_THERE=1, so that it won't start empty if that disk is missing. Back it up with `out/backup --from FOLDER --to NEW_FOLDER`, and never with cp.
- ADMIN_EMAIL and ADMIN_PASSWORD add the first supervisor. Use an address that's yours, since its mail can reset the password. If no supervisor can sign in, a new address adds another.
- SMTP is the mail relay's HOST:PORT, and SMTP_LOGIN is user:password@HOST if it needs a login. MAIL_FROM is the sender's address, and SITE_URL is where a mail's links lead.

A release from before pairs counted as one landmark won't start on data that this one has opened, so take a backup before you upgrade.
