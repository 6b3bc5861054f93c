# Somewhere Past the Last Exit

A roadside assistance desk. A call taker records what a stranded driver remembers passing, and the app shades the stretch that fits, suggests what to ask next, and names the entrance that the patrol should use. A patrol driver takes the request on their phone, reads each new clue, and records the outcome.

    ADMIN_EMAIL=you@example.com ADMIN_PASSWORD=a-long-password stet run --watch

Open http://127.0.0.1:8081 and sign in with those, as the first supervisor. Under Highways, list your own or load the sample. Under People, invite call takers and patrol drivers, or give a role to those who have joined. With no mail settings, the mail is printed. A supervisor can take calls, but only a patrol driver can take a request. Supervisors can demote or disable each other.

`stet prove` and `stet test --scripts` check it, and need Node 22.15 or later. NOTES.md has the rules, and the questions that the brief left open.

## What's proved
For every highway and every list of clues:
- The stretch has each place that fits all the saved clues in the direction of travel, and no other. If there's no such place, the answer is a conflict, which has no stretch and no entrance.
- The entrance is the last one on the driver's side that's at or before the stretch, so it's behind every place where the driver could be. None is named only if there's none.
- Given a stretch, the suggested landmark is the one that best halves it, of those on the driver's side that the caller hasn't been unsure of. Either answer fits part of the stretch and rules out another part.

For every mutation, and checked again as each is saved:
- A patrol can only take a request that nobody holds, and only for itself. Only that patrol can close it as fixed or towed, and only it or a supervisor can put it back in the queue.
- A failed search is only saved for the patrol that holds the request, and only if it has marked as read the very clues, direction, stretch and entrance that stand at that moment.
- Only call takers and supervisors change clues or cancel, and only supervisors change highways.
- A closed request never changes, no request is deleted, and no line of a log is changed or removed.

The one function that can read a member's saved name, phone and plate gives them only to the desk, or to the patrol that holds the request.

The proofs take Stet's store on trust, and say nothing of a call that panics.

## What's only tested
- All that the page draws, including the shading, and that it shows a patrol the clues that it then marks as read. Nothing can show that a person really read them.
- Which clues a conflict blames, the hint that the other direction would fit, and that a request's screen is sent the suggested landmark for its own stretch.
- That the right people succeed, since a server that refused everything would keep the rules above. The tests include races, lost replies and crashes.
- That newcomers and visitors see nothing, and that no reply gives away a member's details. What's typed in a note or a clue isn't private.
- That a patrol holds one request at a time, and that a landmark stays listed while an open request's clue names it. These two are also checked on every save.
- The history's figures, pasted lists and accounts.

## The code
- share/ has the highways, clues and findings, which both sides use.
- src/ is the server. Start with meaning.stet, which says what a clue means, and locating.stet and advice.stet, which are proved against it. state.stet and request_rules.stet have the rules about saved data, and access.stet says who may do what.
- site/ is the page. It uses Stet's look, data tables, dialogs, tabs, menus, combobox, toasts and tooltips. It leaves out extra/zoomable, since the list under the drawing already shows the stretch close up and needs no pinching in a van; extra/panes, since the columns have to stack on a phone; and shortcuts, since a call taker's focus is nearly always in a text field.

## Putting it online
Stet's pages are experimental, and `stet doc KNOWN.pages` lists their known bugs.

For a hosting service, run `stet release --verify --target x86_64-linux-gnu` and then `stet deploy docker`, which adds a Dockerfile and out/backup. Ship everything in out/, and give it these settings. `stet doc DEPLOY BACKUPS` has the rest.
- HOST=0.0.0.0 serves other machines, and PORT is 8080 by default. HOSTS lists the names that people call it by, separated by commas, such as notes.example.com or a router's nas.lan or nas.fritz.box. The server refuses any other, apart from an address or a local name such as localhost.
- STET_BEHIND_PROXY=https says that a proxy in front of it handles TLS. With no proxy, as on a local network, set it to `none`. Passwords and cookies then travel unencrypted.
- DATA is the folder that it saves in, which has to be on a disk that lasts. After the first start, set DATA_THERE=1, so that it won't start empty if that disk is missing. Back it up with `out/backup --from FOLDER --to NEW_FOLDER`, and never with cp.
- ADMIN_EMAIL and ADMIN_PASSWORD add the first supervisor. Use an address that's yours, since its mail can reset the password. If no supervisor can sign in, a new address adds another.
- SMTP is the mail relay's HOST:PORT, and SMTP_LOGIN is user:password@HOST if it needs a login. MAIL_FROM is the sender's address, and SITE_URL is where a mail's links lead.
